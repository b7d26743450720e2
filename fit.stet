// Searches part of a mask for a stretch of set seconds that's long enough.

import ./pairs { Pairs }
import ./read
import ./skymask { Interval }
import ./word { all_clear, all_set, group_size }

// The first window that has at least `length` seconds in the period, trimmed to the period.
pub fn first_room(mask: Pairs, length: Int, period: Interval) -> Interval? {
  var cursor = Cursor { second: period.start, at: read.find_pair(mask, period.start / group_size) }
  loop {
    start = try cursor.after_crowd(mask, length, period.end).after(mask, all_clear)
    if period.end - start.second < length { return none }
    cursor = try start.after(mask, all_set)
    if cursor.second - start.second >= length {
      return Interval { start: start.second, end: min(cursor.second, period.end) }
    }
  }
}

// A second, and the pair whose run or literal has it.
data Cursor { second: Int, at: Int }

// Skips the seconds that are like `fill`, and returns none if they never end. Every literal has an
// edge, so if they don't end in this group, they do in the next literal.
inline fn Cursor.after(self, mask: Pairs, fill: u32) -> Cursor? {
  group = @second / group_size
  others = (mask.seconds(@at, group) ^ fill) & word.set_from(@second % group_size)
  if others != 0 {
    return Cursor { second: group * group_size + others.trailing_zeros(), at: @at }
  }

  at = @at + Int(mask.group(@at) == group)
  if at >= mask.count { return none }
  Cursor { second: mask.group(at) * group_size + (mask.literals()[at] ^ fill).trailing_zeros(), at }
}

// Skips the pairs that are too close to the next edge for `length` seconds to start in them,
// without reading their literals. In bad weather, that's most of them.
inline fn Cursor.after_crowd(self, mask: Pairs, length: Int, until: Int) -> Cursor {
  var second = @second, at = @at
  while at + 1 < mask.count
      and second < until
      and (mask.group(at + 1) + 1) * group_size - second <= length {
    second = (mask.group(at) + 1) * group_size
    at += 1
  }

  Cursor { second, at }
}
