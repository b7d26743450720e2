// Searches part of a mask for a stretch of set seconds that's long enough.

import ./bookmark { Bookmark }
import ./model { Pair, are_set, is_set }
import ./pairs { Pairs }
import ./skymask { Interval }
import ./word { all_clear, all_set, group_size, largest_size }

part proofs/fit

// The seconds at which a stretch may start: those that are `lead` before a multiple of `step`.
pub data Grid { step: Int, lead: Int = 0 }

pub spec fn Grid.is_valid(self) -> Bool { @step >= 1 and 0 <= @lead <= largest_size }

pub spec fn Grid.has(self, second: Int) -> Bool {
  opaque

  @step >= 1 and (second + @lead) % @step == 0
}

// The grid's first second, from this one on.
fn Grid.next(self, second: Int) -> Int {
  proved require @is_valid(), 0 <= second <= largest_size
  claim second <= result, @has(result)
  claim every other in second..result { not @has(other) }

  if @step == 1 { return second }
  (second + @lead).round_up(@step) - @lead
}

// The first window that has at least `length` seconds in the period, from a second of the grid.
// It's trimmed to that second and to the period. The bookmark is left at its start.
pub fn first_long_window(
  mask: Pairs,
  length: Int,
  period: Interval,
  grid: Grid,
  edit bookmark: Bookmark,
) -> Interval? {
  proved require mask.is_valid(), length >= 1, 0 <= period.start <= period.end <= largest_size
  proved require grid.is_valid()
  claim if result is some(room) {
    period.start <= room.start
      and grid.has(room.start)
      and room.start + length <= room.end <= period.end
      and (every second in room.start..room.end { is_set(mask.list(), second) })
      and (room.end == period.end or not is_set(mask.list(), room.end))
  }

  claim every start in period.start..period.end - length + 1 {
    if grid.has(start) and are_set(mask.list(), start, length) {
      result is some(room) and room.start <= start
    }
  }

  bookmark.move_to(mask, period.start / group_size)
  var cursor = Cursor { second: period.start, at: bookmark.at }
  loop {
    invariant cursor.is_in(mask), period.start <= cursor.second
    invariant every second in period.start..cursor.second {
      not (grid.has(second) and are_set(mask.list(), second, length))
    }

    decreases past_largest_group - cursor.second

    start = try cursor.after_crowd(mask, length, period.end).after(mask, all_clear)
    if period.end - start.second < length { return none }
    cursor = try start.after(mask, all_set)
    if cursor.second - start.second < length { continue }

    bookmark.at = start.at
    first = grid.next(start.second)
    if period.end - first < length { return none }
    if cursor.second - first >= length {
      return Interval { start: first, end: min(cursor.second, period.end) }
    }

    if cursor.second < first { cursor = cursor.moved_to(mask, first) }
  }
}

// A second, and the pair whose run or literal has it.
data Cursor { second: Int, at: Int }

const past_largest_group = (model.largest_group + 1) * group_size

spec fn Cursor.is_in(self, mask: Pairs) -> Bool {
  0 <= @second <= past_largest_group and model.falls_at(mask.list(), @second / group_size, @at)
}

// Skips to a later second, without reading the literals on the way.
inline fn Cursor.moved_to(self, mask: Pairs, second: Int) -> Cursor {
  proved require mask.is_valid(), @is_in(mask), @second <= second <= largest_size
  claim result.is_in(mask), result.second == second

  var at = @at
  while at < mask.count and mask.group(at) < second / group_size { at += 1 }
  Cursor { second, at }
}

// Skips the seconds that are like `fill`, and returns none if they never end. Every literal has an
// edge, so if they don't end in this group, they do in the next literal.
inline fn Cursor.after(self, mask: Pairs, fill: u32) -> Cursor? {
  proved require mask.is_valid(), @is_in(mask), fill == all_clear or fill == all_set
  claim if result is some(next) {
    next.is_in(mask)
      and @second <= next.second
      and is_set(mask.list(), next.second) != (fill == all_set)
      and every second in @second..next.second { is_set(mask.list(), second) == (fill == all_set) }
  } else {
    fill == all_clear and every second: Int {
      if second >= @second { not is_set(mask.list(), second) }
    }
  }

  group = @second / group_size
  others = (mask.seconds(@at, group) ^ fill) & word.set_from(@second % group_size)
  proof rest_of_group(mask.list(), @second, fill)
  if others != 0 {
    return Cursor { second: group * group_size + others.trailing_zeros(), at: @at }
  }

  at = @at + Int(mask.group(@at) == group)
  proof model.read_run(mask.list(), min(at, mask.count))
  proof model.fill_after_group(mask.list(), group, @at)
  if at >= mask.count { return none }
  proof start_of_literal(mask.list(), at)
  Cursor { second: mask.group(at) * group_size + (mask.literals()[at] ^ fill).trailing_zeros(), at }
}

// Skips the pairs that are too close to the next edge for `length` seconds to start in them,
// without reading their literals. In bad weather, that's most of them.
inline fn Cursor.after_crowd(self, mask: Pairs, length: Int, until: Int) -> Cursor {
  proved require mask.is_valid(), @is_in(mask)
  claim result.is_in(mask), @second <= result.second
  claim has_no_fit(mask.list(), length, @second, result.second)

  var second = @second, at = @at
  while at + 1 < mask.count
      and second < until
      and (mask.group(at + 1) + 1) * group_size - second <= length {
    // Nothing fits in what's been skipped.
    invariant has_no_fit(mask.list(), length, @second, second)

    proof edge_in_the_way(mask.list(), at, length, second)
    second = (mask.group(at) + 1) * group_size
    at += 1
  }

  Cursor { second, at }
}
