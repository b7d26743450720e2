// Turns intervals into pairs.

import ./pairs { Pairs }
import ./skymask { Interval }
import ./word { all_clear, group_size }
import ./writer { Writer }

// The intervals have to lie inside the mask, and be sorted by their starts.
pub fn from_sorted(size: Size, intervals: [Interval]) -> Pairs {
  var builder = Builder { output: Writer.new(pairs.has_eras(size)) }
  var covered_until = 0
  for interval in intervals {
    start = max(interval.start, covered_until)
    if start >= interval.end { continue }
    covered_until = interval.end
    builder.flip_from(start)
    builder.flip_from(interval.end)
  }

  builder.output.add(builder.open_at, builder.open)
  builder.output.finish()
}

// The group at `open_at` isn't written yet, because a later interval may add to it.
type Builder { output: Writer, open_at: Size = 0, open: u32 = all_clear }

// Inverts every second from this one on. It can't be earlier than the last one that was given.
inline fn Builder.flip_from(edit self, second: Size) {
  group = second / group_size
  if group > @open_at {
    @output.add(@open_at, @open)
    @open_at = group
    @open = word.fill_after(@open)
  }

  @open ^= word.set_from(second % group_size)
}
