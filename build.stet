// Turns intervals into pairs.

import ./pairs { Pairs }
import ./skymask { Interval }
import ./word { all_clear, all_set, group_bits, group_size }
import ./writer { Writer }

// Whether the intervals lie inside the mask, in order, with no two of their edges in one group.
// Those of the sky do, and each edge is then one pair, which can be worked out by itself.
pub simd fn are_apart(size: Size, intervals: [Interval]) -> Bool {
  claim if result {
    intervals.all(given => 0 <= given.start <= given.end <= size)
  }

  if intervals.is_empty() { return true }

  // With an early return, this loop wouldn't be vectorized.
  var odd = Int(not is_after(intervals[0], -1, size))
  for i in 1..intervals.size {
    odd += Int(not is_after(intervals[i], intervals[i - 1].end, size))
  }

  odd == 0
}

inline fn is_after(interval: Interval, previous_end: Int, size: Size) -> Bool {
  (last_in_group(previous_end) < interval.start)
    & (last_in_group(interval.start) < interval.end)
    & (interval.end <= size)
}

inline fn last_in_group(second: Int) -> Int { second | (group_size - 1) }

// The intervals have to be apart, and the mask can't have eras.
pub fn from_apart(intervals: [Interval]) -> Pairs {
  count = 2 * intervals.size
  Pairs.written(count, (edit runs, edit literals) => {
    write_apart(intervals, edit runs[..count], edit literals[..count])
  })
}

simd fn write_apart(intervals: [Interval], edit runs: [u32], edit literals: [u32]) {
  require runs.size == 2 * intervals.size, literals.size == runs.size

  for i, interval in intervals {
    runs[2 * i] = word.run(all_clear, interval.start >> group_bits)
    runs[2 * i + 1] = word.run(all_set, interval.end >> group_bits)
    literals[2 * i] = word.set_from(interval.start & (group_size - 1))
    literals[2 * i + 1] = ~word.set_from(interval.end & (group_size - 1))
  }
}

// The intervals have to lie inside the mask, and be sorted by their starts.
pub fn from_sorted(size: Size, intervals: [Interval]) -> Pairs {
  var builder = Builder { output: Writer.new(pairs.has_eras(size)) }
  var covered_until = 0
  for interval in intervals {
    start = max(interval.start, covered_until)
    if start >= interval.end { continue }
    covered_until = interval.end
    builder.flip_from(start)
    builder.flip_from(interval.end)
  }

  builder.output.add(builder.open_at, builder.open)
  builder.output.finish()
}

// The group at `open_at` isn't written yet, because a later interval may add to it.
type Builder { output: Writer, open_at: Size = 0, open: u32 = all_clear }

// Inverts every second from this one on. It can't be earlier than the last one that was given.
inline fn Builder.flip_from(edit self, second: Size) {
  group = second / group_size
  if group > @open_at {
    @output.add(@open_at, @open)
    @open_at = group
    @open = word.fill_after(@open)
  }

  @open ^= word.set_from(second % group_size)
}
