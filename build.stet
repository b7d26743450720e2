// Turns intervals into pairs.

import ./model { Pair }
import ./pairs { Draft, Pairs }
import ./skymask { Interval, covers }
import ./word { all_clear, all_set, era_groups, era_seconds, group_bits, group_size }
import ./writer { Writer }

part proofs/build

pub spec fn are_inside(size: Int, intervals: [Interval]) -> Bool {
  every given in intervals { 0 <= given.start <= given.end <= size }
}

pub spec fn are_sorted(intervals: [Interval]) -> Bool {
  every i in 1..intervals.size { intervals[i - 1].start <= intervals[i].start }
}

// Each edge is in a later group than the one before it.
pub spec fn have_own_groups(intervals: [Interval]) -> Bool {
  every i in 0..intervals.size {
    intervals[i].start / group_size < intervals[i].end / group_size
      and (i == 0 or intervals[i - 1].end / group_size < intervals[i].start / group_size)
  }
}

// Whether the intervals lie inside the mask, in order, with no two of their edges in one group.
// Those of the sky do, and each edge is then one pair, which can be worked out by itself.
pub simd fn are_apart(size: Size, intervals: [Interval]) -> Bool {
  claim result == (are_inside(size, intervals) and have_own_groups(intervals))

  if intervals.is_empty() { return true }

  // With an early return, this loop wouldn't be vectorized.
  var odd = Int(not is_after(intervals[0], -1, size))
  for i in 1..intervals.size {
    odd += Int(not is_after(intervals[i], intervals[i - 1].end, size))
  }

  odd == 0
}

inline fn is_after(interval: Interval, previous_end: Int, size: Size) -> Bool {
  (last_in_group(previous_end) < interval.start)
    & (last_in_group(interval.start) < interval.end)
    & (interval.end <= size)
}

inline fn last_in_group(second: Int) -> Int {
  claim if second >= 0 { result == second / group_size * group_size + group_size - 1 }
  claim if second < 0 { second <= result < 0 }

  second | (group_size - 1)
}

pub fn from_apart(intervals: [Interval]) -> Pairs {
  proved require are_inside(era_seconds - 1, intervals), have_own_groups(intervals)
  claim result.is_valid(), not result.has_eras()
  claim every second: Int {
    model.is_set(result.list(), second) == covers(intervals, second)
  }

  count = 2 * intervals.size
  var draft = Draft.new(count, has_eras: false)
  draft.write((edit runs, edit literals) => {
    write_apart(intervals, edit runs[..count], edit literals[..count])
  })

  built = draft.finish()
  prove every at in 0..count { word.end_of(built.runs()[at]) < era_groups }

  proof apart_pairs_cover(intervals, built.list())
  built
}

simd fn write_apart(intervals: [Interval], edit runs: [u32], edit literals: [u32]) {
  require runs.size == 2 * intervals.size, literals.size == runs.size
  proved require are_inside(era_seconds - 1, intervals)
  claim are_written(intervals, runs, literals, intervals.size)

  for i, interval in intervals {
    runs[2 * i] = word.run(all_clear, interval.start >> group_bits)
    runs[2 * i + 1] = word.run(all_set, interval.end >> group_bits)
    literals[2 * i] = word.set_from(interval.start & (group_size - 1))
    literals[2 * i + 1] = ~word.set_from(interval.end & (group_size - 1))
  }
}

pub fn from_sorted(size: Size, intervals: [Interval]) -> Pairs {
  proved require are_inside(size, intervals), are_sorted(intervals)
  claim result.is_valid(), result.has_eras() == pairs.needs_eras(size)
  claim every second: Int {
    model.is_set(result.list(), second) == covers(intervals, second)
  }

  var builder = Builder { output: Writer.new(pairs.needs_eras(size)) }
  var covered_until = 0
  for at, interval in intervals {
    invariant builder.open_at * group_size <= covered_until <= size
    invariant every second: Int { builder.is_set(second) == covers(intervals[..at], second) }
    invariant every second: Int {
      if second >= covered_until { not builder.is_set(second) }
    }

    invariant every second in (if at == 0 { 0 } else { intervals[at - 1].start })..covered_until {
      builder.is_set(second)
    }

    start = max(interval.start, covered_until)
    if start >= interval.end { continue }
    covered_until = interval.end
    builder.flip_from(start)
    builder.flip_from(interval.end)
  }

  builder.finish()
}

// The group at `open_at` isn't written yet, because a later interval may add to it.
type Builder { output: Writer, open_at: Size = 0, open: u32 = all_clear }
  claim @output.last_group() < @open_at <= model.largest_group
  claim @output.has_eras or @open_at < era_groups

spec fn Builder.seconds(self, group: Int) -> u32 {
  if group < @open_at { return model.seconds(@output.list, group) }
  if group == @open_at { @open } else { word.fill_after(@open) }
}

spec fn Builder.is_set(self, second: Int) -> Bool {
  second >= 0 and word.is_set(@seconds(second / group_size), second % group_size)
}

inline fn Builder.finish(take self) -> Pairs {
  proved require word.spec_fill_after(@open) == all_clear
  claim result.is_valid(), result.has_eras() == @output.has_eras
  claim every second: Int { model.is_set(result.list(), second) == @is_set(second) }

  var output = take @output
  output.add(@open_at, @open)
  output.finish()
}

// Inverts every second from this one on.
inline fn Builder.flip_from(edit self, second: Size) {
  proved require @open_at <= second / group_size, @output.has_eras or second < era_seconds
  claim @open_at == second / group_size, @output.has_eras == old @output.has_eras
  claim word.fill_after(@open) == ~word.fill_after(old @open)
  claim every other: Int {
    @is_set(other) == ((old self).is_set(other) != (other >= second))
  }

  group = second / group_size
  if group > @open_at {
    proof model.add_group(@output.list, @open_at, @open)
    @output.add(@open_at, @open)
    @open_at = group
    @open = word.fill_after(@open)
  }

  @open ^= word.set_from(second % group_size)
}
