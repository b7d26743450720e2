// Lemmas for building masks.

part of build

// The two pairs of an interval whose edges have groups of their own.
spec fn opening(interval: Interval) -> Pair {
  literal = word.set_from(interval.start.floor_mod(group_size))
  Pair { group: interval.start / group_size, fill: all_clear, literal }
}

spec fn closing(interval: Interval) -> Pair {
  literal = ~word.set_from(interval.end.floor_mod(group_size))
  Pair { group: interval.end / group_size, fill: all_set, literal }
}

// The first `count` intervals have their pairs.
spec fn are_written(intervals: [Interval], runs: [u32], literals: [u32], count: Int) -> Bool {
  count <= intervals.size
    and runs.size == 2 * intervals.size
    and literals.size == runs.size
    and every i in 0..count {
      pairs.unpacked(0, runs[2 * i], literals[2 * i]) == opening(intervals[i])
        and pairs.unpacked(0, runs[2 * i + 1], literals[2 * i + 1]) == closing(intervals[i])
    }
}

proof fn edge_literals(start: word.Offset) {
  claim word.fill_after(word.set_from(start)) == all_set by bits
  claim word.fill_after(~word.set_from(start)) == all_clear by bits
  claim word.set_from(start) != all_clear, ~word.set_from(start) != all_set by bits
  claim every at in 0..32 { word.is_set(~word.set_from(start), at) == (at < start) } by bits
  claim every at in 0..32 { word.is_set(word.set_from(start), at) == (at >= start) } by bits
  claim every at in 0..32 { word.is_set(all_set, at) and not word.is_set(all_clear, at) } by bits
}

proof fn add_interval(list: [Pair], interval: Interval) {
  spec longer = list + [opening(interval)] + [closing(interval)]

  require model.is_valid(list), model.carried_fill(list, list.size) == all_clear
  require 0 <= interval.start, interval.end < era_seconds
  require model.group_before(list, list.size) < opening(interval).group < closing(interval).group

  claim model.is_valid(longer), model.carried_fill(longer, longer.size) == all_clear
  claim every second: Int {
    model.is_set(longer, second)
      == (model.is_set(list, second) or interval.start <= second < interval.end)
  }

  edge_literals(interval.end % group_size)
  model.add_pair(list + [opening(interval)], closing(interval))
}

proof fn apart_pairs_cover(intervals: [Interval], list: [Pair]) {
  require are_inside(era_seconds - 1, intervals), have_own_groups(intervals)
  require list.size == 2 * intervals.size
  require every i in 0..intervals.size {
    list[2 * i] == opening(intervals[i]) and list[2 * i + 1] == closing(intervals[i])
  }

  decreases intervals.size
  claim model.is_valid(list), model.carried_fill(list, list.size) == all_clear
  claim every second: Int { model.is_set(list, second) == covers(intervals, second) }

  if intervals.size > 0 {
    last = intervals.size - 1
    apart_pairs_cover(intervals[..last], list[..2 * last])
    add_interval(list[..2 * last], intervals[last])
  }
}
