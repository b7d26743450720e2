// Shows that counting a pair at a time gives the same as counting each second.

import ../model { Pair, carried_fill, group_before, is_set, is_valid, seconds }
import ../word { all_clear, group_size }
import ./bits { one_more_bit, ones_below }

// The set seconds of the first `count` pairs.
pub spec fn in_pairs(list: [Pair], count: Int) -> Int {
  opaque

  decreases count

  if not (0 < count <= list.size) { return 0 }
  pair = list[count - 1]
  run_groups = pair.group - group_before(list, count - 1) - 1
  in_run = if pair.fill == all_clear { 0 } else { run_groups * group_size }
  in_pairs(list, count - 1) + in_run + pair.literal.count_ones()
}

// Those seconds, less where the next run starts if it's set.
pub spec fn balance(list: [Pair], count: Int) -> Int {
  in_pairs(list, count)
    - if carried_fill(list, count) == all_clear { 0 } else { model.run_start(list, count) }
}

pub proof fn add_to_balance(list: [Pair], at: Int) {
  spec first = list[at].group * group_size

  require is_valid(list), 0 <= at < list.size

  claim balance(list, at + 1)
    == balance(list, at)
      + list[at].literal.count_ones()
      + (if list[at].fill == all_clear { 0 } else { first })
      - (if word.fill_after(list[at].literal) == all_clear { 0 } else { first + group_size })
  claim 0
    <= in_pairs(list, at + 1)
    <= model.run_start(list, at + 1)
    <= word.largest_size + group_size
}

// The set seconds before `end`, counted one by one.
spec fn one_by_one(list: [Pair], end: Int) -> Int {
  opaque

  decreases end

  if end <= 0 { 0 } else { one_by_one(list, end - 1) + Int(is_set(list, end - 1)) }
}

proof fn is_a_count(list: [Pair], end: Int) {
  decreases end
  claim one_by_one(list, end) == range_list(0, end).count(second => is_set(list, second))

  if end > 0 { is_a_count(list, end - 1) }
}

proof fn over_run(list: [Pair], start: Int, end: Int, is_run_set: Bool) {
  require 0 <= start <= end, every second in start..end { is_set(list, second) == is_run_set }
  decreases end
  claim one_by_one(list, end) == one_by_one(list, start) + if is_run_set { end - start } else { 0 }

  if start < end { over_run(list, start, end - 1, is_run_set) }
}

proof fn over_literal(list: [Pair], group: Int, count: Int) {
  spec start = group * group_size

  require 0 <= group, 0 <= count <= group_size
  decreases count

  claim one_by_one(list, start + count)
    == one_by_one(list, start) + ones_below(seconds(list, group), count)

  if count > 0 {
    over_literal(list, group, count - 1)
    one_more_bit(seconds(list, group), count - 1)
  }
}

proof fn over_pairs(list: [Pair], count: Int) {
  require is_valid(list), 0 <= count <= list.size
  decreases count
  claim in_pairs(list, count) == one_by_one(list, model.run_start(list, count))

  if count > 0 {
    at = count - 1
    over_pairs(list, at)
    model.groups_rise(list, -1, at - 1)
    model.read_run(list, at)
    model.read_at(list, list[at].group, at)
    over_run(
      list,
      model.run_start(list, at),
      list[at].group * group_size,
      list[at].fill != all_clear,
    )
    over_literal(list, list[at].group, group_size)
  }
}

pub proof fn each_second(list: [Pair], size: Size) {
  require is_valid(list), carried_fill(list, list.size) == all_clear
  require every second: Int {
    if second >= size { not is_set(list, second) }
  }

  claim in_pairs(list, list.size) == range_list(0, size).count(second => is_set(list, second))

  end = model.run_start(list, list.size)
  if list.size > 0 { model.pair_is_valid(list, list.size - 1) }
  over_pairs(list, list.size)
  is_a_count(list, size)
  over_run(list, min(size, end), max(size, end), false)
}
