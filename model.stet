// What a mask's pairs mean, for claims. None of this is compiled.
//
// The model is a plain list of pairs, without the padding, the eras or the packing of a run into a
// word. Each way of building, combining and reading is proved against it.

import ./word { all_clear, group_size }

// A run of `fill` up to `group`, and then that group's seconds.
pub spec data Pair { group: Int, fill: u32, literal: u32 }

// The last group of the largest mask, which holds just the end of a window.
pub const largest_group = word.largest_size / group_size

// The seconds of a group, which carries on from the latest literal unless it has its own.
pub spec fn seconds(list: [Pair], group: Int) -> u32 {
  decreases list.size

  if list.size == 0 { return all_clear }
  last = list[list.size - 1]
  if group > last.group { return word.spec_fill_after(last.literal) }
  if group == last.group { last.literal } else { seconds(list[..list.size - 1], group) }
}

pub spec fn is_set(list: [Pair], second: Int) -> Bool {
  second >= 0 and word.is_set(seconds(list, second / group_size), second % group_size)
}

pub spec fn are_set(list: [Pair], start: Int, length: Int) -> Bool {
  opaque

  every second in start..start + length { is_set(list, second) }
}

// Whether `start..end` is a whole stretch of set seconds.
pub spec fn is_window(list: [Pair], start: Int, end: Int) -> Bool {
  opaque

  start < end
    and not is_set(list, start - 1)
    and not is_set(list, end)
    and every second in start..end { is_set(list, second) }
}

// The fill that carries on from the first `count` pairs.
pub spec fn carried_fill(list: [Pair], count: Int) -> u32 {
  if 0 < count <= list.size { word.spec_fill_after(list[count - 1].literal) } else { all_clear }
}

// The group of the last of the first `count` pairs.
pub spec fn group_before(list: [Pair], count: Int) -> Int {
  if 0 < count <= list.size { list[count - 1].group } else { -1 }
}

// The first second of the run of the pair at `at`.
pub spec fn run_start(list: [Pair], at: Int) -> Int { (group_before(list, at) + 1) * group_size }

// The groups are in order, each run carries on from the literal before it, and each literal has an
// edge.
pub spec fn is_valid(list: [Pair]) -> Bool {
  opaque

  every i in 0..list.size {
    group_before(list, i) < list[i].group <= largest_group
      and list[i].fill == carried_fill(list, i)
      and list[i].literal != list[i].fill
  }
}

// Whether a group lies in the run or the literal of the pair at `at`, or after all of them.
pub spec fn falls_at(list: [Pair], group: Int, at: Int) -> Bool {
  0 <= at <= list.size
    and group_before(list, at) < group
    and (at == list.size or group <= list[at].group)
}

pub spec fn is_literal(list: [Pair], group: Int, at: Int) -> Bool {
  0 <= at < list.size and list[at].group == group
}

// The seconds of a group that falls at `at`.
pub spec fn seconds_at(list: [Pair], group: Int, at: Int) -> u32 {
  if is_literal(list, group, at) { list[at].literal } else { carried_fill(list, at) }
}

// The list with a later group, which only takes a pair if it has an edge.
pub spec fn added(list: [Pair], group: Int, literal: u32) -> [Pair] {
  fill = carried_fill(list, list.size)
  if literal == fill { list } else { list + [Pair { group, fill, literal }] }
}

pub proof fn pair_is_valid(list: [Pair], at: Int) {
  require is_valid(list), 0 <= at < list.size
  claim 0 <= list[at].group <= largest_group, group_before(list, at) < list[at].group
  claim list[at].fill == carried_fill(list, at), list[at].literal != list[at].fill
}

// Each pair is at least a group later than the one before it.
pub proof fn groups_rise(list: [Pair], i: Int, j: Int) {
  require is_valid(list), -1 <= i <= j < list.size
  decreases j - i
  claim group_before(list, i + 1) + (j - i) <= group_before(list, j + 1)

  if i < j { groups_rise(list, i, j - 1) }
}

// A group's seconds can be read from the pair that it falls at, without those before it.
pub proof fn read_at(list: [Pair], group: Int, at: Int) {
  require is_valid(list), falls_at(list, group, at)
  decreases list.size
  claim seconds(list, group) == seconds_at(list, group, at)

  if at < list.size { read_at(list[..list.size - 1], group, at) }
}

// Each second of a run has the run's value. The one after the last pair never ends.
pub proof fn read_run(list: [Pair], at: Int) {
  require is_valid(list), 0 <= at <= list.size
  claim every second: Int {
    if run_start(list, at) <= second and (at == list.size or second < list[at].group * group_size) {
      is_set(list, second) == (carried_fill(list, at) != all_clear)
    }
  } by {
    groups_rise(list, -1, at - 1)
    read_at(list, second / group_size, at)
  }
}

pub proof fn read_literal(list: [Pair], at: Int) {
  spec first = list[at].group * group_size

  require is_valid(list), 0 <= at < list.size

  claim every second in first..first + group_size {
    is_set(list, second) == word.is_set(list[at].literal, second - first)
  }

  pair_is_valid(list, at)
  read_at(list, list[at].group, at)
}

// Adding a pair changes the seconds from its group on, and no others.
pub proof fn add_pair(list: [Pair], pair: Pair) {
  require is_valid(list), group_before(list, list.size) < pair.group <= largest_group
  require pair.fill == carried_fill(list, list.size), pair.literal != pair.fill
  claim is_valid(list + [pair])
  claim every group: Int {
    seconds(list + [pair], group)
      == if group < pair.group {
        seconds(list, group)
      } else if group == pair.group {
        pair.literal
      } else {
        word.fill_after(pair.literal)
      }
  }
}

pub proof fn add_group(list: [Pair], group: Int, literal: u32) {
  spec longer = added(list, group, literal)

  require is_valid(list), group_before(list, list.size) < group <= largest_group

  claim is_valid(longer), group_before(longer, longer.size) <= group
  claim carried_fill(longer, longer.size) == word.fill_after(literal)
  claim every other: Int {
    seconds(longer, other)
      == if other < group {
        seconds(list, other)
      } else if other == group {
        literal
      } else {
        word.fill_after(literal)
      }
  }
}

pub proof fn clear_before_start(list: [Pair]) {
  require is_valid(list)
  decreases list.size
  claim every group: Int {
    if group < 0 { seconds(list, group) == all_clear }
  }

  if list.size > 0 {
    pair_is_valid(list, list.size - 1)
    clear_before_start(list[..list.size - 1])
  }
}

// What carries on from a group is the fill of the run that the next group falls in.
pub proof fn fill_after_group(list: [Pair], group: Int, at: Int) {
  require 0 <= at <= list.size
  claim word.fill_after(seconds_at(list, group, at))
    == carried_fill(list, at + Int(is_literal(list, group, at)))
}
