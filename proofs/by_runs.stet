// Lemmas for finding long windows by their runs.

import ../model { Pair, carried_fill, is_set, is_valid, is_window, run_start }
import ../pairs { Pairs }
import ../skymask { Interval }
import ../word { all_clear, era_groups, group_size }
import ./finding

// Whether a set run follows the literal at `at`, and is nearly long enough.
pub spec fn is_candidate(list: [Pair], min_length: Int, at: Int) -> Bool {
  0 <= at < list.size - 1
    and carried_fill(list, at + 1) != all_clear
    and list[at].group + min_length / group_size <= list[at + 1].group
}

// The first `count` pairs have their bits in `starts`, and no others have any.
pub spec fn are_marked(list: [Pair], min_length: Int, starts: [u64], count: Int) -> Bool {
  every at in 0..64 * starts.size {
    has_bit(starts[at / 64], at % 64) == (at < count and is_candidate(list, min_length, at))
  }
}

pub proof fn read_candidate(mask: Pairs, min_length: Int, at: Int) {
  spec next = mask.runs()[at + 1]

  require mask.is_valid(), not mask.has_eras(), 0 <= at < mask.count + 16, min_length >= group_size

  claim word.end_of(mask.runs()[at]) <= era_groups
  claim is_candidate(mask.list(), min_length, at)
    == (word.end_of(mask.runs()[at]) + min_length / group_size
      <= word.end_of(next) & word.fill_of(next))

  prove word.end_of(next) & word.fill_of(next)
    == if word.fill_of(next) == all_clear { 0 } else { word.end_of(next) } by bits
}

// The window around the set run that follows the literal at `at`.
pub spec fn window_start(list: [Pair], at: Int) -> Int {
  require 0 <= at < list.size

  (list[at].group + 1) * group_size - (~list[at].literal).leading_zeros()
}

pub spec fn window_end(list: [Pair], at: Int) -> Int {
  require 0 <= at < list.size - 1

  list[at + 1].group * group_size + (~list[at + 1].literal).trailing_zeros()
}

proof fn set_ends(literal: u32) {
  spec high = (~literal).leading_zeros()
  spec low = (~literal).trailing_zeros()

  claim high <= 32,
    (high == 32) == (literal == word.all_set),
    (high > 0) == word.is_set(literal, 31) by bits
  claim low <= 32, (low == 32) == (literal == word.all_set) by bits
  claim every at in 0..32 {
    if at >= 31 - high { word.is_set(literal, at) == (at >= 32 - high) }
  } by bits

  claim every at in 0..32 {
    if at <= low { word.is_set(literal, at) == (at < low) }
  } by bits
}

proof fn window_around(list: [Pair], at: Int) {
  spec start = window_start(list, at)
  spec end = window_end(list, at)

  require is_valid(list), 0 <= at < list.size - 1, carried_fill(list, at + 1) != all_clear

  claim is_window(list, start, end)
  claim run_start(list, at) <= list[at].group * group_size <= start < run_start(list, at + 1) <= end
  claim 0 <= start, end < run_start(list, at + 2) <= (model.largest_group + 1) * group_size

  model.pair_is_valid(list, at)
  model.pair_is_valid(list, at + 1)
  model.read_run(list, at + 1)
  model.read_literal(list, at + 1)
  set_ends(list[at].literal)
  before_literal(list, at)
}

// A run's value goes back to the second before it, even if the run is empty.
proof fn before_literal(list: [Pair], at: Int) {
  require is_valid(list), 0 <= at < list.size
  claim every second in run_start(list, at) - 1..list[at].group * group_size {
    is_set(list, second) == (carried_fill(list, at) != all_clear)
  }

  model.read_run(list, at)
  if at > 0 { model.read_literal(list, at - 1) }
}

// A long window that starts in a pair has to be the one around the next run.
proof fn only_long_window(list: [Pair], min_length: Int, at: Int, window: Interval) {
  require is_valid(list), carried_fill(list, list.size) == all_clear, min_length >= group_size
  require 0 <= at < list.size, finding.is_long(list, min_length, window)
  require run_start(list, at) <= window.start < run_start(list, at + 1)
  claim is_candidate(list, min_length, at)
    and window.start == window_start(list, at)
    and window.end == window_end(list, at)

  finding.look_inside(list, window.start, window.end)
  before_literal(list, at)
  model.read_literal(list, at)
  window_around(list, at)
}

// `found` has the long windows that start in the first `count` pairs.
pub spec fn has_read(list: [Pair], min_length: Int, found: [Interval], count: Int) -> Bool {
  finding.has_reached(list, min_length, found, run_start(list, min(count, list.size)))
}

pub proof fn pass(list: [Pair], min_length: Int, found: [Interval], count: Int, more: Int) {
  require is_valid(list), carried_fill(list, list.size) == all_clear, min_length >= group_size
  require 0 <= count <= more, has_read(list, min_length, found, count)
  require every at in count..more { not is_candidate(list, min_length, at) }
  decreases more
  claim has_read(list, min_length, found, more)

  if count < more {
    at = more - 1
    pass(list, min_length, found, count, at)
    if at < list.size {
      prove every window: Interval {
        if finding.is_long(list, min_length, window) {
          not (run_start(list, at) <= window.start < run_start(list, more))
        }
      } by {
        only_long_window(list, min_length, at, window)
      }

      finding.pass(list, min_length, found, run_start(list, at), run_start(list, more))
    }
  }
}

pub proof fn take_in(list: [Pair], min_length: Int, found: [Interval], at: Int, next: Interval) {
  spec longer = if next.end - next.start >= min_length { found + [next] } else { found }

  require is_valid(list), carried_fill(list, list.size) == all_clear, min_length >= group_size
  require has_read(list, min_length, found, at), is_candidate(list, min_length, at)
  require next.start == window_start(list, at), next.end == window_end(list, at)

  claim has_read(list, min_length, longer, at + 1)

  window_around(list, at)
  prove every window: Interval {
    if finding.is_long(list, min_length, window)
        and run_start(list, at) <= window.start < run_start(list, at + 1) {
      window == next
    }
  } by {
    only_long_window(list, min_length, at, window)
  }

  finding.take_in(list, min_length, found, run_start(list, at), run_start(list, at + 1), next)
}
