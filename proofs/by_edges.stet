// Lemmas for finding windows by their edges.

import ../model { Pair, carried_fill, is_set, is_valid, is_window }
import ../skymask { Interval }
import ../word { all_clear, group_size }
import ./finding

// The seconds before `until` have been read. If the last is set, its window began at `start`.
pub spec fn has_read(
  list: [Pair],
  min_length: Int,
  found: [Interval],
  until: Int,
  is_open: Bool,
  start: Int,
) -> Bool {
  opaque

  is_open == is_set(list, until - 1)
    and finding.has_reached(list, min_length, found, if is_open { start } else { until })
    and (not is_open
      or (0 <= start < until
        and not is_set(list, start - 1)
        and every second in start..until { is_set(list, second) }))
}

pub proof fn pass(
  list: [Pair],
  min_length: Int,
  found: [Interval],
  until: Int,
  is_open: Bool,
  start: Int,
  later: Int,
) {
  require has_read(list, min_length, found, until, is_open, start), until <= later
  require every second in until..later { is_set(list, second) == is_open }
  claim has_read(list, min_length, found, later, is_open, start)

  if not is_open { finding.pass(list, min_length, found, until, later) }
}

pub proof fn close(list: [Pair], min_length: Int, found: [Interval], next: Interval) {
  spec longer = if next.end - next.start >= min_length { found + [next] } else { found }

  require has_read(list, min_length, found, next.end, true, next.start), not is_set(list, next.end)

  claim has_read(list, min_length, longer, next.end + 1, false, next.start),
    0 <= next.start < next.end
}

pub proof fn finish(list: [Pair], min_length: Int, found: [Interval], start: Int) {
  require is_valid(list), carried_fill(list, list.size) == all_clear
  require has_read(list, min_length, found, model.run_start(list, list.size), false, start)
  claim finding.has_all(list, min_length, found)

  finding.finish(list, min_length, found)
}

// The edges of a literal from bit `from` on, where `is_open` is the value of the second before
// that.
pub spec fn are_left(literal: u32, from: Int, is_open: Bool, edges: u32) -> Bool {
  opaque

  0 <= from <= group_size
    and (from == 0 or is_open == has_bit32(literal, from - 1))
    and every at in 0..32 {
      has_bit32(edges, at)
        == (at >= from
          and has_bit32(literal, at)
            != if at == from { is_open } else { has_bit32(literal, at - 1) })
    }
}

proof fn all_are_left(literal: u32, is_open: Bool) {
  claim are_left(literal, 0, is_open, word.edges(literal, is_open))
  claim (word.edges(literal, is_open) == 0)
    == (literal == if is_open { word.all_set } else { all_clear }) by bits
}

// Nothing changes before the lowest edge that's left, or the end of the literal if there's none.
pub proof fn next_edge(list: [Pair], at: Int, from: Int, is_open: Bool, edges: u32) {
  spec literal = list[at].literal
  spec first = list[at].group * group_size
  spec bit = edges.trailing_zeros()

  require is_valid(list), 0 <= at < list.size, are_left(literal, from, is_open, edges)

  claim from <= bit <= group_size, (bit == group_size) == (edges == 0)
  claim every second in first + from..first + bit { is_set(list, second) == is_open }
  claim if edges == 0 {
    is_open == word.is_set(literal, 31)
  } else {
    is_set(list, first + bit) != is_open
      and are_left(literal, bit + 1, not is_open, edges & (edges - 1))
  }

  model.read_literal(list, at)

  prove every k in from..bit { has_bit32(literal, k) == is_open }
}

// A run has no edges, so reading can go straight on to its literal.
pub proof fn enter_literal(
  list: [Pair],
  min_length: Int,
  found: [Interval],
  at: Int,
  is_open: Bool,
  start: Int,
) {
  spec first = list[at].group * group_size
  spec edges = word.edges(list[at].literal, is_open)

  require is_valid(list), 0 <= at < list.size, is_open == (carried_fill(list, at) != all_clear)
  require has_read(list, min_length, found, model.run_start(list, at), is_open, start)

  claim has_read(list, min_length, found, first, is_open, start)
  claim are_left(list[at].literal, 0, is_open, edges), edges != 0

  model.read_run(list, at)
  all_are_left(list[at].literal, is_open)
}

// With no edges left, it can go on to the next run.
pub proof fn leave_literal(
  list: [Pair],
  min_length: Int,
  found: [Interval],
  at: Int,
  is_open: Bool,
  start: Int,
  from: Int,
) {
  spec until = list[at].group * group_size + from

  require is_valid(list), 0 <= at < list.size, are_left(list[at].literal, from, is_open, 0)
  require has_read(list, min_length, found, until, is_open, start)

  claim has_read(list, min_length, found, model.run_start(list, at + 1), is_open, start)
  claim is_open == (carried_fill(list, at + 1) != all_clear)

  next_edge(list, at, from, is_open, 0)
}
