// Reads seconds, counts and windows out of pairs.

import masks

import ./model
import ./pairs { Pairs }
import ./proofs/counting
import ./proofs/bits
import ./proofs/by_edges
import ./proofs/by_runs
import ./proofs/finding
import ./skymask { Interval }
import ./word { all_clear, all_set, era_groups, era_seconds, group_size }

pub fn has(mask: Pairs, second: Size) -> Bool {
  proved require mask.is_valid(), mask.spec_has_eras() or second < era_seconds
  claim result == model.is_set(mask.list(), second)

  group = second / group_size
  seconds = mask.seconds(find_pair(mask, group, 0, mask.count), group)
  (seconds >> (second % group_size)) & 1 == 1
}

// The pair whose run or literal has this group, or `count` if it's after them all. It's known to be
// from `first` to `last`.
pub inline fn find_pair(mask: Pairs, group: Size, first: Size, last: Size) -> Size {
  proved require mask.is_valid(), first <= last <= mask.count
  proved require model.group_before(mask.list(), first) < group
  proved require last == mask.count or group <= mask.list()[last].group
  claim model.falls_at(mask.list(), group, result)

  var low = first, high = last
  while low < high {
    invariant 0 <= low <= high <= mask.count, model.group_before(mask.list(), low) < group
    invariant high == mask.count or group <= mask.list()[high].group

    middle = (low + high) / 2
    if mask.group(middle) < group { low = middle + 1 } else { high = middle }
  }

  low
}

// The number of seconds that are set.
pub fn count(mask: Pairs) -> Int {
  proved require mask.is_valid()
  claim result == counting.in_pairs(mask.list(), mask.count)

  if mask.has_eras() { count_with_eras(mask) } else { count_in_first_era(mask) }
}

// Each set run adds the second at which it ends, and takes away the one at which it starts. Lanes
// sum those in any order, so their sums are meant to wrap. The claim shows that the total is exact.
simd fn count_with_eras(mask: Pairs) -> Int {
  proved require mask.is_valid(), mask.spec_has_eras()
  claim result == counting.in_pairs(mask.list(), mask.count)

  runs = mask.runs()[..mask.count]
  literals = mask.literals()[..mask.count]
  var total = 0
  for at, era in mask.eras[..mask.count] {
    invariant total == counting.balance(mask.list(), at)

    proof counting.add_to_balance(mask.list(), at)
    first = (Int(era) * era_groups + Int(word.end_of(runs[at]))) *% group_size
    ending = if word.fill_of(runs[at]) == all_set { first } else { 0 }
    starting = if word.fill_after(literals[at]) == all_set { first +% group_size } else { 0 }
    total +%= literals[at].count_ones() +% ending -% starting
  }

  total
}

// Like `count_with_eras`, but it sums the runs' groups and not their seconds. Those fit in 32 bits,
// so a vector has room for twice as many.
simd fn count_in_first_era(mask: Pairs) -> Int {
  proved require mask.is_valid(), not mask.spec_has_eras()
  claim result == counting.in_pairs(mask.list(), mask.count)

  runs = mask.runs()[..mask.count]
  var in_literals = 0, set_groups: u32 = 0
  spec var exact = 0
  for at, literal in mask.literals()[..mask.count] {
    spec passed = model.group_before(mask.list(), at) + 1
    spec is_open = model.carried_fill(mask.list(), at) == all_set

    invariant 0 <= in_literals <= at * group_size, set_groups == u32.wrap(exact)
    invariant in_literals + exact * group_size == counting.balance(mask.list(), at)
    invariant 0 <= exact + (if is_open { passed } else { 0 }) <= passed <= era_groups

    proof pairs.read_words(mask, at)
    group = word.end_of(runs[at])
    in_literals += literal.count_ones()
    ending = if word.fill_of(runs[at]) == all_set { group } else { 0 }
    starting = if word.fill_after(literal) == all_set { group + 1 } else { 0 }
    set_groups +%= ending -% starting
    spec exact += Int(ending) - Int(starting)
  }

  in_literals + Int(set_groups) * group_size
}

pub fn windows(mask: Pairs, min_length: Int) -> List<Interval> {
  proved require mask.is_valid()
  claim finding.has_all(mask.list(), min_length, result)
  claim if min_length <= 1 { mask.count <= 2 * result.size }
  claim if not mask.has_eras() and 60 <= min_length < era_seconds { windows_by_edges never called }

  if not mask.has_eras() and group_size <= min_length < era_seconds {
    windows_by_runs(mask, min_length)
  } else {
    windows_by_edges(mask, min_length)
  }
}

fn windows_by_edges(mask: Pairs, min_length: Int) -> List<Interval> {
  proved require mask.is_valid()
  claim finding.has_all(mask.list(), min_length, result)
  claim if min_length <= 1 { mask.count <= 2 * result.size }

  spec list = mask.list()

  // `start` is where the latest window began. Only literals have edges, so the runs aren't read.
  var found = List<Interval>(), start = 0, is_open = false
  for at, literal in mask.literals()[..mask.count] {
    // Every window that ends before this pair has been found.
    invariant by_edges.has_read(list, min_length, found, model.run_start(list, at), is_open, start)
    invariant if min_length <= 1 { at <= 2 * found.size + Int(is_open) }

    first_second = mask.group(at) * group_size
    spec var from = 0
    proof by_edges.enter_literal(list, min_length, found, at, is_open, start)
    var edges = word.edges(literal, is_open)
    while edges != 0 {
      // So has every one that ends before bit `from` of its literal.
      invariant by_edges.has_read(list, min_length, found, first_second + from, is_open, start)
      invariant 0 <= from <= group_size,
        by_edges.are_left(literal, from, is_open, edges),
        0 <= start
      invariant if min_length <= 1 {
        at + Int(from > 0 or edges == 0) <= 2 * found.size + Int(is_open)
      }

      decreases group_size - from

      edge = first_second + edges.trailing_zeros()
      proof {
        by_edges.next_edge(list, at, from, is_open, edges)
        by_edges.pass(list, min_length, found, first_second + from, is_open, start, edge)
        if is_open {
          by_edges.close(list, min_length, found, Interval { start, end: edge })
        }
      }

      spec from = edges.trailing_zeros() + 1
      edges &= edges - 1
      if not is_open {
        start = edge
      } else if edge - start >= min_length {
        found.push(Interval { start, end: edge })
      }

      is_open = not is_open
    }

    proof by_edges.leave_literal(list, min_length, found, at, is_open, start, from)
  }

  proof by_edges.finish(list, min_length, found, start)
  found
}

// A window of 32 seconds or more has to reach the end of the literal that it starts in. So it
// covers the run after that, and ends in the next literal. This looks at just the set runs that are
// nearly long enough.
simd fn windows_by_runs(mask: Pairs, min_length: Int) -> List<Interval> {
  require group_size <= min_length < era_seconds
  proved require mask.is_valid(), not mask.spec_has_eras()
  claim finding.has_all(mask.list(), min_length, result)

  spec list = mask.list()
  runs = mask.runs()
  literals = mask.literals()

  // A bit for each literal that's far enough from the next one, with a set run between them.
  fewest_groups = u32(min_length / group_size)
  var starts = List.filled(mask.count.ceil_div(64), u64(0)), most_windows = 0
  proof zero_has_no_bits()
  for row in 0..mask.count.ceil_div(16) {
    invariant by_runs.are_marked(list, min_length, starts, 16 * row), 0 <= most_windows <= 16 * row

    around = runs[16 * row..][..17]
    marked = masks.bitmask_x16(k => {
      set_until = word.end_of(around[k + 1]) & word.fill_of(around[k + 1])
      word.end_of(around[k]) + fewest_groups <= set_until
    })

    prove every k in 0..16 {
      has_bit(marked, k) == by_runs.is_candidate(list, min_length, 16 * row + k)
    } by {
      by_runs.read_candidate(mask, min_length, 16 * row + k)
    }

    proof bits.add_row(starts[row / 4], marked, row % 4)
    starts[row / 4] |= u64(marked) << (row % 4 * 16)
    most_windows += marked.count_ones()
  }

  var found = List<Interval>()
  found.reserve_exact(most_windows)
  proof finding.start(list, min_length)
  for block, marked in starts {
    invariant by_runs.has_read(list, min_length, found, 64 * block)

    var left = marked
    spec var next = 64 * block
    while left != 0 {
      invariant 64 * block <= next <= 64 * (block + 1),
        by_runs.has_read(list, min_length, found, next)
      invariant every other in 64 * block..64 * (block + 1) {
        has_bit(left, other - 64 * block)
          == (other >= next and by_runs.is_candidate(list, min_length, other))
      }

      decreases 64 * (block + 1) - next

      at = 64 * block + left.trailing_zeros()
      proof bits.lowest_bit(left)
      prove at >= next, by_runs.is_candidate(list, min_length, at)
      proof by_runs.pass(list, min_length, found, next, at)
      proof pairs.read_words(mask, at)
      proof pairs.read_words(mask, at + 1)
      spec next = at + 1
      left &= left - 1
      start = (Int(word.end_of(runs[at])) + 1) * group_size - (~literals[at]).leading_zeros()
      end = Int(word.end_of(runs[at + 1])) * group_size + (~literals[at + 1]).trailing_zeros()
      proof by_runs.take_in(list, min_length, found, at, Interval { start, end })
      if end - start >= min_length { found.push(Interval { start, end }) }
    }

    proof by_runs.pass(list, min_length, found, next, 64 * (block + 1))
  }

  proof finding.finish(list, min_length, found)
  found
}
