// Reads seconds, counts and windows out of pairs.

import ./pairs { Pairs }
import ./skymask { Interval }
import ./word { group_size }

pub fn has(mask: Pairs, second: Size) -> Bool {
  group = second / group_size
  var low = 0, high = mask.count
  while low < high {
    middle = (low + high) / 2
    if mask.group(middle) < group { low = middle + 1 } else { high = middle }
  }

  word.is_set(mask.seconds(low, group), second % group_size)
}

pub fn count(mask: Pairs) -> Int {
  var total = 0, run_start = 0
  for at in 0..mask.count {
    total += (mask.group(at) - run_start) * word.fill_of(mask.runs()[at]).count_ones()
    total += mask.literals()[at].count_ones()
    run_start = mask.group(at) + 1
  }

  total
}

pub fn windows(mask: Pairs, min_length: Int) -> List<Interval> {
  claim every window in result { window.end - window.start >= min_length }

  // `start` is where the latest window began. Only literals have edges, so the runs aren't read.
  var found = List<Interval>(), start = 0, is_open = false
  for at, literal in mask.literals()[..mask.count] {
    first_second = mask.group(at) * group_size
    var edges = word.edges(literal, is_open)
    while edges != 0 {
      edge = first_second + edges.trailing_zeros()
      edges &= edges - 1
      if not is_open {
        start = edge
      } else if edge - start >= min_length {
        found.push(Interval { start, end: edge })
      }

      is_open = not is_open
    }
  }

  found
}
