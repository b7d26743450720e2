// The model that the package is tested against: a mask as a plain array, with a Bool for each
// second. It's written from the spec, and shares no code with the package.

import ../skymask { Interval, Outcome, Request, Visit }

pub fn from_intervals(size: Size, intervals: [Interval]) -> List<Bool> {
  var bits = List.filled(size, false)
  for interval in intervals {
    for second in interval.start..interval.end { bits[second] = true }
  }

  bits
}

pub fn intersect(a: [Bool], b: [Bool]) -> List<Bool> { List.filled_by(a.size, i => a[i] and b[i]) }

pub fn merge(a: [Bool], b: [Bool]) -> List<Bool> { List.filled_by(a.size, i => a[i] or b[i]) }

pub fn subtract(a: [Bool], b: [Bool]) -> List<Bool> {
  List.filled_by(a.size, i => a[i] and not b[i])
}

pub fn complement(bits: [Bool]) -> List<Bool> { bits.map(is_set => not is_set) }

pub fn count(bits: [Bool]) -> Int { bits.count(is_set => is_set) }

pub fn windows(bits: [Bool], min_length: Int) -> List<Interval> {
  var found = List<Interval>(), start = 0
  for second in 0..=bits.size {
    if second < bits.size and bits[second] { continue }
    if second > start and second - start >= min_length {
      found.push(Interval { start, end: second })
    }

    start = second + 1
  }

  found
}

pub fn first_fit(bits: [Bool], length: Int, period: Interval, step: Int = 1) -> Interval? {
  for start in period.start..period.end {
    if start % step == 0 and length <= period.end - start and are_set(bits, start, start + length) {
      return Interval { start, end: start + length }
    }
  }

  none
}

fn are_set(bits: [Bool], start: Int, end: Int) -> Bool { bits[start..end].all(is_set => is_set) }

// Books one request, whose mask has the seconds of `visible`. Each visit tries every second from 0
// against README.md's rules, on a copy of the free time that's only kept if they all fit.
pub fn book(edit free: List<Bool>, visible: [Bool], request: Request) -> Outcome {
  period = request.period else Interval { start: 0, end: free.size }
  var left = copy free, visits = List<Visit>()
  for _ in 0..request.visits {
    start = List.filled_by(free.size, second => second).find_where(second => {
      period.start <= second
        and second % request.step == 0
        and request.length <= period.end - second
        and request.setup <= second
        and visits.all(earlier => second - earlier.exposure.end >= request.gap)
        and are_set(visible, second, second + request.length)
        and are_set(left, second - request.setup, second + request.length)
    }) else return :unplaced(visits.size)

    setup = Interval { start: start - request.setup, end: start }
    exposure = Interval { start, end: start + request.length }
    left[setup.start..exposure.end].fill(false)
    visits.push(Visit { setup, exposure })
  }

  free = left
  :placed(visits)
}
