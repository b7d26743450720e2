// Times each operation on masks of a few intervals, where the cost of starting is all there is.

import skymask { Interval, Mask }
import extra/timing

import ../demo/sky { day }
import ../tests/intervals { largest_size }

fn main() {
  time_operations("A day with two intervals", day)
  time_operations("The largest mask, with two intervals", largest_size)
}

fn time_operations(title: Str, size: Size) {
  lists = List.filled_by(16, i => two_intervals(size / 10 + 100 * i))
  mask = Mask.from_intervals(size, two_intervals(size / 7))
  intervals = timing.inputs(lists)
  masks = timing.inputs(lists.map(list => Mask.from_intervals(size, list)))
  report = timing.run(timing.Options { time_per_case: 100ms, rounds: 20 }, (edit bench) => {
    bench.time("build", intervals, each => Mask.from_intervals(size, each))
    bench.time("intersect", masks, other => mask.intersect(other))
    bench.time("count", masks, other => other.count())
    bench.time("windows", masks, other => other.windows(min_length: 1800))
  })

  Console.print("{title}\n{report.text()}\n")
}

fn two_intervals(unit: Int) -> List<Interval> {
  [Interval { start: unit, end: 2 * unit }, Interval { start: 3 * unit, end: 5 * unit }]
}
