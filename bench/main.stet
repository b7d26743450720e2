// Times each operation on year-long masks, beside an uncompressed bitmap of 64-bit words.

import random
import skymask { Interval, Mask }
import extra/timing

import ../demo/sky { year }

fn main() {
  usable = sky.darkness().subtract(sky.moonlight())
  targets = sky.made_up_targets(64, seed: 1).map(target => sky.visibility(target))
  time_operations("The sky: long runs, with a literal at each edge", usable, targets)

  noisy = List.filled_by(2, seed => scattered(seed, longest: 20))
  time_operations("Noise, which doesn't compress", scattered(9, longest: 20), noisy)
  time_operations("The sky with noise", usable, noisy)

  choppy = List.filled_by(4, seed => scattered(seed, longest: 300))
  time_operations("Short runs and literals, in no pattern", scattered(9, longest: 300), choppy)

  bitmap = List.filled_by(year.ceil_div(64), i => u64(i))
  bitmaps = timing.inputs([bitmap.reversed()])
  report = timing.run((edit bench) => {
    bench.time(
      "intersect",
      bitmaps,
      other => List.filled_by(bitmap.size, i => bitmap[i] & other[i]),
    )
  })

  Console.print("Uncompressed ({bitmap.size} words)\n{report.text()}")
}

fn time_operations(title: Str, mask: Mask, others: [Mask]) {
  masks = timing.inputs(others)
  intervals = timing.inputs(others.map(other => other.windows()))
  report = timing.run(timing.Options { time_per_case: 200ms, rounds: 20 }, (edit bench) => {
    bench.time("build", intervals, each => Mask.from_intervals(year, each))
    bench.time("intersect", masks, other => mask.intersect(other))
    bench.time("merge", masks, other => mask.merge(other))
    bench.time("subtract", masks, other => mask.subtract(other))
    bench.time("count", masks, other => other.count())
    bench.time("windows", masks, other => other.windows(min_length: 15))
  })

  mean_words = others.sum(other => other.word_count()) / others.size
  Console.print("{title} ({mask.word_count()} and {mean_words} words)\n{report.text()}\n")
}

// Set and clear stretches by turns, each of a random length.
fn scattered(seed: Int, longest: Int) -> Mask {
  var rng = random.new(seed), intervals = List<Interval>(), start = 0
  while start < year {
    end = min(start + 1 + rng.below(longest), year)
    intervals.push(Interval { start, end })
    start = end + 1 + rng.below(longest)
  }

  Mask.from_intervals(year, intervals)
}
