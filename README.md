# skymask
Masks with a bit for each second, which stay compressed while they're combined. It's for schedulers that have to find when several conditions line up, such as darkness, no moon and a target that's high in the sky. A year of darkness takes 12 KB, where a plain bitmap takes 3.9 MB.

Add it to a program with `stet add PATH/TO/skymask observatory/skymask`, and then:

```stet
import observatory/skymask { Interval, Mask }

fn main() {
  year = 365 * 86_400
  dark = Mask.from_intervals(year, [Interval { start: 72_000, end: 104_400 }])
  moonlit = Mask.from_intervals(year, [Interval { start: 97_200, end: 130_000 }])
  high = Mask.from_intervals(year, [Interval { start: 80_000, end: 100_000 }])

  observable = dark.subtract(moonlit).intersect(high)
  Console.print("{observable.count()} seconds")  // 17200 seconds
  for window in observable.windows(min_length: 3600) {
    Console.print("from {window.start} to {window.end}")  // from 80000 to 97200
  }
}
```

Seconds are counted from 0, and an `Interval` includes its start but not its end. A mask's `size` can be up to 2^56 seconds.

| Call | What it gives |
|-|-|
| `Mask.from_intervals(size, intervals)` | The seconds in any of the intervals, which may be in any order, overlap, touch or be empty. It fails with `BadInterval` if one ends before it starts, or reaches outside `0..size`. |
| `Mask.empty(size)`, `Mask.full(size)` | No seconds, or all of them. |
| `a.intersect(b)`, `a.merge(b)`, `a.subtract(b)` | The seconds in both, in either, or in `a` alone. They fail with `SizeMismatch` if the sizes differ. |
| `a.complement()` | The seconds that aren't set. |
| `a.count()` | How many seconds are set. |
| `a.windows(min_length)` | Each unbroken stretch of set seconds that's at least that long, in order. Leave out `min_length` to get them all. |
| `a.has(second)` | Whether one second is set. It walks the mask from the start, so read many seconds with `windows`. |
| `a.word_count()` | The compressed size, in words of 8 bytes. |
| `a == b` | Whether they have the same size and the same seconds. |

## The demo
demo/main.stet plans a year for 3,000 made-up targets under a pretend sky, lists the first few, and draws the nights of one.

    stet build demo/main.stet -o tmp/demo
    tmp/demo
    tmp/demo --targets 10000 --minutes 120 --seed 7

## Size and speed
Each 64-bit word holds either 63 literal seconds, or a run of 63-second groups that are all set or all clear (word.stet). A mask takes at most four words for each window, plus one. A mask that doesn't compress at all is 1.6% larger than a plain bitmap.

These times are for year-long masks on one core, from bench/main.stet, which is built like the demo. Intersecting two plain bitmaps took 430 µs there.

| Masks | Words | Build | Intersect | Count | Windows |
|-|-:|-:|-:|-:|-:|
| The sky | 1,000 | 2 µs | 5 µs | 1 µs | 3 µs |
| An edge every 150 seconds, at random | 330,000 | 2 ms | 6 ms | 0.4 ms | 2 ms |
| An edge every 10 seconds, at random | 500,000 | 14 ms | 1 ms | 0.5 ms | 9 ms |

So a mask that changes every few minutes, all year, is faster as a plain bitmap. The demo plans 3,000 targets in 0.05 s and 21 MB, and 100,000 in 1.3 s and 710 MB.

## What's proved, and what's tested
Proved, for every call that returns:
- `from_intervals` refuses exactly the lists that have a backward or outside interval, and `intersect`, `merge` and `subtract` refuse exactly the masks of different sizes. Their results have the size that was given.
- No window is shorter than the minimum that was asked for.
- Within one word, a run reads back with the value and length that it was written with, each operation gives the bit-by-bit answer, and the edges that are found are just where a second differs from the one before.

That whole masks have the right seconds, counts and windows is only tested. They're compared with plain arrays (tests/plain.stet) on generated masks and on a whole year. Building is also tried on every interval in masks that end around a word's edge, and combining on every way that runs and literals can meet in three groups. The limits on words and time are only tested too, on masks of up to 2^56 seconds.

The walks over a mask's words aren't proved to end or to be free of panics. Their indexes and sums are checked at run time.
