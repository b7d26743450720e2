# skymask
Masks with a bit for each second, which stay compressed while they're combined. It's for schedulers that have to find when several conditions line up, such as darkness, no moon and a target that's high in the sky, and then book a telescope. A year of darkness takes 6 KB, where a plain bitmap takes 3.9 MB.

Add it to a program with `stet add PATH/TO/skymask observatory/skymask`, and then:

```stet
import observatory/skymask { Interval, Mask }

fn main() {
  year = 365 * 86_400
  dark = Mask.from_intervals(year, [Interval { start: 72_000, end: 104_400 }])
  moonlit = Mask.from_intervals(year, [Interval { start: 97_200, end: 130_000 }])
  high = Mask.from_intervals(year, [Interval { start: 80_000, end: 100_000 }])

  observable = dark.subtract(moonlit).intersect(high)
  Console.print("{observable.count()} seconds")  // 17200 seconds
  for window in observable.windows(min_length: 3600) {
    Console.print("from {window.start} to {window.end}")  // from 80000 to 97200
  }
}
```

Seconds are counted from 0, and an `Interval` includes its start but not its end. A mask's `size` can be up to 2^56 seconds.

| Call | What it gives |
|-|-|
| `Mask.from_intervals(size, intervals)` | The seconds in any of the intervals, which may be in any order, overlap, touch or be empty. It fails with `BadInterval` if one ends before it starts, or reaches outside `0..size`. |
| `Mask.empty(size)`, `Mask.full(size)` | No seconds, or all of them. |
| `a.intersect(b)`, `a.merge(b)`, `a.subtract(b)` | The seconds in both, in either, or in `a` alone. They fail with `SizeMismatch` if the sizes differ. `merge` takes `a`. If you use `a` again, it's copied for you, and `stet check` points that out in a loop. |
| `a.complement()` | The seconds that aren't set. |
| `a.count()` | How many seconds are set. |
| `a.windows(min_length)` | Each unbroken stretch of set seconds that's at least that long, in order. Leave out `min_length` to get them all. |
| `a.first_fit(length, period, step)` | The earliest interval of exactly that length that lies within the period, starts on a multiple of the step and has every second set, or none. Leave out `step` to start on any second. It reads just the period's words, after a binary search. It fails with `BadFit` if the length or the step is below 1, or the period is backward or reaches outside `0..size`. |
| `free.book(requests)` | A schedule for one telescope, as below. |
| `a.has(second)` | Whether one second is set, by a binary search. |
| `a.word_count()` | The compressed size, in words of 8 bytes. Each mask also has about 400 bytes that this leaves out. |
| `a == b` | Whether they have the same size and the same seconds. |

`all = all.merge(b)` writes the whole of `all` again whenever `b` adds a second. So to gather many intervals, give them to one `from_intervals`, since merging them one by one takes quadratic time. If `b` adds nothing and has fewer words, a large `all` keeps its words.

A program that says `must not panic` can be released with any of `Mask`'s methods. It's refused if it calls `Interval.length`, which does panic if the length doesn't fit in an Int. Write `window.end - window.start` instead, which the release proves safe for a window.

## Booking
A telescope points at one target at a time. Give `book` the time when it's free, and the requests, most important first:

```stet
import observatory/skymask { Interval, Mask, Request }

fn main() {
  high = Mask.from_intervals(1000, [Interval { start: 100, end: 400 }])
  schedule = Mask.full(1000).book([
    Request { mask: high, length: 50, setup: 10, visits: 2, gap: 100 },
    Request { mask: high, length: 80, visits: 3 },
  ])

  for outcome in schedule.outcomes {
    match outcome {
      :placed(visits) => for visit in visits {
        Console.print("slew at {visit.setup.start}, expose at {visit.exposure.start}")
      }
      :unplaced(fitted) => Console.print("unplaced, since only {fitted} visits fit")
    }
  }

  Console.print("{schedule.free.count()} seconds are still free")
}
```

    slew at 90, expose at 100
    slew at 240, expose at 250
    unplaced, since only 2 visits fit
    880 seconds are still free

| A request's field | What it is | Unless given |
|-|-|-|
| `mask` | When the target can be observed. It has the size of the telescope's mask. | |
| `length` | How long each exposure is, from 1 second. | |
| `setup` | The time to slew before each exposure, from 0. | 0 |
| `visits` | How many exposures it needs, from 1 to 100,000. | 1 |
| `gap` | The least time from the end of one exposure to the start of the next, from 0. | 0 |
| `period` | An interval of the mask that the exposures have to lie within. It may be empty. | The whole mask |
| `step` | Each exposure starts on a multiple of this many seconds, from 1. | 1 |

- A visit is a setup, followed at once by an unbroken exposure. The telescope has to be free for both, and both use it up. Visits may touch.
- Only the exposure has to lie within the request's mask and period. Setups, and other requests' visits, may fall in a gap.
- Requests are taken in order, and each visit goes as early as it can, even before those already booked. Nothing booked is moved.
- A request gets all its visits or none, and one that gets none uses no time.

`schedule.free` is an ordinary mask that you can book from again. If a request has a field outside those limits, nothing is booked, and `book` fails with `BadRequest`. That has the first bad request's `position`, counted from 0, and its `fault`. A step below 1 is `:fit(:step(step))`, and is only named if the request has no other fault.

### Round times
A step of 60 starts exposures and first fits on whole minutes, and 900 on quarter hours. Multiples are counted from second 0 of the mask, whatever the period, and a start between two of them waits for the next. With `high` as above:

```stet
fit = high.first_fit(30, Interval { start: 130, end: 1000 }, step: 60)  // 180..210
request = Request { mask: high, length: 50, setup: 15, step: 60 }  // slews at 105, exposes 120..170
```

Only the exposure's start is round. Its length stays as asked, and its setup still comes at once before it. The time spent waiting stays free for other requests.

## The demo
demo/main.stet plans a year for 3,000 made-up targets under a pretend sky, lists the first few, and draws the nights of one. Then it books an exposure of `--minutes` for each, on a whole minute and with two minutes to slew, says how many were placed, and prints the timetable of the first one's night.

    stet build demo/main.stet -o tmp/demo
    tmp/demo
    tmp/demo --targets 10000 --minutes 120 --seed 7

## Size and speed
Seconds are taken in groups of 32, and each 32-bit word holds either one group's literal seconds, or a run of groups that are all set or all clear (word.stet). Runs and literals take turns, and there's a literal for just those groups that have an edge. So a mask takes at most 16 bytes for each window, or 24 if its size is 2^34 seconds (544 years) or more. Masks are combined 16 literals at a time, with vector instructions, and all that lies under a run is copied or skipped as a whole (rows.stet). Tiny masks are walked one literal at a time. From 2^34 seconds on, each literal also has the number of its *era* of 544 years, so the same windows take about twice as long to combine and count, wherever they lie, and up to five times in masks of a dozen windows. Building them, and reading out long windows, take up to nine times as long. A mask of over 2^29 literals (6 GB) is walked one at a time.

bench/plan.stet is a scheduler that plans a year for 5,000 targets, with bad weather and bookings. A plan takes 65 ms, or 13 µs for each target, and the program peaks at 90 MB, of which 30 MB is its own intervals. That's on one core with AVX-512, and with only AVX2 a plan takes 150 ms.

These times are for year-long masks, from bench/main.stet. Intersecting two plain bitmaps took 500 µs there. The benchmarks are built like the demo.

| Masks | Size | Build | Intersect | Count | All windows of 15 s or more |
|-|-:|-:|-:|-:|-:|
| The sky | 4 KB | 0.5 µs | 1.4 µs | 0.1 µs | 1.5 µs |
| An edge every 150 seconds, at random | 1.6 MB | 1.5 ms | 1.2 ms | 0.07 ms | 0.8 ms |
| An edge every 10 seconds, at random | 7.9 MB | 24 ms | 6 ms | 0.4 ms | 14 ms |

So a mask that changes every few minutes, all year, is faster as a plain bitmap, and one that doesn't compress at all is twice as large as that bitmap. Masks of two intervals intersect in 80 ns (bench/tiny.stet). The demo plans and books 3,000 targets in 0.08 s and 14 MB, and 100,000 in 3 s and 450 MB.

bench/book.stet books 5,000 targets for four visits each, of 1 to 30 minutes. That takes up to 0.3 s in a year with 20,000 or 200,000 passing clouds, with no step or with one of 7 seconds to a day (`--step`). Each request searches the free time around its own windows, and passes over the scraps that are too short for it or miss its step. One call of `book` is faster than many, since each call writes the whole free mask and starts its searches afresh.

It takes about twice as long if the targets' masks have the clouds too. The ratio is larger where the telescope's mask alone rules out nearly everything in a few milliseconds, since each request still reads its own mask. That takes up to 0.4 s for these targets.

Requests of one *shape*, meaning the same length, setup and step, skip the free time that earlier ones searched in vain. So on a free year, 100,000 requests on whole minutes take 0.1 s, and 5,000 series of 50 visits 0.25 s. At worst, each shape reads the whole free mask: under 200,000 clouds, 5,000 targets that each have their own take 0.6 s, or 2 s if they can be observed all night. **Two mixes still take time that grows with the square of the requests:**
- **Nearly every request has its own shape,** and the earlier ones leave scraps, as they do on round times. Each new shape passes over those scraps once. 30,000 requests of 30,000 shapes take 6.5 s on whole minutes, where 50,000 of 100 shapes take 0.1 s.
- **The requests fill their masks' windows one after another.** Each takes a step for each of its own windows that's full, so the growth ends once they all are. 50,000 requests that can be observed all night take 1 s on whole minutes, and 0.25 s with no step.

## What's proved, and what's tested
These are proved for masks of every size. None of them says how long a call takes. The claims are in skymask.stet and booking.stet, apart from two on which code is used, in combine.stet and read.stet.
- **Building.** A mask has exactly the seconds of its intervals. `from_intervals` refuses exactly the lists that have a backward or outside interval, and names the first such interval and its fault.
- **Combining.** `intersect`, `merge`, `subtract` and `complement` give the second-by-second answer, in a mask of the same size. The first three refuse exactly the masks of different sizes, and name both sizes in order.
- **Reading.** `has` says whether a second is set, and `count` gives the number that are. No second outside a mask is ever set.
- **Windows.** `windows` gives each whole stretch of set seconds that's long enough, once and in order, and nothing else. So no window has a second that isn't set, and with no minimum, every set second is in one.
- **First fits.** `first_fit` gives an interval of exactly that length, within the period, starting on a multiple of the step and with every second set. It's the earliest such interval, and there's none only if nothing fits. It refuses exactly the bad lengths, periods and steps, and names the first of those three that's bad.
- **Booking.** No second is booked twice, or when the telescope isn't free, and what's left is exactly the free time less the visits. A request gets none of its visits, or all of them: in order, each with its whole setup and exposure, within its mask and period, and at least its gap apart. Each exposure starts on a multiple of its request's step. Each visit is the earliest that these rules allow in the time that earlier requests have left. A request is only unplaced if too few visits fit in that time, and it says how many did.
- **Bad requests.** `book` refuses exactly the lists that have a bad request, and names the first one and a fault that it has. It only names the step if that request has no other fault.
- **Equality.** Two masks are `==` exactly when they have the same size and seconds.
- **Size.** A mask's words take at most 16 bytes for each window, or 24 from 2^34 seconds on, and at most 324 more for padding. `word_count` leaves out only that padding.
- **Which code is used.** Three jobs have both vector code and slower, plain code, and the rules above hold for both. The plain walk never combines masks of 150 words or more in all, unless one has over 2^29. In masks of under 2^34 seconds (544 years), that holds from 100 words, and the plain code is never used to find windows with a minimum from a minute to 544 years, or to build from sorted intervals whose starts and ends each fall in a later group of 32 seconds than the last.
- **Panics and ending.** Each of `Mask`'s methods ends, and none panics, unless memory runs out. But a size below 0 or above 2^56 panics in your own code, as you pass it, so check one that comes from input with `Size.of`. `Interval.length` panics if the length doesn't fit in an Int, and no window of a mask is that long.

They rest on a claim of `Mask` itself, that its words are valid: the groups are in order, each run carries on from the literal before it, each literal has an edge, and the padding is in place. model.stet says what those words mean, and the lemmas are in proofs/. About 70 indexes and sums that can't fail are still checked at run time. A program that adds the package proves some of these claims again, so `stet add` takes about 45 seconds, and the first proof 10 to 20.

These are only tested:
- **That time follows the compressed size.** test/growth.stet times building, combining, reading and one night's first fit on 64 times the windows and on up to 8,192 times the seconds, in masks that take the same ways as a year's. It fails if a window takes over 10 times as long, so it wouldn't notice a smaller slowdown, or one that's the same at every size, as when a loop is no longer vectorized. test/scale.stet allows 20 s each to plan 5,000 targets and to book them, with and without a step, and, in masks of 2^56 seconds, for a million windows, searches past a million that miss the step, 100,000 visits and 100,000 requests. test/clouds_in_both.stet fails if booking takes over three times as long when the targets' masks have the telescope's clouds too. test/round_times.stet fails if whole minutes make 100,000 requests or 5,000 series over 40 times as slow, or 50,000 at night over 5 times, or if a request in a mix of a few shapes takes over 5 times as long among 16 times as many. test/large_sizes.stet fails if the same windows take over five times as long to combine or count in a mask of 2^34 seconds or more. The times above were measured by hand.
- **The memory that a call works in.** On masks of 1,000 windows, from two days to 2^56 seconds long, no call that builds, combines or reads them allocates over 100 KB in all, apart from the copy of a mask that's used again after `merge`. `first_fit` allocates nothing, and booking a series of 1,000 visits on a free telescope at most 400 KB. While it runs, `book` also keeps 16 bytes for each long stretch that a shape searched in vain, and no test limits that. `from_intervals` copies a list that isn't sorted, so its memory then follows the intervals, however few windows they make. The peaks above were measured by hand.
- **That a program which forbids panics can be released.** test/no_panics.sh releases one that counts a full mask. slow/no_panics.sh, which is run by hand, releases one that calls every method of `Mask`.
- **The wording of a refusal's message,** and which fault is named if a request has several besides its step.
- **The compiled code,** since the proofs are about the source. Masks are compared with plain arrays (tests/plain.stet): generated ones of up to hundreds of words, chains of operations on those, the same seconds moved far into a long mask, masks with edges all through 2^56 seconds, and a whole year. So are first fits and schedules, on generated masks and steps. test/optimized.sh runs those tests again with the processor's vector instructions, and those on 2^56 seconds and the whole year also without AVX-512.
- **The demo** and its pretend sky.
