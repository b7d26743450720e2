# skymask
skymask helps an observatory's scheduler find the times at which several conditions all hold, such as darkness, no moon and a target that's high in the sky, and then book a telescope for them.

Each condition is a *mask*, which says for every second whether it holds. An unbroken stretch of seconds in which it does is a *window*. Masks are stored compressed, and stay that way while you combine them, so the cost follows the number of windows and not the number of seconds. A year of darkness takes 6 KB, where a bit for each second would take 3.9 MB.

To use it, run this in your program's folder. It takes up to a minute, since it proves some of the package's claims again.

    stet add PATH/TO/skymask observatory/skymask

## Combining masks
This program finds the windows of an hour or more in which it's dark, the moon is down and a target is high:

```stet
import observatory/skymask { Interval, Mask }

fn main() {
  year = 365 * 86_400
  dark = Mask.from_intervals(year, [Interval { start: 72_000, end: 104_400 }])
  moonlit = Mask.from_intervals(year, [Interval { start: 97_200, end: 130_000 }])
  high = Mask.from_intervals(year, [Interval { start: 80_000, end: 100_000 }])

  observable = dark.subtract(moonlit).intersect(high)
  Console.print("{observable.count()} seconds")
  for window in observable.windows(min_length: 3600) {
    Console.print("from {window.start} to {window.end}")
  }
}
```

```text
17200 seconds
from 80000 to 97200
```

Seconds are counted from 0, and an `Interval` includes its start but not its end. A mask's `size` is the number of seconds that it covers, which can be up to 2^56.

| Call | What it gives |
|-|-|
| `Mask.from_intervals(size, intervals)` | It sets the seconds in any of the intervals, which may be in any order, overlap, touch or be empty. It fails with `BadInterval` if one ends before it starts, or reaches outside `0..size`. |
| `Mask.empty(size)`, `Mask.full(size)` | These set no seconds, or all of them. |
| `a.intersect(b)`, `a.merge(b)`, `a.subtract(b)` | These give the seconds in both masks, in either, or in `a` alone. They fail with `SizeMismatch` if the sizes differ. |
| `a.complement()` | It gives the seconds that aren't set. |
| `a.count()` | It says how many seconds are set. |
| `a.has(second)` | It says whether one second is set. A second outside the mask never is. |
| `a.windows(min_length)` | It lists each window that's at least that long, in order. Leave out `min_length` to get them all. |
| `a.first_fit(length, period, step)` | It finds the earliest interval of exactly that length that lies within the period, starts on a multiple of the step and has every second set, or else none. Leave out `step` to start on any second. It fails with `BadFit` if the length or the step is below 1, or the period is backward or reaches outside `0..size`. |
| `a.word_count()` | It gives the compressed size, in units of 8 bytes. Each mask also has about 400 bytes that this leaves out. |
| `a == b` | It says whether the masks have the same size and the same seconds. |

## Booking a telescope
A telescope points at one target at a time. Call `book` on a mask of the time when it's free, and give it the requests, most important first:

```stet
import observatory/skymask { Interval, Mask, Request }

fn main() {
  high = Mask.from_intervals(1000, [Interval { start: 100, end: 400 }])
  schedule = Mask.full(1000).book([
    Request { mask: high, length: 50, setup: 10, visits: 2, gap: 100 },
    Request { mask: high, length: 80, visits: 3 },
  ])

  for outcome in schedule.outcomes {
    match outcome {
      :placed(visits) => for visit in visits {
        Console.print("slew at {visit.setup.start}, expose at {visit.exposure.start}")
      }
      :unplaced(fitted) => Console.print("unplaced, since only {fitted} visits fit")
    }
  }

  Console.print("{schedule.free.count()} seconds are still free")
}
```

```text
slew at 90, expose at 100
slew at 240, expose at 250
unplaced, since only 2 visits fit
880 seconds are still free
```

| A request's field | What it is | Unless given |
|-|-|-|
| `mask` | When the target can be observed. It has the size of the telescope's mask. | |
| `length` | How long each exposure is, from 1 second. | |
| `setup` | The time to slew before each exposure, from 0. | 0 |
| `visits` | How many exposures it needs, from 1 to 100,000. | 1 |
| `gap` | The least time from the end of one exposure to the start of the next, from 0. | 0 |
| `period` | An interval of the mask that the exposures have to lie within. It may be empty. | The whole mask |
| `step` | Each exposure starts on a multiple of this many seconds, from 1. | 1 |

- A visit is a setup, followed at once by an unbroken exposure. The telescope has to be free for both, and both use it up. Visits may touch.
- Only the exposure has to lie within the request's mask and period. Setups, and other requests' visits, may fall in a gap.
- Requests are taken in order, and each visit goes as early as it can, even before those already booked. Nothing booked is moved.
- A request gets all its visits or none, and one that gets none uses no time.

`schedule.free` is an ordinary mask that you can book from again.

If a request has a field outside its limits, nothing is booked, and `book` fails with `BadRequest`. That has the first bad request's `position`, counted from 0, and its `fault`. A step below 1 is `:fit(:step(step))`, and is only named if the request has no other fault.

### Starting on round times
A step of 60 starts exposures and first fits on whole minutes, and a step of 900 on quarter hours. Multiples are counted from second 0 of the mask, whatever the period.

```stet
import observatory/skymask { Interval, Mask, Request }

fn main() {
  high = Mask.from_intervals(1000, [Interval { start: 100, end: 400 }])
  if high.first_fit(30, Interval { start: 130, end: 1000 }, step: 60) is some(fit) {
    Console.print("the first fit is from {fit.start} to {fit.end}")
  }

  schedule = Mask.full(1000).book([Request { mask: high, length: 50, setup: 15, step: 60 }])
  if schedule.outcomes[0] is :placed([visit]) {
    Console.print("slew at {visit.setup.start}")
    Console.print("expose from {visit.exposure.start} to {visit.exposure.end}")
  }
}
```

```text
the first fit is from 180 to 210
slew at 105
expose from 120 to 170
```

Only the exposure's start is round. Its length stays as asked, and its setup still comes at once before it. The time spent waiting stays free for other requests.

## What can panic
- A size below 0 or above 2^56 panics in your own code, as you pass it. Check one that comes from input with `Size.of`.
- `Interval.length` panics if the length doesn't fit in an Int, though no window of a mask is that long.

A program that says `must not panic` can be released with any of `Mask`'s methods, but not with `Interval.length`. Write `window.end - window.start` in its place, which the release proves safe for a window.

## What can be slow
Planning or booking a year for a few thousand targets usually takes under a second, and [bench/README.md](bench/README.md) has the measurements. These things take longer:

- **Merging intervals one by one.** `all = all.merge(one)` writes the whole of `all` again whenever `one` adds a second, so give the intervals to one `from_intervals`. `merge` also takes its first mask, which is copied for you if you use it again.
- **Booking in many calls.** Each call of `book` writes the whole free mask and starts its searches afresh, so give it all of the requests at once.
- **Long series of visits.** Booking takes time for each visit that it tries, even if the request ends up unplaced. On a free year, 5,000 targets that each ask for 100,000 visits of length 10, setup 2 and gap 60 take 20 seconds, and none is placed.
- **Many kinds of request in bad weather.** At worst, booking reads the whole free mask once for each different combination of length, setup and step, on top of the visits that it tries and each request's own mask.

For two mixes of requests, the time grows with the square of their number:

- **Nearly every request has its own length, setup or step,** and the earlier ones leave scraps of free time, as they do on round times. Each request then has to pass over all of those scraps.
- **The requests fill their masks' windows one after another.** Each request has to pass every window of its own that's already full, so the growth ends once they all are.

## What's proved
The compiler proves these for masks of every size. None of them says how long a call takes.

- **Building.** A mask has exactly the seconds of its intervals. `from_intervals` refuses exactly the lists that have a backward or outside interval, and names the first such interval and its fault.
- **Combining.** `intersect`, `merge`, `subtract` and `complement` give the second-by-second answer, in a mask of the same size. The first three refuse exactly the masks of different sizes, and name both sizes in order.
- **Reading.** `has` says whether a second is set, and `count` gives the number that are. No second outside a mask is ever set. Two masks are `==` exactly when they have the same size and seconds.
- **Windows.** `windows` gives each whole window that's long enough, once and in order, and nothing else. So no window has a second that isn't set, and with no minimum, every set second is in one.
- **First fits.** `first_fit` gives the earliest interval that its row in the table describes, and none only if nothing fits. It refuses exactly the bad lengths, periods and steps, and names the first of those three that's bad.
- **Booking.** No second is booked twice, or when the telescope isn't free, and what's left is exactly the free time less the visits. A request gets none of its visits, or all of them: in order, each with its whole setup and exposure, within its mask and period, on a multiple of its step, and at least its gap apart. Each visit is the earliest that these rules allow in the time that earlier requests have left. A request is only unplaced if too few visits fit in that time, and it says how many did.
- **Bad requests.** `book` refuses exactly the lists that have a bad request, and names the first one and a fault that it has. It only names the step if that request has no other fault.
- **Size.** A mask's seconds are stored in at most 16 bytes for each window, or 24 if its size is 2^34 seconds (544 years) or more, and at most 324 bytes of padding. `word_count` leaves out only that padding.
- **Panics and ending.** Each of `Mask`'s methods ends, and none panics, unless memory runs out.

The claims are in skymask.stet and booking.stet. Building, combining and finding windows each have fast code and slower, plainer code, and the claims hold for both. Three more, in skymask.stet, combine.stet and read.stet, say which inputs never go the slow way.

## What's only tested
- **Time.** Tests check that it follows the number of windows and not of seconds. They also check that it stays within a limit for thousands of targets, on round times, with clouds in the targets' masks as well as the telescope's, and in the largest masks. Others check that cutting a few windows, such as one day, out of a large mask doesn't read through the rest of it. The limits are loose, so they wouldn't notice a small slowdown.
- **The memory that a call works in.** Tests check that it follows the windows and the visits, and that `first_fit` needs none. No test limits what `book` remembers of its searches. `from_intervals` copies a list that isn't sorted, so its memory then follows the intervals, however few windows they make.
- **The compiled code,** since the proofs are about the source. Generated masks, first fits and schedules, and the masks of a whole year, are compared with plain arrays. That's also done with the processor's vector instructions.
- **Releasing a program that says `must not panic`.** The usual tests release one that counts a mask, and slow/no_panics.sh releases one that calls every method.
- **Refusals.** Their wording is only tested, and so is which fault is named if a request has several besides its step.
- **The demo,** its pretend sky, and the examples on this page.

## The demo
The demo plans a year for 3,000 made-up targets under a pretend sky, lists the first few, and draws the nights of one. Then it books an exposure of `--minutes` for each, on a whole minute and with two minutes to slew. It says how many were placed, and prints the timetable of the first one's night.

    stet build demo/main.stet -o tmp/demo
    tmp/demo
    tmp/demo --targets 10000 --minutes 120 --seed 7

## Working on the package
Start with word.stet, which explains how a mask is stored, and NOTES.md, which has the rules that a change has to keep. To check a change, run `stet prove --thorough` and then `stet test --thorough --scripts`.

| Where | What's there |
|-|-|
| skymask.stet, booking.stet | These have the calls above and their claims. |
| model.stet, rules.stet, proofs/ | These have the definitions that the claims use, and the lemmas. They're kept apart from the code that they check. |
| skymask.tests, tests/ | `stet test` runs the .tests files. The other files in tests/ are helpers, which the scripts and benchmarks use too. |
| test/ | Each file is a script that only runs with `--scripts`. It's a program of its own, so it can work at full size, measure time or make a release. Its limits are in its file. |
| slow/ | These scripts take too long for every change, so they're run by hand. |
| bench/ | These programs measure speed, and are run by hand. |
