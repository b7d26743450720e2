# Notes

## Open questions
- Is the limit of three times, for clouds in both masks, meant for bookings that otherwise take
  only milliseconds? If hardly any visit fits, requests of one shape now find that out at once, while
  5,000 masks with clouds still take up to 0.4 s to read. I take that to be fine.

## Rules that must always hold
1. A mask has exactly the seconds of the intervals that I built it from.
2. Intersecting, merging, subtracting and counting give the answer that I'd get bit by bit on plain
   arrays, right up to the last second, and no second past the end is ever set.
3. The windows that I read back cover exactly the seconds that are set. I'm never sent to observe
   in a second that isn't.
4. A window comes back whole, wherever the words divide it. So I lose none that's long enough, and
   get none that's too short.
5. Time and memory follow the compressed sizes and the visits, and never the number of seconds.
   Asking for a first fit in one night doesn't read through the whole year.
6. No second is booked twice, or when the telescope isn't free. What's left is exactly the free time
   less the visits, with their setups.
7. A request gets none of its visits, or all of them: at full length, within its mask and period,
   and at least its gap apart.
8. A first fit or visit is the earliest allowed, and none is missed.
9. Every exposure and first fit starts on a multiple of its step, counted from second 0 of the mask.
   The time spent waiting for one stays free.
10. A step of 1, or none, rules out no start, and a caller needn't give one.
11. A program that says `must not panic` can be released, whichever of `Mask`'s methods it calls. So
    no `proved require` may call the package's ordinary functions, even through a spec function. That
    program's proof would have to assume that they return, and couldn't then show that they do.
    After changing one, run slow/no_panics.sh.

## Other rules
- An interval that reaches outside the mask is refused and not trimmed, and masks of different sizes
  are refused and not padded. A small change may rewrite a whole mask, and the demo need only plan a
  few thousand targets. The owner has settled all four.
- Booking 5,000 targets for four short visits each, in a year with bad weather, takes about a second
  at most. The owner accepts some seconds, up to 12 on quarter hours, if they're observable day and
  night under 200,000 clouds.
- Booking takes at most three times as long if the targets' masks have the telescope's clouds too.
- On whole minutes, 100,000 requests, 50,000 that are observable all night, or 5,000 series of 50
  visits take about two seconds at most, also with a few shorter requests among them. README.md has
  to name each mix whose time grows with the square of the requests.
- Combining and counting the same windows takes at most about five times as long at any size,
  wherever in the mask they lie.
- A long series takes time for each visit that's tried, even if it ends up unplaced. The owner
  accepts that, and that a caller who lists every fault or field of a request changed for the step.
- Of several faults, the first in this order is named: length, period, setup, gap, visits, size,
  step. So a period is judged by the request's own mask.
- A size below 0 or above 2^56 isn't a `Size`, so it panics in the caller. Check one that comes from
  input with `Size.of`.
- A second outside a mask is never set, so `has` returns false for it.
- A window is never empty, so a minimum length below 1 is the same as 1.
- `Interval.length` is negative for a backward interval, and panics if it doesn't fit in an Int.
- An empty interval sets nothing, and nothing fits in an empty period. Either is still refused if it
  lies outside the mask.
- A period that's both backward and outside the mask is called backward, as an interval is.
- The demo's night runs from noon to noon, and has the date of its evening. The hours before noon on
  January 1 are headed "The morning of Jan 1:".
