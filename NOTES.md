# Notes

## Open questions
None.

## Rules that must always hold
1. A mask has exactly the seconds of the intervals that I built it from.
2. Intersecting, merging, subtracting and counting give the answer that I'd get bit by bit on plain
   arrays, right up to the last second, and no second past the end is ever set.
3. I read back each stretch of set seconds that's long enough, whole, wherever the words divide it,
   and nothing else. So I'm never sent to observe in a second that isn't set.
4. Time and memory follow the compressed sizes and the visits that are tried, and never the number
   of seconds. Asking for a first fit in one night doesn't read through the whole year.
5. No second is booked twice, or when the telescope isn't free. What's left is exactly the free time
   less the visits with their setups, so any time spent waiting for a round start stays free.
6. A request gets none of its visits, or all of them: at full length, within its mask and period,
   and at least its gap apart.
7. A first fit or an exposure starts on a multiple of its step, counted from second 0 of the mask.
   It's the earliest that's allowed, and none is missed.
8. A program that says `must not panic` can be released, whichever of `Mask`'s methods it calls. So
   no `proved require` may call the package's ordinary functions, even through a spec function. That
   program's proof would have to assume that they return, and couldn't then show that they do.
   After changing one, run slow/no_panics.sh.

## Other rules
- Booking 5,000 targets for four short visits each, in a year with bad weather, takes about a second
  at most. It may take some seconds, up to 12 on quarter hours, if they're observable day and night
  under 200,000 clouds.
- Booking takes at most three times as long if the targets' masks have the telescope's clouds too.
  That limit isn't meant for bookings that otherwise take milliseconds.
- On whole minutes, 100,000 requests, 50,000 that are observable all night, or 5,000 series of 50
  visits take about two seconds at most, also with a few shorter requests among them.
- README.md has to name each mix of requests whose time grows with the square of their number.
- Combining and counting the same windows takes at most about five times as long at any size,
  wherever in the mask they lie and however the mask was made.
- Combining a few windows with a large mask doesn't read through the rest of it, unless the result
  is large too. So the time to cut out a day hardly grows with the mask's other days.
- Of a request's several faults, the first in this order is named: length, period, setup, gap,
  visits, size, step. So a period is judged by the request's own mask.
- An interval or a period that's both backward and outside the mask is called backward.
- An empty interval or period is still refused if it lies outside the mask.
- A window is never empty, so a minimum length below 1 is the same as 1.
- `Interval.length` is negative for a backward interval.
- The demo's night runs from noon to noon, and has the date of its evening. The hours before noon on
  January 1 are headed "The morning of Jan 1:".
