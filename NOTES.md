# Notes

## Open questions
- The spec doesn't say what an interval that reaches outside the mask means. It's refused and not
  trimmed, since it may have been counted from the wrong date. A caller who wants it trimmed, as for
  the night that spans New Year, does that first.
- Nor does it say how masks of different sizes combine. That's refused too, since padding would
  guess at seconds that one of the masks knows nothing about.
- Must a small change to a large mask be cheap? Today each result that differs is written whole, so
  adding bookings one at a time takes quadratic time. An edit in place would need another layout.
- Must the demo plan far more than a few thousand targets? It keeps every plan, at about 4.5 KB
  each, as a scheduler would, so a huge `--targets` runs out of memory. It could keep just totals.

## Rules that must always hold
1. A mask has exactly the seconds of the intervals that I built it from.
2. Intersecting, merging, subtracting and counting give the answer that I'd get bit by bit on plain
   arrays, right up to the last second, and no second past the end is ever set.
3. The windows that I read back cover exactly the seconds that are set. I'm never sent to observe
   in a second that isn't.
4. A window comes back whole, wherever the words divide it. So I lose none that's long enough, and
   get none that's too short.
5. Time and memory follow the compressed size, and never the number of seconds.

## Other rules
- A size below 0 or above 2^56 isn't a `Size`, so it panics in the caller. Check one that comes from
  input with `Size.of`.
- A second outside a mask is never set, so `has` returns false for it.
- A window is never empty, so a minimum length below 1 is the same as 1.
- `Interval.length` is negative for a backward interval, and panics if it doesn't fit in an Int.
- An empty interval sets nothing, but is still refused if it lies outside the mask.
