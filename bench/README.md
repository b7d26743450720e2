# Measurements
These were taken by hand, on one core with AVX-512. To build and run a benchmark:

    stet build bench/plan.stet -o tmp/plan
    tmp/plan

## Planning
plan.stet is a scheduler that plans a year for 5,000 targets, with bad weather and bookings. A plan takes 65 ms, or 150 ms with only AVX2. The program peaks at 90 MB, of which 30 MB is its own intervals.

The demo plans and books 3,000 targets in 0.08 s and 14 MB, and 100,000 in 3 s and 450 MB.

## Single calls
These times are for year-long masks, from main.stet. Intersecting two plain bitmaps took 500 µs there.

| Masks | Size | Build | Intersect | Count | All windows of 15 s or more |
|-|-:|-:|-:|-:|-:|
| The sky | 4 KB | 0.5 µs | 1.4 µs | 0.1 µs | 1.5 µs |
| An edge every 150 seconds, at random | 1.6 MB | 1.5 ms | 1.2 ms | 0.07 ms | 0.8 ms |
| An edge every 10 seconds, at random | 7.9 MB | 24 ms | 6 ms | 0.4 ms | 14 ms |

So a mask that changes every few minutes, all year, is faster as a plain bitmap, and one that doesn't compress at all is twice as large as that bitmap. Masks of two intervals intersect in 80 ns (tiny.stet).

Cutting one day out of a year with 200,000 clouds, and counting it, takes 1 to 2 µs at any size. test/days.stet does that job.

In a mask of 2^34 seconds (544 years) or more, the same windows take about twice as long to combine and count, wherever they lie, and up to five times if there are only a dozen. Building them, and reading out long windows, take up to nine times as long. A mask of over 6 GB is combined without vector instructions.

## Booking
book.stet books 5,000 targets for four visits each, in a year with passing clouds. With exposures of 1 to 30 minutes, 20,000 or 200,000 clouds, and no step or one of 7 seconds to a day, that takes up to 0.3 s.

It takes about twice as long if the targets' masks have the clouds too. The ratio is larger where the telescope's mask alone rules out nearly everything in a few milliseconds, since each request still reads its own mask. That takes up to 0.4 s for these targets.

Requests of one *kind*, meaning the same length, setup and step, skip the free time that earlier ones searched in vain. That's why the number of kinds matters here.

| Requests | Telescope | Time |
|-|-|-:|
| 100,000 of one kind, on whole minutes | Free all year | 0.1 s |
| 50,000 of 100 kinds, on whole minutes | Free all year | 0.1 s |
| 30,000 of 30,000 kinds, on whole minutes | Free all year | 6.5 s |
| 50,000 that can be observed all night, with no step | Free all year | 0.25 s |
| 50,000 that can be observed all night, on whole minutes | Free all year | 1 s |
| 5,000 series of 50 visits, on whole minutes | Free all year | 0.25 s |
| 5,000 targets that each ask for 100,000 visits, and get none | Free all year | 20 s |
| 5,000 targets of 5,000 kinds | 200,000 clouds | 0.6 s |
| 5,000 of 5,000 kinds that can be observed all night | 200,000 clouds | 2 s |
