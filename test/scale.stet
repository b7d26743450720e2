// Checks that time follows the compressed size. Each job takes a fraction of a second, and would
// take minutes or more if it worked through the seconds, or went back over the words.

import skymask { Interval, Mask, Request, Schedule }

import ../demo/sky
import ../tests/stopwatch { expect_under }
import ../tests/targets
import ../tests/weather

const time_limit = 20s

fn main() {
  expect_under("planning 5,000 targets", time_limit, plan_targets)
  expect_under("combining a million windows", time_limit, combine_many_windows)
  expect_under("booking 5,000 targets in bad weather", time_limit, () => book_targets(step: 1))
  expect_under("booking them on whole minutes", time_limit, () => book_targets(step: 60))
  expect_under("booking the longest series", time_limit, book_longest_series)
  expect_under("booking 100,000 requests", time_limit, book_many_requests)
  for step in [2, spacing, (window_count - 1) * spacing] {
    expect_under(
      "passing a million windows that miss step {step}",
      time_limit,
      () => miss_many_windows(step),
    )
  }
}

fn plan_targets() {
  usable = sky.darkness().subtract(sky.moonlight())
  masks = targets.masks(usable)
  if masks.sum(mask => mask.windows(sky.hour).size) < 400_000 { panic("windows are missing") }

  // Plain bitmaps would take 20 GB.
  if masks.sum(mask => 8 * mask.word_count()) > 25_000_000 { panic("the masks are too large") }
}

const window_count = 1 << 20
const spacing = 1 << 36

// These masks are of the largest size, and their intervals are given in reverse.
fn combine_many_windows() {
  size = window_count * spacing
  a = Mask.from_intervals(size, repeated(0, 2000).reversed())
  b = Mask.from_intervals(size, repeated(1000, spacing).reversed())
  if a.intersect(b).windows() != repeated(1000, 2000) { panic("the intersection is wrong") }
  if a.subtract(b).windows() != repeated(0, 1000) { panic("the difference is wrong") }
  if a.merge(b) != Mask.full(size) { panic("the union is wrong") }
}

fn repeated(start: Int, end: Int) -> List<Interval> {
  List.filled_by(window_count, i => Interval { start: i * spacing + start, end: i * spacing + end })
}

fn book_targets(step: Int) {
  free = Mask.from_intervals(sky.year, weather.clouds()).complement()
  requests = targets.masks(sky.darkness())
    .map(mask => Request { mask, length: 120, setup: 30, visits: 4, gap: sky.day, step })

  schedule = free.book(requests)
  placed = schedule.outcomes.count(outcome => outcome is :placed(_))
  booked = booked_time(schedule)
  if placed < 3500 { panic("too few targets were placed") }
  if booked.intersect(free).count() != placed * 4 * 150 { panic("some visits clash") }
  if schedule.free != free.subtract(booked) { panic("the wrong time is left") }
}

// The second series fills the gaps of the first.
fn book_longest_series() {
  full = Mask.full(window_count * spacing)
  series = Request { mask: full, length: spacing, visits: 100_000, gap: spacing }
  schedule = full.book([series, series])
  expected = Mask.from_intervals(full.size, [Interval { start: 0, end: 200_000 * spacing }])
  if booked_time(schedule) != expected { panic("the series are wrong") }
  if schedule.free != expected.complement() { panic("the wrong time is left") }
}

// Each request cuts the free time again, so it would take minutes to write all of that for each.
fn book_many_requests() {
  size = window_count * spacing
  windows = copy repeated(1000, 2000)[..100_000]
  requests =
    windows.map(window => Request { mask: Mask.from_intervals(size, [window]), length: 1000 })
  left = Mask.full(size).book(requests.reversed()).free
  if left.complement().windows() != windows { panic("the wrong time is left") }
}

// Each window is long enough, but only the last has an even second. There are up to 2^55 multiples
// of the step, so they can't be tried one by one.
fn miss_many_windows(step: Int) {
  size = window_count * spacing
  full = Mask.full(size)
  last = Interval { start: size - spacing, end: size - spacing + 1 }
  mask = Mask.from_intervals(size, repeated(1001, 1002) + [last])
  if mask.first_fit(1, Interval { start: 0, end: size }, step) != last { panic("the fit is wrong") }

  as_target = full.book([Request { mask, length: 1, step }])
  as_telescope = mask.book([Request { mask: full, length: 1, step }])
  for schedule in [as_target, as_telescope] {
    if booked_time(schedule).windows() != [last] { panic("the visit is wrong") }
  }
}

fn booked_time(schedule: Schedule) -> Mask {
  var booked = List<Interval>()
  for outcome in schedule.outcomes {
    :placed(visits) = outcome else continue
    for visit in visits { booked.extend([visit.setup, visit.exposure]) }
  }

  Mask.from_intervals(schedule.free.size, booked)
}
