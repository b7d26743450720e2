// Checks that booking stays quick as visits on round times cut the free time into scraps.

import random
import skymask { Interval, Mask, Request, Visit }

import ../demo/sky { day, year }
import ../tests/stopwatch

const full = Mask.full(year)

// How many times as long a job may take on whole minutes as with no step. The one at night is
// slower to begin with, so it has less room within the two seconds that NOTES.md allows.
const most_slowdown = 40
const most_slowdown_at_night = 5

fn main() {
  round = Request { mask: full, length: 50, setup: 15, step: 60 }
  many = List.filled(100_000, round) + [Request { mask: full, length: 55 }]
  series = List.filled(5000, Request { ..round, visits: 50, gap: day })
  check_many(many)
  check_series(series)

  nightly = List.filled(50_000, Request { ..round, mask: sky.darkness() })
  compare("100,000 requests", many, most_slowdown)
  compare("5,000 series", series, most_slowdown)
  compare("50,000 requests at night", nightly, most_slowdown_at_night)
  for seed in 0..12 { check_growth(seed) }
}

fn check_many(requests: [Request]) {
  schedule = full.book(requests)
  for (position, start, setup, length) in [
    (0, 60, 15, 50),
    (1, 180, 15, 50),
    (99_999, 11_999_940, 15, 50),
    (100_000, 110, 0, 55),
  ] {
    if schedule.outcomes[position] != :placed([visit_at(start, setup, length)]) {
      panic("a request has the wrong visit")
    }
  }

  if schedule.free.count() != 25_035_945 { panic("the requests leave the wrong time") }
}

fn check_series(requests: [Request]) {
  schedule = full.book(requests)
  for (position, first, last) in [(0, 60, 4_236_600), (4999, 26_019_180, 30_255_720)] {
    expected = List.filled_by(50, i => visit_at(first + i * (last - first) / 49, 15, 50))
    if schedule.outcomes[position] != :placed(expected) { panic("a series has the wrong visits") }
  }

  if schedule.free.count() != 15_286_000 { panic("the series leave the wrong time") }
}

fn visit_at(start: Int, setup: Int, length: Int) -> Visit {
  Visit {
    setup: Interval { start: start - setup, end: start },
    exposure: Interval { start, end: start + length },
  }
}

// The requests are timed as they are, and with every 2,000th one short enough for the scraps.
fn compare(name: Str, requests: [Request], factor: Int) {
  var mixed = copy requests
  for at in 1000..mixed.size by 2000 { mixed[at].length = 1 + at / 2000 % 30 }
  unstepped = requests.map(request => Request { ..request, step: 1 })
  stopwatch.expect_within(name, factor, () => book(unstepped), () => book(requests))
  stopwatch.expect_within("{name}, some shorter", factor, () => book(unstepped), () => book(mixed))
}

fn book(requests: [Request]) {
  if full.book(requests).free == full { panic("nothing was booked") }
}

// If time grew with the square of the requests, each would take 16 times as long in the long list.
fn check_growth(seed: Int) {
  few = draw_requests(seed, 3000)
  many = draw_requests(seed, 16 * 3000)
  stopwatch.expect_within(
    "seed {seed}, each of 16 times the requests",
    5,
    () => {
      for _ in 0..16 { book(few) }
    },
    () => book(many),
  )
}

// A mix of a few kinds of request. The scraps that they leave may be too short for a kind, or miss
// its step. Their periods may begin together, ever earlier or anywhere.
fn draw_requests(seed: Int, count: Size) -> List<Request> {
  var rng = random.new(seed)
  kinds = List.filled_by(1 + rng.below(6), kind => Request {
    mask: full,
    length: 1 + rng.below(100),
    setup: rng.below(30),
    visits: 1 + rng.below(3),
    gap: rng.below(day),
    step: [60, 100, 37, 1][rng.below(if kind == 0 { 3 } else { 4 })],
  })

  List.filled_by(count, i => {
    start = [0, 10 * (count - i), rng.below(10 * count)][seed % 3]
    Request { ..kinds[rng.below(kinds.size)], period: Interval { start, end: year } }
  })
}
