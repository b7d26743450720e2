import random
import sim
import skymask { BadRequest, Fault, Mask, Outcome, Request, SizeMismatch, Visit }

import ./intervals { largest_size, span }
import ./plain
import ./samples { spells }

const always_free = Mask.full(1000)
const huge = Int.max_value()

fn mask_of(windows: [(Int, Int)]) -> Mask {
  Mask.from_intervals(1000, windows.map(((start, end)) => span(start, end)))
}

// Each visit is its setup's start, its exposure's start and its end.
fn placed(visits: [(Int, Int, Int)]) -> Outcome {
  :placed(visits.map(((a, b, c)) => Visit { setup: span(a, b), exposure: span(b, c) }))
}

test "requests are taken in order, and a later one may go before the others" {
  mask = mask_of([(100, 400)])
  schedule = always_free.book([
    Request { mask, length: 100, setup: 20 },
    Request { mask, length: 100, setup: 30 },
    Request { mask, length: 71 },
    Request { mask: mask_of([(0, 400)]), length: 50, setup: 30 },
  ])

  expect schedule.outcomes
    == [placed([(80, 100, 200)]), placed([(200, 230, 330)]), :unplaced(0), placed([(0, 30, 80)])]
  expect schedule.free == mask_of([(330, 1000)])
}

test "a setup needs the telescope, but not the target's mask or period" {
  schedule = mask_of([(0, 90), (95, 1000)]).book([
    Request { mask: mask_of([(100, 300)]), length: 40, setup: 20 },
    Request { mask: always_free, length: 40, setup: 20, period: span(500, 540) },
    Request { mask: always_free, length: 10, setup: 5 },
  ])

  expect schedule.outcomes
    == [placed([(95, 115, 155)]), placed([(480, 500, 540)]), placed([(0, 5, 15)])]
  expect schedule.free == mask_of([(15, 90), (155, 480), (540, 1000)])
}

test "a setup may lie outside the target's mask, where the telescope has nearly the same windows" {
  mask = mask_of([(100, 160), (300, 360), (500, 600)])
  schedule = mask_of([(0, 110), (280, 360), (440, 1000)])
    .book([Request { mask, length: 60, setup: 30 }, Request { mask, length: 60, setup: 20 }])

  expect schedule.outcomes == [placed([(470, 500, 560)]), placed([(280, 300, 360)])]
  expect schedule.free == mask_of([(0, 110), (440, 470), (560, 1000)])
}

test "a series keeps its gap, in which setups and other visits may fall" {
  schedule = always_free.book([
    Request {
      mask: mask_of([(100, 300), (600, 1000)]),
      length: 50,
      setup: 10,
      visits: 3,
      gap: 100,
    },
    Request { mask: mask_of([(100, 1000)]), length: 20, setup: 25, visits: 3, gap: 5 },
  ])

  expect schedule.outcomes == [
    placed([(90, 100, 150), (240, 250, 300), (590, 600, 650)]),
    placed([(150, 175, 195), (195, 220, 240), (300, 325, 345)]),
  ]

  expect schedule.free == mask_of([(0, 90), (345, 590), (650, 1000)])
}

test "a request that can't have all its visits uses no time" {
  schedule = always_free.book([
    Request { mask: mask_of([(0, 100), (500, 600)]), length: 60, visits: 3 },
    Request { mask: mask_of([(0, 100)]), length: 100 },
  ])

  expect schedule.outcomes == [:unplaced(2), placed([(0, 0, 100)])]
  expect schedule.free == mask_of([(100, 1000)])
}

test "the exposure starts on a multiple of the step, and its setup comes at once before" {
  schedule =
    always_free.book([Request { mask: mask_of([(100, 400)]), length: 50, setup: 15, step: 60 }])
  expect schedule.outcomes == [placed([(105, 120, 170)])]
  expect schedule.free == mask_of([(0, 105), (170, 1000)])
}

test "the wait for a multiple of the step stays free" {
  mask = mask_of([(100, 900)])
  round = Request { mask, length: 50, setup: 15, step: 60 }
  schedule = always_free.book([round, round, Request { mask, length: 40, setup: 10 }])
  expect schedule.outcomes
    == [placed([(105, 120, 170)]), placed([(225, 240, 290)]), placed([(170, 180, 220)])]
  expect schedule.free == mask_of([(0, 105), (220, 225), (290, 1000)])
}

test "the step holds for each visit of a series" {
  mask = mask_of([(100, 900)])
  schedule =
    always_free.book([Request { mask, length: 50, setup: 10, visits: 3, gap: 100, step: 60 }])
  expect schedule.outcomes == [placed([(110, 120, 170), (290, 300, 350), (470, 480, 530)])]
  expect schedule.free == mask_of([(0, 110), (170, 290), (350, 470), (530, 1000)])
}

test "second 0 is a multiple of the step, but leaves no time for a setup" {
  request = Request { mask: always_free, length: 20, step: 60 }
  schedule = always_free.book([Request { ..request, setup: 70 }, request])
  expect schedule.outcomes == [placed([(50, 120, 140)]), placed([(0, 0, 20)])]
  expect schedule.free == mask_of([(20, 50), (140, 1000)])
}

test "a request's step may be as large as an Int" {
  request = Request { mask: always_free, length: 10, step: huge }
  schedule = always_free.book([
    Request { ..request, setup: 1 },
    Request { ..request, visits: 2 },
    Request { ..request, length: huge, setup: huge, gap: huge },
    request,
    request,
  ])

  expect schedule.outcomes
    == [:unplaced(0), :unplaced(1), :unplaced(0), placed([(0, 0, 10)]), :unplaced(0)]
  expect schedule.free == mask_of([(10, 1000)])
}

test "a length, setup or gap may be as large as an Int" {
  mask = always_free
  schedule = always_free.book([
    Request { mask, length: huge },
    Request { mask, length: 1, setup: huge },
    Request { mask, length: 1, visits: 2, gap: huge },
    Request { mask, length: 1, gap: huge },
    Request { mask, length: huge, setup: huge, visits: 100_000, gap: huge },
  ])

  expect schedule.outcomes
    == [:unplaced(0), :unplaced(0), :unplaced(1), placed([(0, 0, 1)]), :unplaced(0)]
  expect schedule.free == mask_of([(1, 1000)])
}

test "the longest masks are booked without expanding them" {
  quarter = 1 << 54
  full = Mask.full(4 * quarter)
  schedule = full.book([Request { mask: full, length: quarter, visits: 2, gap: 2 * quarter }])
  expect schedule.outcomes == [placed([(0, 0, quarter), (3 * quarter, 3 * quarter, 4 * quarter)])]
  expect schedule.free == Mask.from_intervals(4 * quarter, [span(quarter, 3 * quarter)])
}

// The telescope is free for the first 20 seconds of each 50, and for two longer stretches.
fn scraps() -> Mask {
  short = List.filled_by(400, i => span(50 * i, 50 * i + 20))
  Mask.from_intervals(20_000, short + [span(5000, 5100), span(15_000, 15_100)])
}

// It makes no difference whether the requests are booked in one call, or one to a call.
fn expect_in_scraps(requests: [Request], outcomes: [Outcome], seconds_left: Int) {
  var free = scraps()
  expect free.count() == 8120
  schedule = free.book(requests)
  expect schedule.outcomes == outcomes and schedule.free.count() == seconds_left

  for i, request in requests {
    single = free.book([request])
    expect single.outcomes == [outcomes[i]]
    free = single.free
  }

  expect free == schedule.free
}

test "time that one request passed over is there for the next" {
  request = Request { mask: Mask.full(20_000), length: 40, setup: 10 }
  requests = [
    Request { ..request, period: span(10_000, 20_000) },
    request,
    Request { ..request, visits: 3 },
    request,
  ]

  outcomes: List<Outcome> = [
    placed([(15_000, 15_010, 15_050)]),
    placed([(5000, 5010, 5050)]),
    :unplaced(2),
    placed([(5050, 5060, 5100)]),
  ]

  expect_in_scraps(requests, outcomes, seconds_left: 7970)
}

test "equally long visits needn't fit alike" {
  mask = Mask.full(20_000)
  requests = [
    Request { mask, length: 40, setup: 10, step: 100 },
    Request { mask, length: 50, step: 100 },
    Request { mask, length: 40, setup: 10 },
  ]

  outcomes: List<Outcome> = [
    :unplaced(0),
    placed([(5000, 5000, 5050)]),
    placed([(5050, 5060, 5100)]),
  ]
  expect_in_scraps(requests, outcomes, seconds_left: 8020)
}

test "no requests, an empty period and a mask of no seconds are all fine" {
  free = mask_of([(5, 700)])
  expect free.book([]).outcomes == [] and free.book([]).free == free
  expect free.book([Request { mask: free, length: 1, period: span(70, 70) }]).outcomes
    == [:unplaced(0)]
  expect Mask.full(0).book([Request { mask: Mask.full(0), length: 1 }]).outcomes == [:unplaced(0)]
}

test "a refusal names the first bad request" {
  good = Request { mask: always_free, length: 10 }
  short = Request { mask: Mask.full(999), length: 10 }
  expect always_free.book([good, Request { ..good, visits: 0 }, short]) fails BadRequest {
    position: 1,
    fault: :visits(0),
  }

  expect always_free.book([good, short]) fails BadRequest {
    position: 1,
    fault: :size(SizeMismatch { left: 1000, right: 999 }),
  }
}

test "a period is judged by the request's own mask" {
  request = Request { mask: Mask.full(1001), length: 10, period: span(0, 1001) }
  expect always_free.book([request]) fails BadRequest {
    position: 0,
    fault: :size(SizeMismatch { left: 1000, right: 1001 }),
  }
}

test "a step below 1 is refused, unless the request has another fault" {
  good = Request { mask: always_free, length: 10 }
  bad = Request { ..good, step: 0 }
  expect always_free.book([good, bad]) fails BadRequest { position: 1, fault: :fit(:step(0)) }
  expect always_free.book([good, Request { ..bad, visits: 0 }]) fails BadRequest {
    position: 1,
    fault: :visits(0),
  }
}

fn expect_refusal(request: Request, fault: Fault, reason: Str) {
  _ = always_free.book([request]) catch refusal {
    expect refusal == BadRequest { position: 0, fault }
    expect "{refusal}" == "the request at index 0 is refused: {reason}"
    return
  }

  panic("it wasn't refused")
}

test "each of a request's faults is named, once those before it are mended" {
  var request = Request {
    mask: Mask.full(999),
    length: 0,
    setup: -1,
    visits: 100_001,
    gap: -2,
    period: span(5, 4),
    step: -60,
  }

  expect_refusal(request, :fit(:length(0)), "the length 0 is below 1")
  request.length = 1
  backward = "the interval 5..4 ends before it starts, so it can't be a period"
  expect_refusal(request, :fit(:period(:backward(span(5, 4)))), backward)
  request.period = span(0, 1000)
  outside = "the interval 0..1000 reaches outside the mask, so it can't be a period"
  expect_refusal(request, :fit(:period(:outside(span(0, 1000)))), outside)
  request.period = none
  expect_refusal(request, :setup(-1), "the setup time -1 is negative")
  request.setup = 0
  expect_refusal(request, :gap(-2), "the gap -2 is negative")
  request.gap = 0
  expect_refusal(request, :visits(100_001), "it has 100001 visits, and may have 1 to 100000")
  request.visits = 100_000
  sizes = SizeMismatch { left: 1000, right: 999 }
  expect_refusal(request, :size(sizes), "its mask has 999 seconds, and the telescope's has 1000")
  request.mask = always_free
  expect_refusal(request, :fit(:step(-60)), "the step -60 is below 1")
}

// The second round books from what the first left.
test "booking agrees with plain arrays" (seed: Int) {
  var rng = random.new(seed)
  size = rng.below(2500)
  open = if rng.below(3) == 0 { [span(0, size)] } else { spells(edit rng, size) }
  var free = Mask.from_intervals(size, open), free_bits = plain.from_intervals(size, open)
  for _ in 0..2 {
    var requests = List<Request>(), expected = List<Outcome>()
    for _ in 0..rng.below(12) {
      visible = if rng.below(3) == 0 { [span(0, size)] } else { spells(edit rng, size) }
      request = draw_request(edit rng, Mask.from_intervals(size, visible))
      expected.push(plain.book(edit free_bits, plain.from_intervals(size, visible), request))
      requests.push(request)
    }

    schedule = free.book(requests)
    expect schedule.outcomes == expected
    expect schedule.free == Mask.from_intervals(size, plain.windows(free_bits, 1))
    free = schedule.free
  }
}

// Dead ends are only noted after hundreds of words, and only used by requests of the same shape.
test "many requests of a few shapes agree with plain arrays" (seed: Int) {
  var rng = random.new(seed)
  size = 12_000
  open = List
    .filled_by(size / 50, i => span(50 * i, 50 * i + 5 + rng.below(47)))
    .map(window => span(window.start, min(window.end, size)))
  var free_bits = plain.from_intervals(size, open), requests = List<Request>()
  var expected = List<Outcome>()
  for _ in 0..20 {
    visible = [open, [span(0, size)], spells(edit rng, size)][rng.below(3)]
    request = Request {
      ..draw_request(edit rng, Mask.from_intervals(size, visible)),
      length: [25, 44][rng.below(2)],
      setup: [5, 24][rng.below(2)],
      visits: 1 + rng.below(2),
      step: [1, 20][rng.below(2)],
    }

    expected.push(plain.book(edit free_bits, plain.from_intervals(size, visible), request))
    requests.push(request)
  }

  expect Mask.from_intervals(size, open).book(requests).outcomes == expected
}

fn draw_request(edit rng: random.Rng, take mask: Mask) -> Request {
  start = rng.below(mask.size + 1)
  period = span(start, start + rng.below(mask.size - start + 1))
  Request {
    mask,
    length: 1 + rng.below(1 << rng.below(9)),
    setup: rng.below(1 << rng.below(8)),
    visits: 1 + rng.below(1 << rng.below(5)),
    gap: rng.below(1 << rng.below(10)),
    period: if rng.below(3) == 0 { period } else { none },
    step: if rng.below(2) == 0 { 1 } else { 1 + rng.below(2 << rng.below(10)) },
  }
}

// This adds up all that the call allocates, with the masks and lists that it outgrows.
test "what booking allocates follows the visits, and not the seconds" {
  visits = 1000
  spacing = each(200, 31_536, largest_size / visits)
  mask = Mask.full(visits * spacing)
  requests = [Request { mask, length: spacing / 2, visits, gap: spacing / 2 }]
  allocated = sim.bytes_allocated(() => { expect mask.book(requests).outcomes[0] is :placed(_) })
  expect allocated <= 400 * visits
}
