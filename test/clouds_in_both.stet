// Checks that booking isn't much slower when the targets' masks have the telescope's clouds too.

import random
import skymask { Mask, Request }

import ../demo/sky { day, year }
import ../tests/stopwatch
import ../tests/targets
import ../tests/weather

const most_slowdown = 3

fn main() {
  free = Mask.from_intervals(year, weather.clouds()).complement()
  dark = sky.darkness()
  masks = targets.masks(dark)
  for (setup, placed, left) in [(300, 1786, 23_585_144), (600, 259, 25_473_224)] {
    requests = masks.map(mask => Request { mask, length: 60, setup, visits: 4, gap: day })
    schedule = free.book(requests)
    if schedule.outcomes.count(outcome => outcome is :placed(_)) != placed
        or schedule.free.count() != left {
      panic("with setup {setup}, the schedule is wrong")
    }

    compare("setup {setup}", free, requests)
  }

  nights: List<Mask> = [dark]
  for seed in 0..8 {
    compare("seed {seed}", free, draw_requests(seed, if seed % 2 == 0 { masks } else { nights }))
  }
}

// The requests are all alike, or each has its own length and setup.
fn draw_requests(seed: Int, masks: [Mask]) -> List<Request> {
  var rng = random.new(seed)
  spread = if seed % 4 < 2 { 1 } else { 100 }
  length = 1 + rng.below(120)
  setup = 200 + rng.below(1000)
  step = [1, 7, 60, 900][rng.below(4)]
  visits = 1 + rng.below(8)
  List.filled_by(500, i => Request {
    mask: masks[i % masks.size],
    length: length + rng.below(spread),
    setup: setup + rng.below(spread),
    visits,
    gap: day,
    step,
  })
}

// No exposure could be under a cloud anyway, so the schedule has to stay the same.
fn compare(name: Str, free: Mask, requests: [Request]) {
  expected = free.book(requests)
  clouded = requests.map(request => Request { ..request, mask: request.mask.intersect(free) })
  stopwatch.expect_within(
    "{name}, with the clouds in both",
    most_slowdown,
    () => {
      if free.book(requests) != expected { panic("{name}: the schedule varies") }
    },
    () => {
      if free.book(clouded) != expected { panic("{name}: the clouds change the schedule") }
    },
  )
}
