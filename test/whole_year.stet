// Checks the package at its real size, against plain arrays of 31,536,000 seconds.

import random
import skymask { Interval, Mask }

import ../demo/sky { year }
import ../tests/intervals { span }
import ../tests/plain
import ../tests/weather

fn main() {
  // A night's masks are nearly all runs. Passing clouds make long stretches of literals too.
  dark = sky.darkness()
  moonlit = sky.moonlight()
  visible = sky.visibility(sky.Target { right_ascension: 2.0, declination: -0.7 })
  clouds = passing_clouds()
  cloudy = Mask.from_intervals(year, clouds)
  cloudy_bits = plain.from_intervals(year, clouds)
  check("building", cloudy, cloudy_bits)

  spoiled = moonlit.merge(cloudy)
  spoiled_bits = plain.merge(expand(moonlit), cloudy_bits)
  check("merge", spoiled, spoiled_bits)

  usable = dark.subtract(spoiled)
  usable_bits = plain.subtract(expand(dark), spoiled_bits)
  check("subtract", usable, usable_bits)
  observable = usable.intersect(visible)
  check("intersect", observable, plain.intersect(usable_bits, expand(visible)))
  check("merging in what's covered", usable.merge(observable), usable_bits)
  check("complement", usable.complement(), plain.complement(usable_bits))
}

// Short intervals in no order, crowded into 200 spells of bad weather, and the year's last second.
fn passing_clouds() -> List<Interval> {
  var rng = random.new(7)
  spells = weather.Spells {
    count: 200,
    length: 12 * sky.hour,
    clouds: 200_000,
    cloud_lengths: span(0, 50),
  }

  [span(year - 1, year)] + spells.in_turn(edit rng)
}

fn expand(mask: Mask) -> List<Bool> { plain.from_intervals(year, mask.windows()) }

fn check(name: Str, mask: Mask, bits: [Bool]) {
  if mask.count() != plain.count(bits) { panic("{name}: the count is wrong") }
  for min_length in [1, 100, 1800] {
    if mask.windows(min_length) != plain.windows(bits, min_length) {
      panic("{name}: the windows of {min_length} seconds or more are wrong")
    }
  }
}
