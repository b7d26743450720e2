// Checks that the same windows are combined and counted about as quickly in a mask of any size.

import skymask { Interval, Mask }

import ../demo/sky { day, year }
import ../tests/stopwatch
import ../tests/weather

const most_slowdown = 5
const era = 1 << 34
const largest_size = 1 << 56

// Where the year lies, in a mask of this size.
data Place { size: Size, offset: Int }

const usual = Place { size: era - 1, offset: 0 }

fn main() {
  for place in [
    Place { size: era, offset: 0 },
    Place { size: largest_size, offset: 0 },
    Place { size: largest_size, offset: largest_size - year },
  ] {
    compare_days(place)
    compare_targets(place)
  }
}

fn Place.mask(self, intervals: [Interval]) -> Mask {
  moved =
    intervals.map(given => Interval { start: given.start + @offset, end: given.end + @offset })
  Mask.from_intervals(@size, moved)
}

fn compare_days(place: Place) {
  stripes = List.filled_by(year / 150, i => Interval { start: 150 * i + 30, end: 150 * i + 150 })
  (base, large) = (usual.mask(stripes), place.mask(stripes))
  stopwatch.expect_within(
    "days at {place}",
    most_slowdown,
    () => cut_days(usual, base),
    () => cut_days(place, large),
  )
}

fn cut_days(place: Place, stripes: Mask) {
  for turn in 0..5000 {
    start = turn % 365 * day
    one_day = place.mask([Interval { start, end: start + day }])
    if stripes.intersect(one_day).count() != 69_120 { panic("a day has the wrong seconds") }
  }
}

fn compare_targets(place: Place) {
  dark = sky.darkness()
  targets = sky.made_up_targets(5000, seed: 1)
    .map(target => dark.intersect(sky.visibility(target)).windows())
  clouds = weather.clouds()
  (base_clear, clear) = (usual.mask(clouds).complement(), place.mask(clouds).complement())
  base_masks = targets.map(windows => usual.mask(windows))
  masks = targets.map(windows => place.mask(windows))
  expected = seconds_under(base_clear, base_masks)
  stopwatch.expect_within(
    "targets at {place}",
    most_slowdown,
    () => {
      if seconds_under(base_clear, base_masks) != expected { panic("the seconds vary") }
    },
    () => {
      if seconds_under(clear, masks) != expected { panic("the seconds are wrong") }
    },
  )
}

fn seconds_under(clear: Mask, masks: [Mask]) -> Int {
  masks.sum(mask => mask.intersect(clear).count())
}
