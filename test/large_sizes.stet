// Checks that the same windows are combined and counted about as quickly in a mask of any size.

import random
import skymask { Interval, Mask }

import ../demo/sky { day, year }
import ../tests/intervals { largest_size, span }
import ../tests/places { Place, draw_place, era, most_slowdown, usual }
import ../tests/stopwatch
import ../tests/targets
import ../tests/weather

fn main() {
  for place in [
    Place { size: era, offset: 0 },
    Place { size: largest_size, offset: 0 },
    Place { size: largest_size, offset: largest_size - year },
  ] {
    compare_days(place)
    compare_targets(place)
  }

  for seed in 0..3 { compare_all(draw_place(seed)) }
  for seed in 0..12 { compare_spacings(draw_place(seed), seed) }
}

fn compare_days(place: Place) {
  stripes = List.filled_by(year / 150, i => Interval { start: 150 * i + 30, end: 150 * i + 150 })
  (base, large) = (usual.mask(stripes), place.mask(stripes))
  stopwatch.expect_within(
    "days at {place}",
    most_slowdown,
    () => cut_days(usual, base),
    () => cut_days(place, large),
  )
}

fn cut_days(place: Place, stripes: Mask) {
  for turn in 0..5000 {
    start = turn % 365 * day
    one_day = place.mask([Interval { start, end: start + day }])
    if stripes.intersect(one_day).count() != 69_120 { panic("a day has the wrong seconds") }
  }
}

fn compare_targets(place: Place) {
  observable = targets.masks(sky.darkness()).map(mask => mask.windows())
  clouds = weather.clouds()
  (base_clear, clear) = (usual.mask(clouds).complement(), place.mask(clouds).complement())
  base_masks = observable.map(windows => usual.mask(windows))
  masks = observable.map(windows => place.mask(windows))
  expected = seconds_under(base_clear, base_masks)
  stopwatch.expect_within(
    "targets at {place}",
    most_slowdown,
    () => {
      if seconds_under(base_clear, base_masks) != expected { panic("the seconds vary") }
    },
    () => {
      if seconds_under(clear, masks) != expected { panic("the seconds are wrong") }
    },
  )
}

fn seconds_under(clear: Mask, masks: [Mask]) -> Int {
  masks.sum(mask => mask.intersect(clear).count())
}

// Short windows, from one in the year to several in an hour, under a drawn number of clouds. They
// leave little to write, so the time goes on finding them.
fn compare_spacings(place: Place, seed: Int) {
  var rng = random.new(seed)
  starts = span(0, year - 60)
  clouds = weather.scattered(edit rng, 50_000 + rng.below(350_000), starts, lengths: span(0, 60))
  (base_clear, clear) = (usual.mask(clouds).complement(), place.mask(clouds).complement())
  for power in 0..=14 by 2 {
    windows = weather.scattered(edit rng, 1 << power, starts, lengths: span(1, 60))
    (base, large) = (usual.mask(windows), place.mask(windows))
    turns = 2 + 20_000 / (windows.size + 20)
    stopwatch.expect_within(
      "{windows.size} windows under {clouds.size} clouds at {place}",
      most_slowdown,
      () => repeat(:intersect, base, base_clear, turns),
      () => repeat(:intersect, large, clear, turns),
    )
  }
}

type Job = intersect | merge | subtract | complement | count

// Each job is timed on every two masks, whether they're sparse or crowded, and overlap or not.
fn compare_all(place: Place) {
  (base_masks, masks) = (samples(usual), samples(place))
  for job in Job.all {
    for i in 0..masks.size {
      for j in 0..if job is :complement | :count { 1 } else { masks.size } {
        // Small masks get more turns, so that there's enough to time.
        turns = 2 + 500_000 / (base_masks[i].word_count() + base_masks[j].word_count() + 100)
        stopwatch.expect_within(
          "{job.name} of samples {i} and {j} at {place}",
          most_slowdown,
          () => repeat(job, base_masks[i], base_masks[j], turns),
          () => repeat(job, masks[i], masks[j], turns),
        )
      }
    }
  }
}

fn samples(place: Place) -> List<Mask> {
  clouds = weather.clouds()
  dark = sky.darkness().windows()
  [
    place.mask([Interval { start: 100 * day, end: 101 * day }]),
    place.mask(dark[..10]),
    place.mask(dark[5..15]).complement(),
    place.mask(dark),
    place.mask(sky.moonlight().windows()).complement(),
    place.mask(clouds[..10_000]),
    place.mask(clouds[10_000..]),
    place.mask(clouds[..150_000]).complement(),
    place.mask(clouds.filter(cloud => cloud.start < year / 2)),
    place.mask(clouds.filter(cloud => cloud.start > year / 2)),
  ]
}

// Merging takes its mask, so after the first turn it's the merge that adds nothing.
fn repeat(job: Job, a: Mask, b: Mask, turns: Int) {
  var all = if job is :merge { copy a } else { Mask.empty(0) }, words = 0
  for turn in 0..turns {
    words += match job {
      :intersect => a.intersect(b).word_count()
      :merge => {
        all = all.merge(b)
        all.word_count()
      }
      :subtract => a.subtract(b).word_count()
      :complement => a.complement().word_count()
      // An optimizer could reuse one mask's count.
      :count => (if turn % 2 == 0 { a } else { b }).count() % 2
    }
  }

  if words < 0 { panic("{job.name} gave a negative number") }
}
