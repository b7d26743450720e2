// Cuts a day at a time out of a year's clear time, as someone does whose calendar has no end. That
// has to be about as quick in a mask of any size, however the mask was made.

import random
import skymask { Interval, Mask }

import ../demo/sky { day, year }
import ../tests/intervals { largest_size, span }
import ../tests/places { Place, era, most_slowdown, usual }
import ../tests/stopwatch
import ../tests/weather

// How the clear time is made.
type Way = subtracted | built | complemented

// What each turn does, and the seconds that the turns add up to under `weather.clouds`.
table Cut     | total: Int {
  whole_day   | 358_319_654
  first_hour  | 14_925_752
  cloudy_part | 73_680_346
}

// The clear time, and where its year lies.
data Calendar { place: Place, clear: Mask }

fn main() {
  clouds = weather.clouds()
  for way in Way.all {
    base = Calendar.new(usual, way, clouds)
    check_days(base)
    for place in [
      Place { size: era, offset: 0 },
      Place { size: largest_size, offset: 0 },
      Place { size: largest_size, offset: largest_size - year },
      Place { size: largest_size, offset: era - 100 * day - day / 2 },
    ] {
      large = Calendar.new(place, way, clouds)
      check_days(large)
      for cut in Cut.all {
        compare("{way.name} at {place}", cut, cut.total, base, large)
      }
    }
  }

  for count in [100_000, 160_000, 220_000, 250_000, 400_000] {
    for seed in 1..=3 { compare_weather(count, seed) }
  }
}

fn Calendar.new(place: Place, way: Way, clouds: [Interval]) -> Calendar {
  (whole, cloudy) = (place.mask([span(0, year)]), place.mask(clouds))
  clear = match way {
    :subtracted => whole.subtract(cloudy)
    :built => Mask.from_intervals(place.size, whole.subtract(cloudy).windows())
    :complemented => cloudy.complement()
  }

  Calendar { place, clear }
}

fn Calendar.seconds(self, cut: Cut, number: Int) -> Int {
  start = number * day
  match cut {
    :whole_day => @place.mask([span(start, start + day)]).intersect(@clear).count()
    :first_hour => @place.mask([span(start, start + 3600)]).intersect(@clear).count()
    :cloudy_part => @place.mask([span(start, start + day)]).subtract(@clear).count()
  }
}

fn Calendar.take_turns(self, cut: Cut) -> Int {
  var total = 0
  for turn in 0..5000 { total += @seconds(cut, turn % 365) }
  total
}

fn check_days(calendar: Calendar) {
  for (number, expected) in [(0, 71_955), (100, 72_033), (364, 72_309)] {
    if calendar.seconds(:whole_day, number) != expected { panic("day {number} is wrong") }
  }
}

fn compare_weather(count: Size, seed: Int) {
  var rng = random.new(seed)
  clouds = weather.scattered(edit rng, count, starts: span(0, year - 60), lengths: span(0, 60))
  for way in Way.all {
    base = Calendar.new(usual, way, clouds)
    large = Calendar.new(Place { size: era, offset: 0 }, way, clouds)
    name = "{way.name} from {count} clouds of seed {seed}"
    compare(name, :whole_day, base.take_turns(:whole_day), base, large)
  }
}

fn compare(name: Str, cut: Cut, total: Int, base: Calendar, large: Calendar) {
  stopwatch.expect_within(
    "{cut.name}, {name}",
    most_slowdown,
    () => {
      if base.take_turns(cut) != total { panic("the total is wrong at the usual size") }
    },
    () => {
      if large.take_turns(cut) != total { panic("the total is wrong at the larger size") }
    },
  )
}
