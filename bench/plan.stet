// A scheduler plans a year for a catalogue of targets, over and over, with other weather and
// bookings each time. It prints totals, so that two builds can be compared.

import cli
import random
import skymask { Interval, Mask }

import ../demo/sky { day, hour, year }
import ../tests/intervals { span }
import ../tests/weather

// Plans a year for a catalogue of targets, several times.
data Options {
  targets: Size = 5000,  // how many targets to make up
  plans: Size = 20,      // how many times to plan the year
  spell_hours: u8 = 8,   // how long each spell of bad weather lasts
}

Options is cli.Cli

// What's the same in every plan.
data Calendar { dark: List<Interval>, moonlit: List<Interval>, visible: List<List<Interval>> }

data Totals { seconds: Int = 0, windows: Int = 0, window_seconds: Int = 0, wanted: Int = 0 }

const minute = 60

fn main() -> u8 {
  options = cli.read<Options>("plan") catch e { return cli.report(e) }
  calendar = Calendar {
    dark: sky.darkness().windows(),
    moonlit: sky.moonlight().windows(),
    visible: catalogue(options.targets),
  }

  var totals = Totals {}
  for seed in 0..options.plans {
    plan(calendar, seed, hour * Int(options.spell_hours), edit totals)
  }

  Console.print("{totals}")
  0
}

fn plan(calendar: Calendar, seed: Int, spell_length: Int, edit totals: Totals) {
  var rng = random.new(seed)
  dark = Mask.from_intervals(year, calendar.dark)
  moonlit = Mask.from_intervals(year, calendar.moonlit)
  closed = Mask.from_intervals(year, scattered(edit rng, 36, 4 * hour, 2 * day))
  clouded = Mask.from_intervals(year, bad_weather(edit rng, spell_length))
  booked = Mask.from_intervals(year, scattered(edit rng, 2000, 10 * minute, 60 * minute))
  usable = dark.subtract(moonlit).subtract(closed).subtract(clouded)

  var wanted = Mask.empty(year), kept = List<Mask>()
  for intervals in calendar.visible {
    free = Mask.from_intervals(year, intervals).intersect(usable).subtract(booked)
    totals.seconds += free.count()
    for window in free.windows(min_length: 30 * minute) {
      totals.windows += 1
      totals.window_seconds += window.length()
    }

    wanted = wanted.merge(free)
    kept.push(free)
  }

  totals.wanted += wanted.count() + kept.count(mask => mask.has(year / 2))
}

// Each target is high for 2 to 10 hours of every sidereal day.
fn catalogue(count: Size) -> List<List<Interval>> {
  sidereal_day = 86_164
  var rng = random.new(1)
  List.filled_by(count, _ => {
    length = 2 * hour + rng.below(8 * hour)
    first_rise = rng.below(sidereal_day) - length
    List.filled_by((year - first_rise).ceil_div(sidereal_day), i => {
      rise = first_rise + i * sidereal_day
      Interval { start: max(rise, 0), end: min(rise + length, year) }
    })
  })
}

// 20,000 intervals of 5 seconds to 3 minutes, in no order, in 100 spells.
fn bad_weather(edit rng: random.Rng, spell_length: Int) -> List<Interval> {
  spells = weather.Spells {
    count: 100,
    length: spell_length + 1,
    clouds: 20_000,
    cloud_lengths: span(5, 3 * minute),
  }

  spells.mixed(edit rng)
}

fn scattered(edit rng: random.Rng, count: Size, shortest: Int, longest: Int) -> List<Interval> {
  weather.scattered(
    edit rng,
    count,
    starts: span(0, year - longest),
    lengths: span(shortest, longest + 1),
  )
}
