// Times booking a year for many targets, with four short visits each, in bad weather.

import cli
import random
import skymask { Interval, Mask, Request }

import ../demo/sky { day, hour, year }

// Books made-up targets in a year with passing clouds.
data Options {
  targets: Size = 5000,   // how many targets to make up
  seconds: Int = 300,     // how long each exposure is
  step: Int = 1,          // each exposure starts on a multiple of this
  clouds: Size = 20_000,  // how many clouds pass, each for up to a minute
  spells: u16 = 100,      // how many spells of 8 hours they come in
}

Options is cli.Cli

fn main() -> u8 {
  options = cli.read<Options>("book") catch e { return cli.report(e) }
  free = Mask.from_intervals(year, bad_weather(options)).complement()
  dark = sky.darkness()
  requests = sky.made_up_targets(options.targets, seed: 1).map(target => {
    mask = dark.intersect(sky.visibility(target))
    Request { mask, length: options.seconds, setup: 30, visits: 4, gap: day, step: options.step }
  })

  start = Clock.monotonic()
  schedule = free.book(requests)
  elapsed = Clock.monotonic() - start
  placed = schedule.outcomes.count(outcome => outcome is :placed(_))
  Console.print("{placed} placed in {elapsed.ms()} ms, from a mask of {free.word_count()} words")
  0
}

fn bad_weather(options: Options) -> List<Interval> {
  var rng = random.new(1), clouds = List<Interval>()
  for _ in 0..options.spells {
    spell = rng.below(year - day)
    for _ in 0..options.clouds / options.spells {
      start = spell + rng.below(8 * hour)
      clouds.push(Interval { start, end: start + 1 + rng.below(60) })
    }
  }

  clouds
}
