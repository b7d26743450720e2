// Times booking a year for many targets, with four short visits each, in bad weather.

import cli
import random
import skymask { Interval, Mask, Request }

import ../demo/sky { day, hour, year }
import ../tests/intervals { span }
import ../tests/targets
import ../tests/weather

// Books made-up targets in a year with passing clouds.
data Options {
  targets: Size = 5000,   // how many targets to make up
  seconds: Int = 300,     // how long each exposure is
  step: Int = 1,          // each exposure starts on a multiple of this
  clouds: Size = 20_000,  // how many clouds pass, each for up to a minute
  spells: u16 = 100,      // how many spells of 8 hours they come in
}

Options is cli.Cli

fn main() -> u8 {
  options = cli.read<Options>("book") catch e { return cli.report(e) }
  free = Mask.from_intervals(year, bad_weather(options)).complement()
  masks = targets.masks(sky.darkness(), options.targets)
  var requests = List<Request>()
  for mask in take masks {
    requests.push(Request {
      mask,
      length: options.seconds,
      setup: 30,
      visits: 4,
      gap: day,
      step: options.step,
    })
  }

  start = Clock.monotonic()
  schedule = free.book(requests)
  elapsed = Clock.monotonic() - start
  placed = schedule.outcomes.count(outcome => outcome is :placed(_))
  Console.print("{placed} placed in {elapsed.ms()} ms, from a mask of {free.word_count()} words")
  0
}

fn bad_weather(options: Options) -> List<Interval> {
  var rng = random.new(1)
  spells = weather.Spells {
    count: options.spells,
    length: 8 * hour,
    clouds: options.clouds,
    cloud_lengths: span(1, 61),
  }

  spells.in_turn(edit rng)
}
