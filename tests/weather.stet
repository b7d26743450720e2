// Made-up bad weather, for the scripts and benchmarks that work at full size. Their expected totals
// depend on the order in which the numbers are drawn.

import random

import ../demo/sky { day, year }
import ../skymask { Interval }
import ./intervals { span }

// 200,000 clouds of under a minute, all through the year and in no order.
pub fn clouds() -> List<Interval> {
  var rng = random.new(1)
  scattered(edit rng, 200_000, starts: span(0, year - 60), lengths: span(0, 60))
}

// Intervals in no order, each with one of the starts and one of the lengths.
pub fn scattered(
  edit rng: random.Rng,
  count: Size,
  starts: Interval,
  lengths: Interval,
) -> List<Interval> {
  List.filled_by(count, _ => draw_interval(edit rng, starts, lengths))
}

// Clouds that are crowded into spells of bad weather.
pub data Spells {
  count: Size,
  length: Int,   // the seconds of a spell, in which its clouds start
  clouds: Size,  // in all of the spells together
  cloud_lengths: Interval,
}

// The clouds of one spell after another. Each spell has as many, and starts by the year's last day.
pub fn Spells.in_turn(self, edit rng: random.Rng) -> List<Interval> {
  var clouds = List<Interval>()
  for _ in 0..@count {
    start = rng.below(year - day)
    clouds.extend(
      scattered(edit rng, @clouds / @count, span(start, start + @length), @cloud_lengths)
    )
  }

  clouds
}

// Each cloud is in any of the spells, which may be anywhere that lets it end within the year.
pub fn Spells.mixed(self, edit rng: random.Rng) -> List<Interval> {
  starts = List.filled_by(@count, _ => rng.below(year - @length - @cloud_lengths.end + 1))
  List.filled_by(@clouds, _ => {
    start = starts[rng.below(@count)]
    draw_interval(edit rng, span(start, start + @length), @cloud_lengths)
  })
}

fn draw_interval(edit rng: random.Rng, starts: Interval, lengths: Interval) -> Interval {
  start = starts.start + rng.below(starts.length())
  span(start, start + lengths.start + rng.below(lengths.length()))
}
