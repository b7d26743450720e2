// Checks that time follows the compressed size. Each job takes a fraction of a second, and would
// take minutes or more if it worked through the seconds, or went back over the words.

import skymask { Interval, Mask }

import ../demo/sky

const time_limit = 20s

fn main() {
  timed("planning 5,000 targets", plan_targets)
  timed("combining a million windows", combine_many_windows)
}

fn plan_targets() {
  usable = sky.darkness().subtract(sky.moonlight())
  masks = sky.made_up_targets(5000, seed: 1).map(target => usable.intersect(sky.visibility(target)))
  if masks.sum(mask => mask.windows(sky.hour).size) < 400_000 { panic("windows are missing") }

  // Plain bitmaps would take 20 GB.
  if masks.sum(mask => 8 * mask.word_count()) > 25_000_000 { panic("the masks are too large") }
}

const window_count = 1 << 20
const spacing = 1 << 36

// These masks are of the largest size, and their intervals are given in reverse.
fn combine_many_windows() {
  size = window_count * spacing
  a = Mask.from_intervals(size, repeated(0, 2000).reversed())
  b = Mask.from_intervals(size, repeated(1000, spacing).reversed())
  if a.intersect(b).windows() != repeated(1000, 2000) { panic("the intersection is wrong") }
  if a.subtract(b).windows() != repeated(0, 1000) { panic("the difference is wrong") }
  if a.merge(b) != Mask.full(size) { panic("the union is wrong") }
}

fn repeated(start: Int, end: Int) -> List<Interval> {
  List.filled_by(window_count, i => Interval { start: i * spacing + start, end: i * spacing + end })
}

fn timed<E>(name: Str, job: fn() fails E) fails E {
  start = Clock.monotonic()
  job()
  elapsed = Clock.monotonic() - start
  if elapsed > time_limit { panic("{name} took {elapsed}") }
}
