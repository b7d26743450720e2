// Bad weather, for the scripts that work at full size.

import random

import ../demo/sky { year }
import ../skymask { Interval }

// 200,000 clouds of under a minute, all through the year and in no order.
pub fn clouds() -> List<Interval> {
  var rng = random.new(1)
  List.filled_by(200_000, _ => {
    start = rng.below(year - 60)
    Interval { start, end: start + rng.below(60) }
  })
}
