// The made-up targets that the scripts and benchmarks plan and book.

import ../demo/sky
import ../skymask { Mask }

// For each target, the seconds of `usable` in which it's high enough.
pub fn masks(usable: Mask, count: Size = 5000) -> List<Mask> {
  sky.made_up_targets(count, seed: 1).map(target => usable.intersect(sky.visibility(target)))
}
