// Puts a year's windows anywhere in a mask of any size, for the scripts that compare their times.

import random

import ../demo/sky { year }
import ../skymask { Interval, Mask }
import ./intervals { shifted }

// NOTES.md lets the same windows take this many times as long to combine and count at any place.
pub const most_slowdown = 5

pub const era = 1 << 34

// Where the year lies, in a mask of this size.
pub data Place { size: Size, offset: Int }

pub const usual = Place { size: era - 1, offset: 0 }

// Two times in three, the year lies across the edge of an era.
pub fn draw_place(seed: Int) -> Place {
  var rng = random.new(seed)
  size = era << (1 + rng.below(22))
  edge = era * (1 + rng.below(size / era - 1))
  Place { size, offset: edge - rng.below(if seed % 3 == 2 { era } else { year }) }
}

pub fn Place.mask(self, intervals: [Interval]) -> Mask {
  Mask.from_intervals(@size, shifted(intervals, @offset))
}
