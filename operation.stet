// The ways to combine two masks. Each is an intersection in which the sides or the result may be
// inverted, so one walk does them all.

import ./word { all_clear, all_set }

// Each of these leaves a second clear if it's clear in both masks. That keeps the seconds past the
// end of the result clear.
pub table Operation | left_flip: u32 | right_flip: u32 | result_flip: u32 {
  intersect         | all_clear      | all_clear       | all_clear
  merge             | all_set        | all_set         | all_set
  subtract          | all_clear      | all_set         | all_clear
  subtract_from     | all_set        | all_clear       | all_clear
}

pub inline fn Operation.apply(self, left: u32, right: u32) -> u32 {
  claim every at in 0..32 {
    word.is_set(result, at) == match self {
      :intersect => word.is_set(left, at) and word.is_set(right, at)
      :merge => word.is_set(left, at) or word.is_set(right, at)
      :subtract => word.is_set(left, at) and not word.is_set(right, at)
      :subtract_from => word.is_set(right, at) and not word.is_set(left, at)
    }
  } by bits

  ((left ^ @left_flip) & (right ^ @right_flip)) ^ @result_flip
}

// The operation that gives the same answers with its sides exchanged.
pub fn Operation.swapped(self) -> Operation {
  match self {
    :intersect | :merge => self
    :subtract => :subtract_from
    :subtract_from => :subtract
  }
}

claim every operation: Operation, left: u32, right: u32 {
  operation.swapped().apply(right, left) == operation.apply(left, right)
} by bits
