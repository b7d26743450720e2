// The ways to combine two masks. Each is an intersection in which the sides or the result may be
// inverted, so one walk does them all.

import ./model { Pair }
import ./word { all_clear, all_set }

// Each of these leaves a second clear if it's clear in both masks. That keeps the seconds past the
// end of the result clear.
pub table Operation | left_flip: u32 | right_flip: u32 | result_flip: u32 {
  intersect         | all_clear      | all_clear       | all_clear
  merge             | all_set        | all_set         | all_set
  subtract          | all_clear      | all_set         | all_clear
  subtract_from     | all_set        | all_clear       | all_clear
}

// Whether the result has a second, given whether each side does.
pub spec fn Operation.keeps(self, left: Bool, right: Bool) -> Bool {
  match self {
    :intersect => left and right
    :merge => left or right
    :subtract => left and not right
    :subtract_from => right and not left
  }
}

pub inline fn Operation.apply(self, left: u32, right: u32) -> u32 {
  claim every at in 0..32 {
    word.is_set(result, at) == @keeps(word.is_set(left, at), word.is_set(right, at))
  } by bits

  ((left ^ @left_flip) & (right ^ @right_flip)) ^ @result_flip
}

// The operation that gives the same answers with its sides exchanged.
pub fn Operation.swapped(self) -> Operation {
  match self {
    :intersect | :merge => self
    :subtract => :subtract_from
    :subtract_from => :subtract
  }
}

claim every operation: Operation, left: u32, right: u32 {
  operation.swapped().apply(right, left) == operation.apply(left, right)
} by bits

pub spec fn Operation.answer(self, left: [Pair], right: [Pair], group: Int) -> u32 {
  @apply(model.seconds(left, group), model.seconds(right, group))
}

// Whether `combined` has the operation's answer in every group.
pub spec fn Operation.gives(self, left: [Pair], right: [Pair], combined: [Pair]) -> Bool {
  every group: Int {
    model.seconds(combined, group) == @answer(left, right, group)
  }
}
