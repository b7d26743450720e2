// Combines two masks by walking their words together.

import ./model
import ./operation { Operation }
import ./pairs { Pairs }
import ./proofs/walk
import ./rows
import ./writer { Writer }

// With fewer pairs than this in all, setting up rows takes longer than it saves.
const fewest_for_rows = 24

// If the result is the same as `left`, this may return none and not make a copy.
pub fn combine(operation: Operation, left: Pairs, right: Pairs) -> Pairs? {
  spec combined = result else left

  proved require pairs.are_alike(left, right)
  claim combined.is_valid(), combined.has_eras() == left.has_eras()
  claim operation.gives(left.list(), right.list(), combined.list())
  claim every second: Int {
    model.is_set(combined.list(), second)
      == operation.keeps(model.is_set(left.list(), second), model.is_set(right.list(), second))
  }

  // Either way gives the same answer, so only this would notice if some masks went the slow one.
  claim if left.count + right.count >= 100
      and (not left.has_eras() or max(left.count, right.count) <= 1 << 29) {
    pair_by_pair never called
  }

  if left.count + right.count < fewest_for_rows or max(left.count, right.count) > rows.most_pairs {
    pair_by_pair(operation, left, right)
  } else if left.count < right.count {
    rows.combine(operation, left, right) else right
  } else {
    rows.combine(operation.swapped(), right, left)
  }
}

fn pair_by_pair(operation: Operation, left: Pairs, right: Pairs) -> Pairs {
  proved require pairs.are_alike(left, right)
  claim result.is_valid(), result.has_eras() == left.has_eras()
  claim operation.gives(left.list(), right.list(), result.list())

  // The result can only change in a group that has a literal on one side or the other.
  var output = Writer.new(left.has_eras()), i = 0, j = 0
  proof walk.start(operation, left.list(), right.list())
  while i < left.count or j < right.count {
    invariant walk.has_reached(operation, left.list(), right.list(), output.list, i, j)
    decreases left.count + right.count - i - j

    left_group = left.group(i)
    right_group = right.group(j)
    group = min(left_group, right_group)
    proof walk.look_back(operation, left.list(), right.list(), output.list, i, j)
    proof walk.step(operation, left.list(), right.list(), output.list, i, j, group)
    output.add(group, operation.apply(left.seconds(i, group), right.seconds(j, group)))
    i += Int(left_group == group)
    j += Int(right_group == group)
  }

  // Past the last pair of each side, every second is clear.
  proof walk.finish(operation, left.list(), right.list(), output.list)
  output.finish()
}
