// Combines two masks by walking their words together.

import ./operation { Operation }
import ./pairs { Pairs }
import ./rows
import ./writer { Writer }

// With fewer pairs than this in all, setting up rows takes longer than it saves.
const fewest_for_rows = 24

// Both sides have to be of the same size. If the result is the same as `left`, this may return none
// and not make a copy.
pub fn combine(operation: Operation, left: Pairs, right: Pairs) -> Pairs? {
  if left.has_eras() or left.count + right.count < fewest_for_rows {
    pair_by_pair(operation, left, right)
  } else if left.count < right.count {
    rows.combine(operation, left, right) else right
  } else {
    rows.combine(operation.swapped(), right, left)
  }
}

fn pair_by_pair(operation: Operation, left: Pairs, right: Pairs) -> Pairs {
  // The result can only change in a group that has a literal on one side or the other.
  var output = Writer.new(left.has_eras()), i = 0, j = 0
  while i < left.count or j < right.count {
    left_group = left.group(i)
    right_group = right.group(j)
    group = min(left_group, right_group)
    output.add(group, operation.apply(left.seconds(i, group), right.seconds(j, group)))
    i += Int(left_group == group)
    j += Int(right_group == group)
  }

  output.finish()
}
