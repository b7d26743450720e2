// What's true partway through any walk over two masks. Both ways of combining are proved by this.

import ../model { Pair, added, falls_at, carried_fill, group_before, is_valid, seconds, seconds_at }
import ../operation { Operation }
import ../word { all_clear }

// `output` is right as far as the first `i` pairs of `left` and `j` of `right` reach, and no other
// pair comes before those.
pub spec fn has_reached(
  operation: Operation,
  left: [Pair],
  right: [Pair],
  output: [Pair],
  i: Int,
  j: Int,
) -> Bool {
  opaque

  done = max(group_before(left, i), group_before(right, j))
  is_valid(left)
    and is_valid(right)
    and is_valid(output)
    and falls_at(left, done + 1, i)
    and falls_at(right, done + 1, j)
    and group_before(output, output.size) <= done
    and carried_fill(output, output.size)
      == operation.apply(carried_fill(left, i), carried_fill(right, j))
    and every group: Int {
      if group <= done {
        seconds(output, group) == operation.answer(left, right, group)
      }
    }
}

// A combined run carries on from a combined literal, and clear runs combine into a clear one.
pub proof fn fills_combine(operation: Operation, left: u32, right: u32) {
  claim word.fill_after(operation.apply(left, right))
    == operation.apply(word.fill_after(left), word.fill_after(right)) by bits
  claim operation.apply(all_clear, all_clear) == all_clear by bits
}

pub proof fn start(operation: Operation, left: [Pair], right: [Pair]) {
  require is_valid(left), is_valid(right)
  claim has_reached(operation, left, right, [], 0, 0)

  model.clear_before_start(left)
  model.clear_before_start(right)
}

pub proof fn look_back(
  operation: Operation,
  left: [Pair],
  right: [Pair],
  output: [Pair],
  i: Int,
  j: Int,
) {
  spec done = max(group_before(left, i), group_before(right, j))

  require has_reached(operation, left, right, output, i, j)

  claim is_valid(left), is_valid(right), is_valid(output)
  claim falls_at(left, done + 1, i), falls_at(right, done + 1, j)
  claim group_before(output, output.size) <= done
  claim carried_fill(output, output.size)
    == operation.apply(carried_fill(left, i), carried_fill(right, j))
}

// Takes in the next group that has a literal on either side.
pub proof fn step(
  operation: Operation,
  left: [Pair],
  right: [Pair],
  output: [Pair],
  i: Int,
  j: Int,
  group: Int,
) {
  spec next_i = i + Int(model.is_literal(left, group, i))
  spec next_j = j + Int(model.is_literal(right, group, j))
  spec literal = operation.apply(seconds_at(left, group, i), seconds_at(right, group, j))
  spec longer = added(output, group, literal)

  require has_reached(operation, left, right, output, i, j)
  require falls_at(left, group, i), falls_at(right, group, j), next_i + next_j > i + j

  claim has_reached(operation, left, right, longer, next_i, next_j)

  model.add_group(output, group, literal)
  prove every other: Int {
    if other <= group {
      seconds(longer, other) == operation.answer(left, right, other)
    }
  } by {
    if other > max(group_before(left, i), group_before(right, j)) {
      model.read_at(left, other, i)
      model.read_at(right, other, j)
    }
  }

  model.fill_after_group(left, group, i)
  fills_combine(operation, seconds_at(left, group, i), seconds_at(right, group, j))
}

pub proof fn finish(operation: Operation, left: [Pair], right: [Pair], output: [Pair]) {
  require has_reached(operation, left, right, output, left.size, right.size)
  require carried_fill(left, left.size) == all_clear, carried_fill(right, right.size) == all_clear
  claim is_valid(output), carried_fill(output, output.size) == all_clear
  claim operation.gives(left, right, output)
}
