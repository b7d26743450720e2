// Combines two masks by walking their words together.

import ./word { Group }
import ./writer { Writer }

// Each of these leaves a second clear if it's clear in both masks. That keeps the bits past the end
// of the result clear.
pub type Operation = intersect | merge | subtract

fn Operation.apply(self, left: Group, right: Group) -> Group {
  claim every at in 0..63 {
    word.is_set(result, at) == match self {
      :intersect => word.is_set(left, at) and word.is_set(right, at)
      :merge => word.is_set(left, at) or word.is_set(right, at)
      :subtract => word.is_set(left, at) and not word.is_set(right, at)
    }
  } by bits

  match self {
    :intersect => left & right
    :merge => left | right
    :subtract => left & ~right
  }
}

// Both sides have to stand for the same number of groups. Each pass uses up a word of at least one
// side, so neither the passes nor the result's words can outnumber the words of the two together.
pub fn combine(operation: Operation, left: [u64], right: [u64]) -> List<u64> {
  var output = Writer.new(), a = Cursor { words: left }, b = Cursor { words: right }
  while a.fill() and b.fill() {
    group = operation.apply(a.group, b.group)
    shared = min(a.repeats, b.repeats)
    if shared == 1 { output.add_group(group) } else { output.add_run(group, shared) }
    a.repeats -= shared
    b.repeats -= shared
  }

  output.finish()
}

// A place in a mask. What's left to read is `repeats` copies of `group`, and then `words[next..]`.
type Cursor { words: [u64], next: Size = 0, group: Group = 0, repeats: Int = 0 }

// Reads the next word if the current one is used up. Returns false at the end of the mask.
fn Cursor.fill(edit self) -> Bool {
  if @repeats > 0 { return true }
  stored = @words.get(@next) else return false
  @next += 1
  @group = word.group_of(stored)
  @repeats = word.repeats_of(stored)
  true
}
