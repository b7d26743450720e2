// Combines two masks by walking their words together.

import ./word { Group, all_clear, all_set }
import ./writer { Writer }

// Each of these leaves a second clear if it's clear in both masks. That keeps the bits past the end
// of the result clear.
pub type Operation = intersect | merge | subtract

fn Operation.apply(self, left: Group, right: Group) -> Group {
  claim every at in 0..63 {
    word.is_set(result, at) == match self {
      :intersect => word.is_set(left, at) and word.is_set(right, at)
      :merge => word.is_set(left, at) or word.is_set(right, at)
      :subtract => word.is_set(left, at) and not word.is_set(right, at)
    }
  } by bits

  match self {
    :intersect => left & right
    :merge => left | right
    :subtract => left & ~right
  }
}

// Both sides have to stand for the same number of groups. Each of their words is read once.
pub fn combine(operation: Operation, left: [u64], right: [u64]) -> List<u64> {
  // This gives each operation a copy of the walk, with its bit operator compiled in.
  match operation {
    :intersect => walk(:intersect, left, right)
    :merge => walk(:merge, left, right)
    :subtract => walk(:subtract, left, right)
  }
}

inline fn walk(operation: Operation, left: [u64], right: [u64]) -> List<u64> {
  // A word of the result can only end where a word of one of the sides does.
  var output = Writer.new(expected_words: left.size + right.size)
  var a = Cursor { words: left }, b = Cursor { words: right }
  while a.refill() and b.refill() {
    if a.repeats > b.repeats {
      pass_run(edit a, edit b, edit output, (run, group) => operation.apply(run, group))
    } else if b.repeats > 1 {
      pass_run(edit b, edit a, edit output, (run, group) => operation.apply(group, run))
    } else {
      // Each side has one group left, and in a mask that doesn't compress, more literals follow.
      output.add_group(operation.apply(a.group, b.group))
      a.repeats = 0
      b.repeats = 0
      while a.has_literal_next() and b.has_literal_next() {
        output.add_group(operation.apply(a.take_word(), b.take_word()))
      }
    }
  }

  output.finish()
}

// Writes the result for all that's left of one side's run, and moves both sides past it.
inline fn pass_run(
  edit run: Cursor,
  edit other: Cursor,
  edit output: Writer,
  apply: fn(Group, Group) -> Group,
) {
  value = run.group
  if apply(value, all_clear) == apply(value, all_set) {
    // The run settles the result by itself, as daylight does in an intersection with darkness.
    output.add_run(apply(value, all_clear), run.repeats)
    other.skip(run.repeats)
  } else {
    other.copy_to(edit output, run.repeats, group => apply(value, group))
  }

  run.repeats = 0
}

// A place in a mask. What's left to read is `repeats` copies of `group`, and then `words[next..]`.
type Cursor { words: [u64], next: Size = 0, group: Group = all_clear, repeats: Int = 0 }

// Reads the next word if the current one is used up. Returns false at the end of the mask.
inline fn Cursor.refill(edit self) -> Bool {
  if @repeats > 0 { return true }
  if @next == @words.size { return false }
  stored = @take_word()
  @group = word.group_of(stored)
  @repeats = word.repeats_of(stored)
  true
}

inline fn Cursor.has_literal_next(self) -> Bool {
  @next < @words.size and not word.is_run(@words[@next])
}

inline fn Cursor.take_word(edit self) -> u64 {
  @next += 1
  @words[@next - 1]
}

// Moves past `count` groups.
inline fn Cursor.skip(edit self, count: Int) {
  @repeats -= count
  while @repeats < 0 {
    stored = @take_word()
    @group = word.group_of(stored)
    @repeats += word.repeats_of(stored)
  }
}

// Moves past `count` groups, and writes each as `change` returns it. They have to include all
// that's left of the current word.
inline fn Cursor.copy_to(edit self, edit output: Writer, count: Int, change: fn(Group) -> Group) {
  require 0 < @repeats <= count

  if @repeats == 1 {
    output.add_group(change(@group))
  } else {
    output.add_run(change(@group), @repeats)
  }

  var remaining = count - @repeats
  @repeats = 0
  while remaining > 0 {
    stored = @take_word()
    if word.is_run(stored) {
      copied = min(remaining, word.repeats_of(stored))
      @group = word.group_of(stored)
      @repeats = word.repeats_of(stored) - copied
      output.add_run(change(@group), copied)
      remaining -= copied
    } else {
      output.add_group(change(stored))
      remaining -= 1
    }
  }
}
