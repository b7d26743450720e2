// Writes groups as words, in the one shortest way: a group whose seconds are all alike is always
// part of a run, and a run is never empty or next to another of the same value. So equal masks have
// equal words, however they were made.

import ./word { Group, Repeats }

pub type Writer { words: List<u64> }

pub fn Writer.new(expected_words: Int = 0) -> Writer {
  var words = List<u64>()
  words.reserve(expected_words)
  Writer { words }
}

pub inline fn Writer.add_group(edit self, group: Group) {
  if word.is_uniform(group) { @add_run(group, 1) } else { @words.push(group) }
}

pub inline fn Writer.add_run(edit self, group: Group, repeats: Repeats) {
  require word.is_uniform(group)

  if repeats == 0 { return }

  // A literal is never uniform, so only a run can match.
  if @words.last() is some(last) and word.group_of(last) == group {
    @words[@words.size - 1] = word.run(group, word.repeats_of(last) + repeats)
  } else {
    @words.push(word.run(group, repeats))
  }
}

// Gives back the room that wasn't needed, since a mask may be kept for a long time.
pub fn Writer.finish(take self) -> List<u64> {
  var words = take @words
  words.shrink_to_fit()
  words
}
