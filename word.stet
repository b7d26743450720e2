// The encoding. Seconds are taken in groups of 63, and each 64-bit word stands for one or more
// whole groups:
//
//   literal   0, then 63 bits      one group, with its earliest second in the lowest bit
//   run       1, v, then 62 bits   that many groups, in which every second is v
//
// Both kinds are read the same way, as a group's bits and the number of times that they repeat.

must not panic

pub const group_size = 63
pub const all_clear: u64 = 0
pub const all_set: u64 = (1 << group_size) - 1

const run_flag: u64 = 1 << 63
const set_flag: u64 = 1 << 62
const max_repeats = (1 << 62) - 1

// The seconds of one group. As a word, it's a literal.
pub type Group = u64 where it <= all_set

// A number of groups. The longest mask has fewer than the limit, so no run is ever split.
pub type Repeats = Int where 0 <= it <= max_repeats

// A position in a group, or the one just after it.
pub type Offset = Int where 0 <= it <= group_size

pub fn run(group: Group, repeats: Repeats) -> u64 {
  require is_uniform(group)
  claim is_run(result) and group_of(result) == group and repeats_of(result) == repeats by bits

  run_flag | (group & set_flag) | u64(repeats)
}

pub fn is_run(word: u64) -> Bool { word >= run_flag }

pub fn is_uniform(group: Group) -> Bool { group == all_clear or group == all_set }

pub fn group_of(word: u64) -> Group {
  claim if word <= all_set { result == word } else { is_uniform(result) }

  if not is_run(word) { word } else if word & set_flag == 0 { all_clear } else { all_set }
}

pub fn repeats_of(word: u64) -> Repeats {
  claim if word <= all_set { result == 1 }

  if is_run(word) { Int(word & max_repeats) } else { 1 }
}

// The group in which just the seconds before `end` are set.
pub fn set_before(end: Offset) -> Group {
  claim every at in 0..63 { is_set(result, at) == (at < end) } by bits

  (u64(1) << end) - 1
}

pub fn is_set(group: Group, at: Offset) -> Bool { (group >> at) & 1 == 1 }

// Marks each second that differs from the one before it. `follows_set` says whether the last second
// of the previous group is set.
pub fn edges(group: Group, follows_set: Bool) -> Group {
  claim is_set(result, 0) == (is_set(group, 0) != follows_set) by bits
  claim every at in 1..63 {
    is_set(result, at) == (is_set(group, at) != is_set(group, at - 1))
  } by bits

  (group ^ ((group << 1) | u64(follows_set))) & all_set
}

// The number of groups that hold this many seconds. The last may be partly used.
pub fn groups_for(seconds: Size) -> Size {
  claim seconds <= result * group_size < seconds + group_size

  seconds.ceil_div(group_size)
}
