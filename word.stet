// The encoding. Seconds are taken in groups of 32, and a mask is a series of 32-bit words, in which
// runs and literals take turns:
//
//   run       31 bits, then v   every second is v, up to the group that those bits number
//   literal   32 bits           that group, with its earliest second in the lowest bit
//
// A run and the literal after it are a *pair*. A run says where it ends and not how long it is, so
// words can be searched, and copied to another mask, without reading the ones before them.

must not panic

pub const group_bits = 5
pub const group_size = 1 << group_bits
pub const all_clear: u32 = 0
pub const all_set: u32 = 0xffff_ffff

// The most seconds that a mask can have, which is the largest `Size`.
pub const largest_size = 1 << 56

// A run numbers its group within an *era* of this many groups, which is 544 years. The spare bits
// leave room for padding (pairs.stet) and for a place (rows.stet).
pub const era_groups = 1 << 29
pub const era_seconds = era_groups * group_size

// README.md gives this number, so the claims that use it mustn't just follow the code.
claim era_seconds == 1 << 34

// Where a run ends. Only padding ends at `era_groups`.
pub type End = Int where 0 <= it <= era_groups

// A position in a group.
pub type Offset = Int where 0 <= it < group_size

// A run of the seconds in `fill`, which is all clear or all set.
pub fn run(fill: u32, end: End) -> u32 {
  claim end_of(result) == end by bits
  claim if fill == all_clear or fill == all_set { fill_of(result) == fill } by bits

  (u32(end) << 1) | (fill & 1)
}

// Whether a group has the second at this position, for claims.
pub spec fn is_set(group: u32, at: Offset) -> Bool { (group >> at) & 1 == 1 }

// Each function that's named `spec_f` is the *twin* of the code `f`, and says what that has to
// give. They're kept apart, so that one slip can't change both. And a `proved require` can only use
// the twin, or a program that says `must not panic` couldn't be released (NOTES.md, rule 8).
pub spec fn spec_end_of(run: u32) -> u32 { run >> 1 }

pub spec fn spec_fill_of(run: u32) -> u32 {
  if run & 1 == 1 { all_set } else { all_clear }
}

pub spec fn spec_fill_after(literal: u32) -> u32 {
  if is_set(literal, 31) { all_set } else { all_clear }
}

// The group at which a run ends, within its era.
pub fn end_of(run: u32) -> u32 {
  claim result == spec_end_of(run)

  run >> 1
}

// What each of a run's groups holds. Negating the bit spreads it over the word.
pub fn fill_of(run: u32) -> u32 {
  claim result == spec_fill_of(run) by bits

  0 -% (run & 1)
}

// The fill of the run after a literal, which carries on from its last second.
pub fn fill_after(literal: u32) -> u32 {
  claim result == spec_fill_after(literal) by bits

  fill_of(literal >> 31)
}

// The group in which just the seconds from `start` on are set.
pub fn set_from(start: Offset) -> u32 {
  claim every at in 0..32 { is_set(result, at) == (at >= start) } by bits

  all_set <<% start
}

// Marks each second that differs from the one before it. `follows_set` says whether the last second
// of the previous group is set.
pub fn edges(group: u32, follows_set: Bool) -> u32 {
  claim is_set(result, 0) == (is_set(group, 0) != follows_set) by bits
  claim every at in 1..32 {
    is_set(result, at) == (is_set(group, at) != is_set(group, at - 1))
  } by bits

  group ^ ((group <<% 1) | u32(follows_set))
}
