// Stores a mask's words: all of its runs, and then all of its literals.
//
// There's a pair for just those groups in which some second differs from the one before it. The
// seconds before a mask and after it count as clear. So equal masks have equal words, however they
// were made, and no operation has to treat the last group specially.

import ./model { Pair }
import ./word { all_clear, era_groups, era_seconds }

// The last pair is followed by this many that are clear, and lie beyond every real one. They end a
// walk, and let it read many pairs at once without testing how many are left.
pub const padding = 40

const padding_run = word.run(all_clear, era_groups)
const padding_era: u32 = 1 << 23

// `eras` has the era of each pair's group, and is empty in a mask that ends within the first era.
pub type Pairs { pub readonly count: Size, words: List<u32>, pub readonly eras: List<u32> }
  claim @words.size == 2 * (@count + padding)
  claim every at in @count..@count + padding { @words[at] == padding_run }
  claim every at in 2 * @count + padding..@words.size { @words[at] == all_clear }
  claim if @spec_has_eras() { @eras.size == @count + 1 and @eras[@count] == padding_era }

Pairs is Equal

// The pair that these words stand for.
pub spec fn unpacked(era: Int, run: u32, literal: u32) -> Pair {
  Pair { group: era * era_groups + word.spec_end_of(run), fill: word.spec_fill_of(run), literal }
}

// The last era stands for all of the padding's.
pub spec fn era_in(eras: [u32], at: Int) -> Int {
  if 0 <= at and 0 < eras.size { eras[min(at, eras.size - 1)] } else { 0 }
}

pub spec fn Pairs.era(self, at: Int) -> Int { era_in(@eras, at) }

pub spec fn Pairs.list(self) -> [Pair] {
  opaque

  claim result.size == @count
  claim every at in 0..@count {
    result[at] == unpacked(@era(at), @runs()[at], @literals()[at])
  }

  range_list(0, @count).map(at => unpacked(@era(at), @words[at], @words[@count + padding + at]))
}

// The list is valid, its last run is clear like the padding's, and no real run ends as padding
// does.
pub spec fn Pairs.is_valid(self) -> Bool {
  model.is_valid(@list())
    and model.carried_fill(@list(), @count) == all_clear
    and every at in 0..@count { word.spec_end_of(@words[at]) < era_groups }
}

// Whether two masks can be combined.
pub spec fn are_alike(left: Pairs, right: Pairs) -> Bool {
  left.is_valid() and right.is_valid() and left.spec_has_eras() == right.spec_has_eras()
}

// Whether a mask of this many seconds needs eras.
pub fn needs_eras(size: Size) -> Bool { size >= era_seconds }

pub fn Pairs.has_eras(self) -> Bool {
  claim result == @spec_has_eras()

  not @eras.is_empty()
}

// The twin of `has_eras`. word.stet says why there are two.
pub spec fn Pairs.spec_has_eras(self) -> Bool { @eras.size > 0 }

// These two include the padding.
pub inline fn Pairs.runs(self) -> [u32] { @words[..@words.size / 2] }
pub inline fn Pairs.literals(self) -> [u32] { @words[@words.size / 2..][..@words.size / 2] }

// The padding's group.
pub spec fn Pairs.end_group(self) -> Int { (@era(@count) + 1) * era_groups }

// The group at which a pair's run ends, which may be the padding's.
pub spec fn Pairs.end(self, at: Int) -> Int {
  if 0 <= at < @count { @list()[at].group } else { @end_group() }
}

// The group at which a pair's run ends, and which its literal holds. `at` may be `count`.
pub inline fn Pairs.group(self, at: Int) -> Int {
  proved require @is_valid(), 0 <= at <= @count
  claim if at < @count { result == @list()[at].group } else { result == @end_group() }
  claim model.group_before(@list(), at) < result <= @end_group()
  claim if at < @count { 0 <= result < @end_group() and result <= model.largest_group }

  era = if @has_eras() { Int(@eras[at]) } else { 0 }
  era * era_groups + Int(word.end_of(@words[at]))
}

// The seconds of a group that lies in the run or the literal of the pair at `at`.
pub inline fn Pairs.seconds(self, at: Int, group: Int) -> u32 {
  proved require @is_valid(), model.falls_at(@list(), group, at)
  claim result == model.seconds(@list(), group), result == model.seconds_at(@list(), group, at)

  proof model.read_at(@list(), group, at)
  if @group(at) == group { @literals()[at] } else { word.fill_of(@runs()[at]) }
}

pub spec fn Pairs.stored_bytes(self) -> Int { 4 * (@words.size + @eras.size) }

// The size without the padding, in units of 8 bytes, which is what a pair takes without its era.
pub fn Pairs.word_count(self) -> Size {
  if @has_eras() { @count + @count.ceil_div(2) } else { @count }
}

// `count` pairs that are still being written. Their padding may be scribbled on until they're
// finished.
pub type Draft {
  pub readonly count: Size,
  pub readonly has_eras: Bool,
  words: List<u32>,
  pub eras: List<u32>,  // of the pairs so far, if they have any
}
  claim @words.size == 2 * (@count + padding)

pub spec fn Draft.runs(self) -> [u32] { @words[..@count + padding] }
pub spec fn Draft.literals(self) -> [u32] { @words[@count + padding..] }

pub inline fn Draft.new(count: Size, has_eras: Bool) -> Draft {
  words = List.filled(2 * (count + padding), all_clear)
  var eras = List<u32>()
  if has_eras { eras.reserve_exact(count + 1) }
  Draft { count, has_eras, words, eras }
}

// Gives `write` all of the runs and all of the literals.
pub inline fn Draft.write(edit self, write: fn(edit [u32], edit [u32])) {
  half = @count + padding
  write(edit @words[..half], edit @words[half..])
}

pub inline fn Draft.finish(take self) -> Pairs {
  proved require @eras.size == if @has_eras { @count } else { 0 }
  claim result.count == @count, result.has_eras() == @has_eras
  claim every at in 0..@count { result.runs()[at] == @runs()[at] }
  claim every at in 0..@count { result.literals()[at] == @literals()[at] }
  claim every at in 0..@count { result.era(at) == era_in(@eras, at) }

  var words = take @words, eras = take @eras
  words[@count..][..padding].fill(padding_run)
  words[2 * @count + padding..][..padding].fill(all_clear)
  if @has_eras { eras.push(padding_era) }
  Pairs { count: @count, words, eras }
}

// A mask's words, in the model's terms. They're the padding's from `count` on.
pub proof fn read_words(mask: Pairs, at: Int) {
  spec run = mask.runs()[at]
  spec literal = mask.literals()[at]

  require mask.is_valid(), 0 <= at < mask.count + padding

  claim word.end_of(run) <= era_groups, (word.end_of(run) < era_groups) == (at < mask.count)
  claim word.fill_of(run) == model.carried_fill(mask.list(), at)
  claim mask.end(at) == mask.era(at) * era_groups + word.end_of(run)
  claim mask.end(at) <= mask.end_group(), (mask.end(at) < mask.end_group()) == (at < mask.count)
  claim if at < mask.count {
    mask.list()[at] == unpacked(mask.era(at), run, literal)
  } else {
    literal == all_clear
  }
}

pub proof fn runs_rise(mask: Pairs, i: Int, j: Int) {
  require mask.is_valid(), 0 <= i <= j < mask.count + padding
  claim mask.end(i) <= mask.end(j), mask.era(i) <= mask.era(j)
  claim if i < j and i < mask.count { mask.end(i) < mask.end(j) }
  claim if mask.era(i) == mask.era(j) {
    word.end_of(mask.runs()[j]) - word.end_of(mask.runs()[i]) == mask.end(j) - mask.end(i)
  }
}
