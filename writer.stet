// Writes a mask's pairs one at a time, from the start.

import ./model { Pair, largest_group }
import ./pairs { Draft, Pairs }
import ./word { all_clear, era_groups }

pub type Writer {
  pub readonly has_eras: Bool,
  fill: u32 = all_clear,  // of the run that follows the last literal
  runs: List<u32> = [],
  literals: List<u32> = [],
  eras: List<u32> = [],
  pub readonly list: ProofOnly<List<Pair>> = proof_only([]),
}
  claim model.is_valid(@list), @fill == model.carried_fill(@list, @list.size)
  claim @runs.size == @list.size, @literals.size == @list.size
  claim @eras.size == if @has_eras { @list.size } else { 0 }
  claim every at in 0..@list.size {
    @list[at] == pairs.unpacked(if @has_eras { @eras[at] } else { 0 }, @runs[at], @literals[at])
      and word.end_of(@runs[at]) < era_groups
  }

pub spec fn Writer.last_group(self) -> Int { model.group_before(@list, @list.size) }

pub fn Writer.new(has_eras: Bool) -> Writer {
  claim result.has_eras == has_eras, result.list.size == 0

  Writer { has_eras }
}

// Adds a later group than the last one. The groups between them carry on from that one's last
// second, and this one is left out if it does so too.
pub inline fn Writer.add(edit self, group: Size, seconds: u32) {
  proved require @last_group() < group <= largest_group, @has_eras or group < era_groups
  claim @has_eras == old @has_eras, @list == model.added(old @list, group, seconds)

  if seconds == @fill { return }
  @list = proof_only(model.added(@list, group, seconds))
  @runs.push(word.run(@fill, group % era_groups))
  @literals.push(seconds)
  if @has_eras { @eras.push(u32(group / era_groups)) }
  @fill = word.fill_after(seconds)
}

pub fn Writer.finish(self) -> Pairs {
  claim result.list() == @list, result.has_eras() == @has_eras
  claim if model.carried_fill(@list, @list.size) == all_clear { result.is_valid() }

  count = @runs.size
  given_literals = @literals[..count]
  var draft = Draft.new(count, @has_eras)
  draft.write((edit runs, edit literals) => {
    runs[..count].copy_from(@runs)
    literals[..count].copy_from(given_literals)
  })

  if @has_eras { draft.eras.extend(@eras) }
  draft.finish()
}
