// Writes a mask's pairs one at a time, from the start.

import ./pairs { Pairs }
import ./word { all_clear, era_groups }

pub type Writer {
  has_eras: Bool,
  fill: u32 = all_clear,  // of the run that follows the last literal
  runs: List<u32> = [],
  literals: List<u32> = [],
  eras: List<u32> = [],
}

pub fn Writer.new(has_eras: Bool) -> Writer { Writer { has_eras } }

// Adds a later group than the last one. The groups between them carry on from that one's last
// second, and this one is left out if it does so too.
pub inline fn Writer.add(edit self, group: Size, seconds: u32) {
  if seconds == @fill { return }
  @runs.push(word.run(@fill, group % era_groups))
  @literals.push(seconds)
  if @has_eras { @eras.push(u32(group / era_groups)) }
  @fill = word.fill_after(seconds)
}

pub fn Writer.finish(self) -> Pairs {
  count = @runs.size
  var written = Pairs.written(count, (edit runs, edit literals) => {
    runs[..count].copy_from(@runs)
    literals[..count].copy_from(@literals)
  })

  if @has_eras { written.set_eras(@eras) }
  written
}
