// The third pass, which copies out the pairs that the result has.

part of rows

// Pairs to copy from. The first `count` are real, and `flip` is all set if their seconds are to be
// inverted.
type Source { runs: [u32], literals: [u32], has_eras: Bool, eras: [u32], count: Size, flip: u32 }

// Pairs that have these words, and lie in the same eras as the mask's.
inline fn Source.over(mask: Pairs, runs: [u32], literals: [u32], flip: u32) -> Source {
  Source { runs, literals, has_eras: mask.has_eras(), eras: mask.eras, count: mask.count, flip }
}

inline fn splice(
  marks: [Marks],
  places: [u32],
  resolved: Source,
  stretches: Source,
  edit output: Draft,
) {
  spec plan = plan_of(marks, places, resolved, stretches)
  spec whole = plan.spliced(64 * marks.size)

  require resolved.runs.size == resolved.literals.size
  require stretches.runs.size == stretches.literals.size
  proved require plan.fits(), whole.size == output.count
  proved require resolved.can_follow(output, 0), stretches.can_follow(output, 0)
  claim output.count == old output.count, resolved.can_follow(output, whole.size)
  claim listed(output, whole.size) == whole

  var written = 0
  for number, block in marks {
    invariant 0 <= written <= whole.size, listed(output, written) == plan.spliced(64 * number)

    // Kept pairs that follow one another are copied together, when a gap or a stretch stops them.
    var kept = block.kept, stops = block.stretches | ((block.kept <<% 1) & ~block.kept)
    spec var next = 0
    while stops != 0 {
      // The stops before bit `next` are done, with all the kept pairs before them.
      invariant are_left(block, kept, stops, next)
      invariant 0 <= written <= whole.size, listed(output, written) == plan.written(number, next)
      invariant output.count == whole.size, resolved.can_follow(output, written)
      decreases 64 - next

      proof reach_stop(plan, number, kept, stops, next)
      bit = stops.trailing_zeros()
      stop = 64 * number + bit
      spec next = bit + 1
      proof spliced_grows(plan, stop, 64 * marks.size)
      due = kept & ~stops & (stops - 1)
      kept ^= due
      stops &= stops - 1
      resolved.copy_to(edit output, written, stop - due.count_ones(), due.count_ones())
      written += due.count_ones()

      // Copying nothing takes less time than guessing whether there's something to copy.
      start = Int(pairs_through(places[stop]))
      length = (Int(pairs_before(places[stop + 1])) - start) * Int((block.stretches >> bit) & 1)
      prove length
        == if has_stretch(marks, stop) { pairs_before(places[stop + 1]) - start } else { 0 }
      prove 0 <= length, start + length + lanes <= stretches.runs.size
      prove plan.stretch(stop) == stretches.list()[start..start + length]
      stretches.copy_to(edit output, written, start, length)
      written += length
    }

    proof reach_stop(plan, number, kept, stops, next)
    proof spliced_grows(plan, 64 * (number + 1), 64 * marks.size)
    rest = kept.count_ones()
    if rest > 0 {
      resolved.copy_to(edit output, written, 64 * (number + 1) - rest, rest)
    }

    written += rest
  }
}

// Copies `count` pairs, from the one at `start` on, to follow the first `at` of the output.
inline fn Source.copy_to(self, edit output: Draft, at: Int, start: Int, count: Int) {
  proved require @runs.size == @literals.size, 0 <= count
  proved require 0 <= at, at + count <= output.count
  proved require 0 <= start, start + count + lanes <= @runs.size
  proved require @can_follow(output, at), count == 0 or start + count <= @count
  claim output.count == old output.count, @can_follow(output, at + count)
  claim listed(output, at + count) == listed(old output, at) + @list()[start..start + count]

  // Eras have no padding to read a row from.
  if @has_eras and count > 0 { output.eras.extend(@eras[start..start + count]) }
  output.write((edit runs, edit literals) => @copy_rows(edit runs, edit literals, at, start, count))
}

// Copies their words in one or more whole rows, so it overwrites up to a row after them.
inline fn Source.copy_rows(
  self,
  edit runs: [u32],
  edit literals: [u32],
  at: Int,
  start: Int,
  count: Int,
) {
  proved require runs.size == literals.size, @runs.size == @literals.size, 0 <= count
  proved require 0 <= at, at + count + lanes <= runs.size
  proved require 0 <= start, start + count + lanes <= @runs.size

  var done = 0
  loop {
    invariant every k in 0..at {
      runs[k] == (old runs)[k] and literals[k] == (old literals)[k]
    }

    invariant every k in at..at + done {
      runs[k] == @runs[start + k - at] ^ (@flip & 1)
        and literals[k] == @literals[start + k - at] ^ @flip
    }

    decreases count - done

    from_runs = @runs[start + done..start + done + lanes]
    from_literals = @literals[start + done..start + done + lanes]
    var row_runs: Row = [0; lanes], row_literals: Row = [0; lanes]
    for k in 0..lanes { row_runs[k] = from_runs[k] ^ (@flip & 1) }
    for k in 0..lanes { row_literals[k] = from_literals[k] ^ @flip }
    runs[at + done..at + done + lanes].copy_from(row_runs)
    literals[at + done..at + done + lanes].copy_from(row_literals)
    done += lanes
    if done >= count { break }
  }
}
