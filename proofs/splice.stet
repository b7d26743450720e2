// What `splice` writes, and the lemmas for its proof.

part of rows

// The pair that these words stand for. Padding gives one that no valid list has.
spec fn pair_of(era: Int, run: u32, literal: u32) -> Pair {
  if word.spec_end_of(run) < word.era_groups {
    pairs.unpacked(era, run, literal)
  } else {
    Pair { group: -1, fill: all_clear, literal }
  }
}

// The first `count` pairs that have been written.
spec fn listed(output: Draft, count: Int) -> [Pair] {
  opaque

  require 0 <= count <= output.count
  claim result.size == count
  claim every at in 0..count {
    result[at] == pair_of(era_in(output.eras, at), output.runs()[at], output.literals()[at])
  }

  range_list(0, count)
    .map(at => pair_of(era_in(output.eras, at), output.runs()[at], output.literals()[at]))
}

spec fn flipped(runs: [u32], literals: [u32], eras: [u32], flip: u32) -> [Pair] {
  opaque

  claim result.size == min(runs.size, literals.size)
  claim every at in 0..result.size {
    result[at] == pair_of(era_in(eras, at), runs[at] ^ (flip & 1), literals[at] ^ flip)
  }

  range_list(0, min(runs.size, literals.size))
    .map(at => pair_of(era_in(eras, at), runs[at] ^ (flip & 1), literals[at] ^ flip))
}

spec fn Source.list(self) -> [Pair] { flipped(@runs, @literals, @eras, @flip) }

// Whether the source's pairs can follow the `written` ones. Either each pair of both has its era,
// or neither has any.
spec fn Source.can_follow(self, output: Draft, written: Int) -> Bool {
  @has_eras == output.has_eras
    and if @has_eras {
      @count <= @eras.size and output.eras.size == written
    } else {
      @eras.size == 0 and output.eras.size == 0
    }
}

spec fn is_kept(marks: [Marks], i: Int) -> Bool {
  0 <= i < 64 * marks.size and has_bit(marks[i / 64].kept, i % 64)
}

spec fn has_stretch(marks: [Marks], i: Int) -> Bool {
  0 <= i < 64 * marks.size and has_bit(marks[i / 64].stretches, i % 64)
}

// All that `splice` is given.
spec data Plan {
  marks: [Marks],
  places: [u32],
  resolved: [Pair],
  stretches: [Pair],
  left_count: Int,
  right_count: Int,
}

spec fn plan_of(marks: [Marks], places: [u32], resolved: Source, stretches: Source) -> Plan {
  Plan {
    marks,
    places,
    resolved: resolved.list(),
    stretches: stretches.list(),
    left_count: resolved.count,
    right_count: stretches.count,
  }
}

// The number of left pairs, with the padding that fills their last row.
spec fn Plan.count(self) -> Int { @places.size - lanes - 1 }

// The right pairs that a left run lets through.
spec fn Plan.stretch(self, i: Int) -> [Pair] {
  if not has_stretch(@marks, i) or i + 1 >= @places.size { return [] }
  start = Int(spec_pairs_through(@places[i]))
  end = Int(spec_pairs_before(@places[i + 1]))
  if start <= end <= @stretches.size { @stretches[start..end] } else { [] }
}

// The result for the first `count` left pairs. It's `splice`, a pair at a time.
spec fn Plan.spliced(self, count: Int) -> [Pair] {
  opaque

  decreases count

  if count <= 0 { return [] }
  i = count - 1
  kept = if is_kept(@marks, i) and i < @resolved.size { [@resolved[i]] } else { [] }
  @spliced(i) + @stretch(i) + kept
}

// Only the first `count` left pairs have marks, only real pairs are copied, and a row can be read
// from wherever they point.
spec fn Plan.fits(self) -> Bool {
  count = @count()
  0 <= @left_count < count
    and count + lanes <= @resolved.size
    and (every i in 0..64 * @marks.size {
      if is_kept(@marks, i) { i < @left_count }
    })
    and (every i in 0..64 * @marks.size {
      if has_stretch(@marks, i) {
        i < count
          and spec_pairs_through(@places[i]) <= spec_pairs_before(@places[i + 1]) <= @right_count
      }
    })
    and every i in 0..count + 1 { spec_pairs_through(@places[i]) + lanes <= @stretches.size }
}

// What has been written once the stops before bit `next` of a block have been dealt with.
spec fn Plan.written(self, number: Int, next: Int) -> [Pair] {
  stop = 64 * number + next - 1
  if next == 0 { @spliced(64 * number) } else { @spliced(stop) + @stretch(stop) }
}

spec fn is_stop(block: Marks, k: Int) -> Bool {
  has_bit(block.stretches, k) or (has_bit(block.kept, k - 1) and not has_bit(block.kept, k))
}

// The stops from `next` on are left, and so are the kept pairs from the last stop on.
spec fn are_left(block: Marks, kept: u64, stops: u64, next: Int) -> Bool {
  opaque

  0 <= next <= 64
    and (every k in 0..64 {
      has_bit(kept, k) == (k >= next - 1 and has_bit(block.kept, k))
    })
    and every k in 0..64 { has_bit(stops, k) == (k >= next and is_stop(block, k)) }
}

// The kept pairs before the first stop.
spec fn due_before(kept: u64, stops: u64) -> u64 { kept & ~stops & (stops -% 1) }

proof fn first_stop(kept: u64, stops: u64) {
  spec bit = stops.trailing_zeros()
  spec due = due_before(kept, stops)

  claim (bit == 64) == (stops == 0), stops == 0 or has_bit(stops, bit) by bits
  claim if stops == 0 { due == kept } by bits
  claim every k in 0..64 {
    if k < bit { not has_bit(stops, k) }
  } by bits

  claim every k in 0..64 { has_bit(due, k) == (k < bit and has_bit(kept, k)) } by bits
  claim every k in 0..64 { has_bit(kept ^ due, k) == (k >= bit and has_bit(kept, k)) } by bits
  claim every k in 0..64 {
    has_bit(stops & (stops -% 1), k) == (k > bit and has_bit(stops, k))
  } by bits
}

// If the set bits run up to `end`, their number says where they start.
proof fn trailing_run(due: u64, end: Int) {
  require 0 <= end <= 64
  require every k in 0..64 {
    if has_bit(due, k) { k < end and (k + 1 == end or has_bit(due, k + 1)) }
  }

  claim due.count_ones() <= end by bits
  claim every k in 0..64 { has_bit(due, k) == (end - due.count_ones() <= k < end) } by bits
}

// Between two stops, some pairs are dropped, and then the rest are kept.
proof fn between_stops(plan: Plan, from: Int, first_kept: Int, stop: Int) {
  require 0 <= from <= first_kept <= stop,
    from < stop,
    first_kept == stop or stop <= plan.resolved.size
  require every i in from + 1..stop { not has_stretch(plan.marks, i) }
  require every i in from..stop { is_kept(plan.marks, i) == (i >= first_kept) }
  decreases stop
  claim plan.spliced(stop)
    == plan.spliced(from)
      + plan.stretch(from)
      + if first_kept < stop { plan.resolved[first_kept..stop] } else { [] }

  if from < stop - 1 {
    between_stops(plan, from, min(first_kept, stop - 1), stop - 1)
  }
}

proof fn spliced_grows(plan: Plan, count: Int, more: Int) {
  require 0 <= count <= more
  decreases more
  claim plan.spliced(count).size <= plan.spliced(more).size
  claim if count < more {
    plan.spliced(count).size + plan.stretch(count).size <= plan.spliced(more).size
  }

  if count < more { spliced_grows(plan, count, more - 1) }
}

// Copying the pairs that are due takes the result up to the next stop, or the end of the block.
proof fn reach_stop(plan: Plan, number: Int, kept: u64, stops: u64, next: Int) {
  spec bit = stops.trailing_zeros()
  spec stop = 64 * number + bit
  spec due = due_before(kept, stops)
  spec first = stop - due.count_ones()

  require plan.fits(), 0 <= number < plan.marks.size
  require are_left(plan.marks[number], kept, stops, next)

  claim 0 <= first, next <= bit, (bit == 64) == (stops == 0), stops != 0 or due == kept
  claim if stops != 0 or first < stop { stop < plan.count() }
  claim if first < stop { stop <= plan.left_count }
  claim plan.spliced(stop)
    == plan.written(number, next) + if first < stop { plan.resolved[first..stop] } else { [] }
  claim if stops != 0 {
    are_left(plan.marks[number], kept ^ due, stops & (stops - 1), bit + 1)
  }

  block = plan.marks[number]
  from = max(next - 1, 0)
  unfold are_left(block, kept, stops, next)
  first_stop(kept, stops)
  prove next <= bit

  trailing_run(due, bit)

  if first < stop {
    prove has_bit(due, bit - 1) and has_bit(due, bit - due.count_ones())
    prove is_kept(plan.marks, stop - 1)
  }

  if stops != 0 {
    prove has_stretch(plan.marks, stop) or is_kept(plan.marks, stop - 1)
  }

  if bit > 0 {
    prove every i in 64 * number + from..stop { is_kept(plan.marks, i) == (i >= first) } by {
      prove has_bit(due, i - 64 * number) == (i >= first)
    }

    prove every i in 64 * number + next..stop { not has_stretch(plan.marks, i) }

    between_stops(plan, 64 * number + from, first, stop)
  }
}
