// What `resolve` works out, and the lemmas for its proof.

part of rows

spec fn word_at(words: [u32], at: Int) -> u32 {
  if 0 <= at < words.size { words[at] } else { 0 }
}

// Whether a left run lets the right mask through.
spec fn is_open(operation: Operation, run: u32) -> Bool { (run ^ operation.left_flip) & 1 == 1 }

// All that `resolve` is given. Its methods work out one left pair at a time.
spec data Located {
  operation: Operation,
  runs: [u32],
  literals: [u32],
  places: [u32],
  seconds: [u32],
}

spec fn Located.run(self, i: Int) -> u32 {
  run = word_at(@runs, i)
  (run & ~1) | (@operation.apply(run, word_at(@places, i + 1)) & 1)
}

spec fn Located.literal(self, i: Int) -> u32 {
  @operation.apply(word_at(@literals, i), word_at(@seconds, i))
}

spec fn Located.is_kept(self, i: Int) -> Bool { @literal(i) != word.fill_of(@run(i)) }

// The number of right pairs under a left run, and how many of them it lets through.
spec fn Located.under(self, i: Int) -> u32 {
  stretch_length(word_at(@places, i), word_at(@places, i + 1))
}

spec fn Located.length(self, i: Int) -> u32 {
  if is_open(@operation, word_at(@runs, i)) { @under(i) } else { 0 }
}

spec fn Located.is_unchanged(self, i: Int) -> Bool {
  @literal(i) == word_at(@seconds, i) and @length(i) == @under(i)
}

spec fn Located.has_lane(self, i: Int, run: u32, literal: u32, length: u32) -> Bool {
  run == @run(i) and literal == @literal(i) and length == @length(i)
}

// The number of pairs in the result, for the first `count` left pairs.
spec fn Located.total(self, count: Int) -> Int {
  opaque

  decreases count
  claim result >= 0

  if count <= 0 {
    0
  } else {
    @total(count - 1) + @length(count - 1) + Int(@is_kept(count - 1))
  }
}

// The first `count` left pairs have their words.
spec fn Located.is_written(self, runs: [u32], literals: [u32], count: Int) -> Bool {
  count <= runs.size
    and count <= literals.size
    and every i in 0..count { runs[i] == @run(i) and literals[i] == @literal(i) }
}

// The first `count` left pairs have their marks, and no others have any.
spec fn Located.is_marked(self, marks: [Marks], count: Int) -> Bool {
  opaque

  count <= 64 * marks.size and every i in 0..64 * marks.size {
    is_kept(marks, i) == (i < count and @is_kept(i))
      and has_stretch(marks, i) == (i < count and @length(i) != 0)
  }
}

// Each place is no earlier than those before it.
spec fn do_rise(places: [u32], count: Int) -> Bool {
  opaque

  count < places.size and every i in 0..count {
    spec_pairs_before(places[i]) <= spec_pairs_before(places[i + 1])
  }
}

proof fn later_place(places: [u32], count: Int, i: Int, j: Int) {
  require do_rise(places, count), 0 <= i <= j <= count, count < places.size
  decreases j
  claim pairs_before(places[i]) <= pairs_before(places[j])

  if i < j { later_place(places, count, i, j - 1) }
}

proof fn lane_lengths(operation: Operation, run: u32, length: u32, literal: u32, seconds: u32) {
  spec open = word.fill_of(run ^ operation.left_flip)

  claim length & open == if is_open(operation, run) { length } else { 0 } by bits
  claim ((literal ^ seconds) | (length & ~open) == 0)
    == (literal == seconds and length & open == length) by bits
}

proof fn no_marks(located: Located, marks: [Marks], count: Int) {
  require 0 <= count <= 64 * marks.size, every block in marks { block == Marks {} }
  claim located.is_marked(marks, 0)
}

proof fn total_of_row(located: Located, i: Int, kept: u16, lengths: Row, count: Int) {
  require 0 <= i, 0 <= count <= lanes
  require every k in 0..lanes { has_bit(kept, k) == located.is_kept(i + k) }
  require every k in 0..lanes { lengths[k] == located.length(i + k) }
  decreases count
  claim located.total(i + count)
    == located.total(i) + ones_below(kept, count) + lengths[..count].sum()
  claim ones_below(kept, lanes) == kept.count_ones() by bits

  if count > 0 {
    total_of_row(located, i, kept, lengths, count - 1)
    one_more_bit(kept, count - 1)
  }
}
