import random
import sim

import ./tests/intervals { largest_size, shifted, span }
import ./tests/plain
import ./tests/samples { Piece, Position, intervals_of, spells }

const year = 365 * 86_400

// The runs and literals that the encoding gives these seconds, worked out a bit at a time.
fn plain_words(bits: [Bool]) -> List<(u32, u32)> {
  var words = List<(u32, u32)>()
  for group in 0..=bits.size / 32 {
    follows_set = bits.get(32 * group - 1) == true
    var literal = u32(0), has_edge = false
    for at in 0..32 {
      is_set = bits.get(32 * group + at) == true
      if is_set { literal += u32(1) << at }
      if is_set != follows_set { has_edge = true }
    }

    if has_edge { words.push((u32(2 * group + Int(follows_set)), literal)) }
  }

  words
}

fn Mask.words(self) -> List<(u32, u32)> {
  List.filled_by(@pairs.count, at => (@pairs.runs()[at], @pairs.literals()[at]))
}

// Comparing the words also shows that they're the fewest, and that nothing is set past the end.
fn expect_same(mask: Mask, bits: [Bool]) {
  expect mask.size == bits.size
  expect mask.words() == plain_words(bits)
  expect mask.count() == plain.count(bits)
  expect mask.windows() == plain.windows(bits, 1)
  expect mask == Mask.from_intervals(mask.size, mask.windows())
}

// Building

test "a mask's words, worked by hand" {
  mask = Mask.from_intervals(400, [span(1, 3), span(125, 320)])
  expect mask.words() == [(2 * 0, 0b110), (2 * 3, 0b111 << 29), (2 * 10 + 1, 0)]
  expect mask.count() == 197 and mask.word_count() == 3
}

test "a mask has just the seconds of its intervals" (end: Position, pieces: List<Piece>) {
  size = end.second()
  intervals = intervals_of(pieces, size)
  mask = Mask.from_intervals(size, intervals)
  bits = plain.from_intervals(size, intervals)
  expect_same(mask, bits)
  for second in -1..=size { expect mask.has(second) == (bits.get(second) == true) }
}

test "every single interval, in masks that end around the edge of a word" {
  size = each(0, 1, 31, 32, 33, 63, 64, 65, 127)
  for start in 0..=size {
    for end in start..=size {
      intervals = [span(start, end)]
      expect_same(Mask.from_intervals(size, intervals), plain.from_intervals(size, intervals))
    }
  }
}

// Intervals that are apart are built in a quicker way, which has to give way wherever they aren't.
test "one odd interval is noticed, wherever it is among many that are apart" {
  size = 4100
  apart = List.filled_by(20, i => span(200 * i + 50, 200 * i + 150))
  expect_same(Mask.from_intervals(size, apart), plain.from_intervals(size, apart))

  at = each(0..20)
  start = apart[at].start
  var intervals = copy apart
  for odd in [span(start, start + 1), span(max(start - 99, 0), start), span(0, size)] {
    intervals[at] = odd
    expect_same(Mask.from_intervals(size, intervals), plain.from_intervals(size, intervals))
  }

  for bad in [span(start, start - 40), span(-1, start), span(start, size + 1)] {
    intervals[at] = bad
    expect Mask.from_intervals(size, intervals) fails _
  }
}

test "empty and full masks of every small size" {
  for size in 0..200 {
    expect_same(Mask.empty(size), List.filled(size, false))
    expect_same(Mask.full(size), List.filled(size, true))
  }
}

test "masks with the same seconds are equal, however the intervals were cut up" {
  whole = Mask.from_intervals(year, [span(10, 500)])
  expect Mask.from_intervals(year, [span(70, 500), span(9, 9), span(10, 70), span(80, 90)]) == whole
  expect Mask.from_intervals(year + 1, [span(10, 500)]) != whole
}

test "an interval that's backward or outside the mask is refused" {
  expect Mask.from_intervals(9, [span(0, 9), span(5, 4)]) fails :backward(Interval { start: 5, .. })
  expect Mask.from_intervals(9, [span(-1, 4)]) fails :outside(_)
  expect Mask.from_intervals(9, [span(4, 10)]) fails :outside(_)
  expect Mask.from_intervals(9, [span(Int.min_value(), Int.max_value())]) fails :outside(_)
  expect "{BadInterval.backward(span(5, 4))}" == "the interval 5..4 ends before it starts"
  expect "{BadInterval.outside(span(4, 10))}" == "the interval 4..10 reaches outside the mask"
}

test "backward comes before outside, and an empty interval has to be inside too" {
  expect Mask.from_intervals(1000, [span(2000, 1500)]) fails :backward(_)
  expect Mask.full(1000).first_fit(1, span(2000, 1500)) fails :period(:backward(_))
  expect Mask.from_intervals(1000, [span(1000, 1000)]) == Mask.empty(1000)
  expect Mask.from_intervals(1000, [span(1001, 1001)]) fails :outside(_)
}

test "the largest mask takes a few words" {
  mask = Mask.from_intervals(largest_size, [span(100, largest_size - 1)])
  expect mask.word_count() == 3 and mask.count() == largest_size - 101
  expect mask.has(largest_size - 2) and not mask.has(largest_size - 1)
  expect not mask.has(Int.max_value()) and not mask.has(Int.min_value())
}

// Windows

test "windows cover just the set seconds, and never touch" (end: Position, pieces: List<Piece>) {
  size = end.second()
  intervals = intervals_of(pieces, size)
  windows = Mask.from_intervals(size, intervals).windows()
  expect plain.from_intervals(size, windows) == plain.from_intervals(size, intervals)
  expect windows.all(window => window.length() > 0)
  for i in 1..windows.size { expect windows[i - 1].end < windows[i].start }
}

test "a minimum length keeps just the long windows" (end: Position, pieces: List<Piece>) {
  size = end.second()
  intervals = intervals_of(pieces, size)
  mask = Mask.from_intervals(size, intervals)
  bits = plain.from_intervals(size, intervals)

  // Each window is tried at its own length, and at one second more.
  for window in plain.windows(bits, 1) {
    for min_length in [window.length(), window.length() + 1] {
      expect mask.windows(min_length) == plain.windows(bits, min_length)
    }
  }
}

test "a window that crosses words comes back whole" {
  size = each(256, 257, 260)
  start = each(0, 1, 30, 31, 32, 33)
  end = each(34, 63, 64, 65, 96, 97, 255, size)
  mask = Mask.from_intervals(size, [span(start, end)])
  expect mask.windows(end - start) == [span(start, end)]
  expect mask.windows(end - start + 1) == []
}

test "no minimum length gives an empty window" {
  min_length = each(Int.min_value(), -1, 0, 1)
  expect Mask.from_intervals(200, [span(63, 64)]).windows(min_length) == [span(63, 64)]
  expect Mask.empty(200).windows(min_length) == [] and Mask.full(0).windows(min_length) == []
}

test "the largest mask is read without expanding it" {
  expect Mask.full(largest_size).windows(largest_size) == [span(0, largest_size)]
  expect Mask.full(largest_size).windows(Int.max_value()) == []
}

// Combining

fn expect_operations_agree(size: Size, left: [Interval], right: [Interval]) {
  a = Mask.from_intervals(size, left)
  b = Mask.from_intervals(size, right)
  a_bits = plain.from_intervals(size, left)
  b_bits = plain.from_intervals(size, right)
  expect_same(a.intersect(b), plain.intersect(a_bits, b_bits))
  expect_same(a.merge(b), plain.merge(a_bits, b_bits))
  expect_same(a.subtract(b), plain.subtract(a_bits, b_bits))
  expect_same(a.complement(), plain.complement(a_bits))
}

test "each operation agrees with plain arrays" (end: Position, a: List<Piece>, b: List<Piece>) {
  size = end.second()
  expect_operations_agree(size, intervals_of(a, size), intervals_of(b, size))
}

// Gives each group one of four patterns, by a digit of `code` in base 4: clear, set, or one of two
// literals that are each other's opposite, and so combine into runs.
fn patterned(size: Size, code: Int) -> List<Interval> {
  var intervals = List<Interval>()
  for start in 0..size by 32 {
    middle = min(start + 20, size)
    end = min(start + 32, size)
    choices = [span(start, start), span(start, end), span(start, middle), span(middle, end)]
    intervals.push(choices[(code >> (2 * (start / 32))) & 3])
  }

  intervals
}

test "every way that runs and literals can meet in three groups" {
  size = each(65, 95, 96)
  for left in 0..64 {
    for right in 0..64 {
      expect_operations_agree(size, patterned(size, left), patterned(size, right))
    }
  }
}

type Step = intersect(List<Piece>) | merge(List<Piece>) | subtract(List<Piece>) | complement

test "results can be combined again" (end: Position, steps: List<Step>) {
  size = end.second()
  var mask = Mask.full(size), bits = List.filled(size, true)
  for step in steps {
    intervals = match step {
      :intersect(pieces) | :merge(pieces) | :subtract(pieces) => intervals_of(pieces, size)
      :complement => []
    }

    other = Mask.from_intervals(size, intervals)
    other_bits = plain.from_intervals(size, intervals)
    (mask, bits) = match step {
      :intersect(_) => (mask.intersect(other), plain.intersect(bits, other_bits))
      :merge(_) => (mask.merge(other), plain.merge(bits, other_bits))
      :subtract(_) => (mask.subtract(other), plain.subtract(bits, other_bits))
      :complement => (mask.complement(), plain.complement(bits))
    }

    expect_same(mask, bits)
  }
}

test "masks of different sizes are refused, even if their words would line up" {
  expect Mask.full(10).intersect(Mask.full(11)) fails SizeMismatch { left: 10, right: 11 }
  expect Mask.full(11).merge(Mask.full(10)) fails SizeMismatch { left: 11, right: 10 }
  expect Mask.full(0).subtract(Mask.full(year)) fails SizeMismatch { .. }
  message = "{SizeMismatch { left: 10, right: 11 }}"
  expect message == "a mask of 10 seconds can't be combined with one of 11"
}

// Expanding even one of these runs would take weeks.
test "the largest masks are combined without expanding them" {
  third = largest_size / 3
  a = Mask.from_intervals(largest_size, [span(0, 2 * third)])
  b = Mask.from_intervals(largest_size, [span(third, largest_size)])
  expect a.intersect(b).windows() == [span(third, 2 * third)]
  expect a.merge(b) == Mask.full(largest_size)
  expect a.subtract(b).windows() == [span(0, third)]
  expect a.complement().windows() == [span(2 * third, largest_size)]
}

// Many words

test "masks of hundreds of words agree with plain arrays" (seed: Int) {
  var rng = random.new(seed)
  size = rng.below(12_000)
  left = spells(edit rng, size)
  expect_operations_agree(size, left, spells(edit rng, size))

  mask = Mask.from_intervals(size, left)
  bits = plain.from_intervals(size, left)
  for min_length in [30, 31, 32, 33, 64, rng.below(3000)] {
    expect mask.windows(min_length) == plain.windows(bits, min_length)
  }
}

test "masks that have most of their edges in common agree with plain arrays" (seed: Int) {
  var rng = random.new(seed)
  size = rng.below(12_000)
  whole = spells(edit rng, size)
  var part = whole.filter(_ => rng.below(10) > 0)
  if rng.below(2) == 0 and size > 0 {
    second = rng.below(size)
    part.push(span(second, second + 1))
  }

  expect_operations_agree(size, whole, part)
  expect_operations_agree(size, part, whole)
}

// The other mask of each step is on the left as often as on the right, and may be the larger or the
// smaller. Whenever the chain has worn down to less than a page, it's given new edges.
test "results of many pages can be combined again" (seed: Int) {
  var rng = random.new(seed)
  size = 12_000 + rng.below(64)
  var mask = Mask.empty(size), bits = List.filled(size, false)
  for _ in 0..6 {
    if mask.word_count() <= 32 {
      stripes = List.filled_by(100, i => span(120 * i + rng.below(50), 120 * i + 60))
      cut = Mask.from_intervals(size, stripes)
      cut_bits = plain.from_intervals(size, stripes)
      mask = mask.subtract(cut).merge(cut.subtract(mask))
      bits = plain.merge(plain.subtract(bits, cut_bits), plain.subtract(cut_bits, bits))
    }

    expect mask.word_count() > 32
    intervals = spells(edit rng, size)
    var other = Mask.from_intervals(size, intervals)
    var other_bits = plain.from_intervals(size, intervals)
    if rng.below(2) == 0 {
      swap(edit mask, edit other)
      swap(edit bits, edit other_bits)
    }

    (mask, bits) = match rng.below(4) {
      0 => (mask.intersect(other), plain.intersect(bits, other_bits))
      1 => (mask.merge(other), plain.merge(bits, other_bits))
      2 => (mask.subtract(other), plain.subtract(bits, other_bits))
      else => (mask.complement(), plain.complement(bits))
    }

    expect_same(mask, bits)
  }
}

// A result that seems the same as the larger mask isn't written out, so no change may go unnoticed.
test "a change of one second, or of one whole group, is never lost" {
  size = 4000
  stripes = List.filled_by(20, i => span(200 * i + 40, 200 * i + 160))
  length = each(1, 32, 96)
  for start in 1590..1830 {
    expect_operations_agree(size, stripes, [span(start, start + length)])
    expect_operations_agree(size, stripes, [span(0, start), span(start + length, size)])
  }
}

// Each stripe is one pair, so the cuts lie around the edge of every page, near and far.
test "a cut is found wherever it lies among thousands of words" {
  (size, offset) = each((year, 0), (largest_size, 0), (largest_size, (1 << 34) - 64 * 5000))
  stripes = List.filled_by(9000, i => span(offset + 64 * i + 10, offset + 64 * i + 20))
  striped = Mask.from_intervals(size, stripes)
  for page_start in 32..stripes.size - 2 by 32 {
    for stripe in stripes[page_start - 1..page_start + 2] {
      cut = Mask.from_intervals(size, [span(stripe.start + 5, stripe.end + 5)])
      expect cut.intersect(striped).windows() == [span(stripe.start + 5, stripe.end)]
      expect cut.subtract(striped).windows() == [span(stripe.end, stripe.end + 5)]
    }
  }
}

// The seconds are moved to lie across a power of two, where a narrow number would run out.
test "far into a mask, the answers are the same as at its start" (seed: Int) {
  var rng = random.new(seed)
  length = 2 + rng.below(4000)
  offset = (1 << (30 + rng.below(8))) - length - 1 + rng.below(2) * rng.below(length)
  size = if rng.below(4) == 0 { largest_size } else { offset + length + rng.below(2) }
  left = spells(edit rng, length)
  right = spells(edit rng, length)
  a = Mask.from_intervals(size, shifted(left, offset))
  b = Mask.from_intervals(size, shifted(right, offset))
  a_bits = plain.from_intervals(length, left)
  b_bits = plain.from_intervals(length, right)
  expect_same_at(offset, a, a_bits)
  expect_same_at(offset, a.intersect(b), plain.intersect(a_bits, b_bits))
  expect_same_at(offset, a.merge(b), plain.merge(a_bits, b_bits))
  expect_same_at(offset, a.subtract(b), plain.subtract(a_bits, b_bits))
  expect a.complement().count() == size - plain.count(a_bits)
}

test "the last second counts, in masks that end around the edge of an era" {
  size = (1 << 34) + each(-33, -32, -1, 0, 1, 32)
  stripes = List.filled_by(30, i => span(size - 6000 + 200 * i + 100, size - 6000 + 200 * (i + 1)))
  striped = Mask.from_intervals(size, stripes)
  full = Mask.full(size)
  expect striped.windows(100) == stripes and striped.has(size - 1)
  expect full.intersect(striped) == striped and striped.merge(full) == full
  expect striped.complement().count() == size - 3000
  expect full.windows(size) == [span(0, size)] and full.windows(size + 1) == []
}

test "a window across each of 40 eras' edges" {
  edges = List.filled_by(40, i => (i + 1) * (1 << 34))
  a = Mask.from_intervals(largest_size, edges.map(edge => span(edge - 10, edge + 10)))
  b = Mask.from_intervals(largest_size, edges.map(edge => span(edge, edge + 100)))
  expect a.intersect(b).count() == 400
  expect a.subtract(b).count() == 400 and b.subtract(a).count() == 3600

  merged = a.merge(b)
  expect merged.count() == 4400
  expect merged.windows() == edges.map(edge => span(edge - 10, edge + 100))
  expect merged.windows(110).size == 40 and merged.windows(111) == []
  expect merged.first_fit(110, span(0, largest_size)) == span(edges[0] - 10, edges[0] + 100)
}

fn expect_same_at(offset: Int, mask: Mask, bits: [Bool]) {
  expect mask == Mask.from_intervals(mask.size, shifted(plain.windows(bits, 1), offset))
  expect mask.count() == plain.count(bits)
  for second in 0..bits.size by 37 { expect mask.has(offset + second) == bits[second] }
  for min_length in [1, 100] {
    expect mask.windows(min_length) == shifted(plain.windows(bits, min_length), offset)
  }
}

// Callers

test "an interval's length is exact, up to the largest Int" {
  expect span(10, 25).length() == 15 and span(5, 4).length() == -1
  expect span(-1, Int.max_value() - 1).length() == Int.max_value()
}

const first_hour = Mask.full(3600)

test "a mask can be a constant, and is still there after it's been merged" {
  var all = Mask.from_intervals(3600, [span(10, 20)])
  expect all.merge(first_hour) == first_hour.merge(all)
  expect all.count() == 10 and first_hour.count() == 3600
  all = all.merge(first_hour)
  expect all == first_hour
}

// Size

test "a mask's words follow its edges" (end: Position, left: List<Piece>, right: List<Piece>) {
  // The unit is 8 bytes, and README.md promises 16 for each window, or 24 in the longest masks.
  (size, words_per_window) = each((end.second(), 2), (largest_size, 3))
  a = Mask.from_intervals(size, intervals_of(left, size))
  b = Mask.from_intervals(size, intervals_of(right, size))
  expect a.word_count() <= words_per_window * a.windows().size
  for combined in [a.intersect(b), a.merge(b), a.subtract(b)] {
    expect combined.word_count() <= words_per_window * combined.windows().size
    expect combined.word_count() <= a.word_count() + b.word_count()
  }
}

test "windows that are far apart take 16 bytes each, or 24 in the longest masks" {
  (size, bytes_per_window) = each((year, 16), ((1 << 34) - 1, 16), (1 << 34, 24))
  stripes = List.filled_by(each(0, 1, 1000), i => span(200 * i + 40, 200 * i + 160))
  built = Mask.from_intervals(size, stripes)
  sorted = Mask.from_intervals(size, stripes.reversed())
  for mask in [built, sorted, built.intersect(Mask.full(size)), built.complement().complement()] {
    expect 8 * mask.word_count() == bytes_per_window * stripes.size
  }
}

// This adds up all that a call allocates, with its scratch space and the lists that it outgrows.
test "what a call allocates follows the windows, and not the seconds" {
  count = 1000
  spacing = each(200, year / count, (1 << 33) / count, largest_size / count)
  size = count * spacing
  early = List.filled_by(count, i => span(spacing * i + 10, spacing * i + spacing / 2))
  late = shifted(early, spacing / 3).reversed()
  (a, b) = (Mask.from_intervals(size, early), Mask.from_intervals(size, late))
  allocated = [
    allocated_by(() => Mask.from_intervals(size, early).count()),
    allocated_by(() => Mask.from_intervals(size, late).count()),
    allocated_by(() => a.intersect(b).count()),
    allocated_by(() => a.merge(b).count()),
    allocated_by(() => a.subtract(b).count()),
    allocated_by(() => a.complement().count()),
    allocated_by(() => a.windows().size),
    allocated_by(() => a.windows(min_length: 50).size),
  ]

  expect allocated.all(bytes => bytes <= 100 * count)
  expect allocated_by(() => a.count() + Int(a.has(10))) == 0
  expect allocated_by(() => Int(a.first_fit(spacing, span(0, size)) is none)) == 0
}

// No window of one mask touches one of the other, so each result has all the edges of both.
test "shuffled intervals, and the largest results, stay within the same memory" {
  count = 1000
  spacing = each(200, year / count, largest_size / count)
  size = count * spacing
  early = List.filled_by(count, i => span(spacing * i + 10, spacing * i + spacing / 4))
  var late = shifted(early, spacing / 2), rng = random.new(1)
  rng.shuffle(edit late)
  var a = Mask.from_intervals(size, early)
  b = Mask.from_intervals(size, late)
  (not_a, not_b) = (a.complement(), b.complement())
  allocated = [
    allocated_by(() => Mask.from_intervals(size, late).count()),
    allocated_by(() => not_a.intersect(not_b).count()),
    allocated_by(() => not_a.subtract(b).count()),
    // This gives `a` away, so that a caller's copy of it isn't counted.
    allocated_by(() => replace(edit a, Mask.empty(0)).merge(b).count()),
  ]

  expect allocated.all(bytes => bytes <= 100 * count)
}

test "merging in what a large mask covers doesn't copy it" (seed: Int) {
  var rng = random.new(seed)
  size = [year, largest_size][rng.below(2)]
  var all = Mask.from_intervals(size, List.filled_by(500, i => span(200 * i + 40, 200 * i + 160)))
  one = all.intersect(Mask.from_intervals(size, shifted(spells(edit rng, 2000), rng.below(99_000))))
  allocated = sim.bytes_allocated(() => { all = replace(edit all, Mask.empty(0)).merge(one) })
  expect all.count() == 500 * 120
  expect allocated < 8 * all.word_count() / 2
}

fn allocated_by<E>(call: fn() -> Int fails E) -> Int fails E {
  sim.bytes_allocated(() => { expect call() > 0 })
}
