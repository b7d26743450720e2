// Checks chains of operations on masks of up to 2^56 seconds, whose edges are crowded in some
// places and eras apart in others. No plain array could hold those seconds. So the masks of a chain
// are all cut at the same places, and a plain array has a Bool for each *cell* between two cuts.

import random
import skymask { Interval, Mask }

import ../tests/intervals { largest_size }
import ../tests/plain

const sizes: List<Int> = [100_000, 365 * 86_400, (1 << 34) - 1, 1 << 34, 1 << 37, largest_size]

data Sample { mask: Mask, cells: List<Bool> }

fn main() {
  for seed in 0..2000 { check_chain(seed) }
}

fn check_chain(seed: Int) {
  var rng = random.new(seed)
  cuts = draw_cuts(edit rng)
  var a = draw_sample(edit rng, cuts)
  for _ in 0..5 {
    var b = draw_sample(edit rng, cuts)
    if not b.is_right(cuts) { panic("seed {seed}: a mask was built wrongly") }
    if rng.below(2) == 0 { swap(edit a, edit b) }
    a = match rng.below(4) {
      0 => Sample { mask: a.mask.intersect(b.mask), cells: plain.intersect(a.cells, b.cells) }
      1 => Sample { mask: (copy a.mask).merge(b.mask), cells: plain.merge(a.cells, b.cells) }
      2 => Sample { mask: a.mask.subtract(b.mask), cells: plain.subtract(a.cells, b.cells) }
      else => Sample { mask: a.mask.complement(), cells: plain.complement(a.cells) }
    }

    if not a.is_right(cuts) { panic("seed {seed}: masks were combined wrongly") }
  }
}

// Rising seconds from 0 to the masks' size, in spells. Some spells lie across a power of two, and
// some step by whole groups.
fn draw_cuts(edit rng: random.Rng) -> List<Int> {
  size = sizes[rng.below(sizes.size)]
  var cuts: List<Int> = [0], cut = 0
  for _ in 0..rng.below(12) {
    if rng.below(3) == 0 {
      cut = max(cut, min(size, 1 << rng.below(57)) - rng.below(3000))
    }

    most_steps = 1 << rng.below(if rng.below(4) == 0 { 38 } else { 9 })
    step = if rng.below(4) == 0 { 32 } else { 1 }
    for _ in 0..rng.below(1 << rng.below(10)) {
      cut = min(size, cut + step * (1 + rng.below(most_steps)))
      cuts.push(cut)
    }
  }

  cuts.push(size)
  cuts.dedup()
  cuts
}

fn draw_sample(edit rng: random.Rng, cuts: [Int]) -> Sample {
  var is_set = rng.below(2) == 0, mean_cells = 1
  cells = List.filled_by(cuts.size - 1, _ => {
    if rng.below(100) == 0 { mean_cells = 1 << rng.below(8) }
    if rng.below(mean_cells) == 0 { is_set = not is_set }
    is_set
  })

  var intervals = windows_of(cells, cuts)
  if rng.below(3) == 0 { rng.shuffle(edit intervals) }
  Sample { mask: Mask.from_intervals(cuts[cells.size], intervals), cells }
}

fn windows_of(cells: [Bool], cuts: [Int]) -> List<Interval> {
  plain.windows(cells, 1)
    .map(window => Interval { start: cuts[window.start], end: cuts[window.end] })
}

fn Sample.is_right(self, cuts: [Int]) -> Bool {
  windows = windows_of(@cells, cuts)
  middle = windows.get(windows.size / 2).map(window => window.length()) else 1
  for min_length in [1, 31, 32, 33, 64, middle, middle + 1] {
    expected = windows.filter(window => window.length() >= min_length)
    if @mask.windows(min_length) != expected { return false }
  }

  for at, is_set in @cells {
    if @mask.has(cuts[at]) != is_set or @mask.has(cuts[at + 1] - 1) != is_set { return false }
  }

  @mask.count() == windows.sum(window => window.length())
    and @mask == Mask.from_intervals(cuts[@cells.size], windows)
}
