import random
import skymask { BadFit, Interval, Mask }

import ./intervals { largest_size, shifted, span }
import ./plain
import ./samples { Piece, Position, intervals_of, spells }

fn three_windows() -> Mask {
  Mask.from_intervals(1000, [span(10, 40), span(60, 200), span(990, 1000)])
}

test "a first fit lies in its period, and may begin partway through a window" {
  mask = three_windows()
  expect mask.first_fit(30, span(0, 1000)) == span(10, 40)
  expect mask.first_fit(30, span(11, 1000)) == span(60, 90)
  expect mask.first_fit(30, span(100, 130)) == span(100, 130)
  expect mask.first_fit(30, span(100, 129)) is none
  expect mask.first_fit(10, span(195, 1000)) == span(990, 1000)
  expect mask.first_fit(1, span(70, 70)) is none
  expect Mask.full(0).first_fit(1, span(0, 0)) is none
}

test "a first fit refuses a length below 1, and a period that's backward or outside" {
  mask = three_windows()
  expect mask.first_fit(0, span(0, 1000)) fails :length(0)
  expect mask.first_fit(Int.min_value(), span(50, 40)) fails :length(_)
  expect mask.first_fit(1, span(50, 40)) fails :period(:backward(Interval { start: 50, end: 40 }))
  expect mask.first_fit(1, span(0, 1001)) fails :period(:outside(Interval { start: 0, end: 1001 }))
  for outside in [span(-1, 5), span(1001, 1001), span(Int.min_value(), Int.max_value())] {
    expect mask.first_fit(1, outside) fails :period(:outside(_))
  }

  expect "{BadFit.length(0)}" == "the length 0 is below 1"
  expect "{BadFit.period(:backward(span(50, 40)))}"
    == "the interval 50..40 ends before it starts, so it can't be a period"
}

test "a first fit can reach the last second of the longest masks" {
  size = each((1 << 34) - 1, 1 << 34, largest_size)
  full = Mask.full(size)
  expect full.first_fit(size, span(0, size)) == span(0, size)
  expect full.first_fit(1, span(size - 1, size)) == span(size - 1, size)
  expect full.first_fit(1, span(size, size)) is none
  expect full.first_fit(Int.max_value(), span(1, size)) is none
  expect Mask.empty(size).first_fit(1, span(0, size)) is none
}

test "a first fit starts on a multiple of its step, counted from second 0" {
  mask = Mask.from_intervals(1000, [span(100, 400)])
  expect mask.first_fit(30, span(0, 1000), step: 60) == span(120, 150)
  expect mask.first_fit(30, span(120, 1000), step: 60) == span(120, 150)
  expect mask.first_fit(30, span(130, 1000), step: 60) == span(180, 210)
  expect mask.first_fit(30, span(130, 209), step: 60) is none
  expect mask.first_fit(30, span(0, 1000), step: 7) == span(105, 135)
  expect mask.first_fit(30, span(0, 1000), step: 1) == span(100, 130)
  expect mask.first_fit(30, span(0, 1000)) == span(100, 130)
  expect Mask.full(1000).first_fit(30, span(0, 1000), step: 60) == span(0, 30)
}

test "a first fit refuses a step below 1, after its other faults" {
  mask = three_windows()
  expect mask.first_fit(30, span(0, 1000), step: 0) fails :step(0)
  expect mask.first_fit(30, span(0, 1000), step: -60) fails :step(-60)
  expect mask.first_fit(30, span(70, 70), step: Int.min_value()) fails :step(_)
  expect mask.first_fit(0, span(0, 1000), step: 0) fails :length(0)
  expect mask.first_fit(30, span(0, 1001), step: 0) fails :period(_)
  expect "{BadFit.step(-60)}" == "the step -60 is below 1"
}

test "a first fit's step may be as large as an Int" {
  full = Mask.full(largest_size)
  last = largest_size - 1
  expect full.first_fit(1, span(1, largest_size), step: last) == span(last, largest_size)
  for step in [largest_size, Int.max_value() - 1, Int.max_value()] {
    expect full.first_fit(30, span(0, largest_size), step) == span(0, 30)
    expect full.first_fit(30, span(1, largest_size), step) is none
    expect full.first_fit(1, span(last, largest_size), step) is none
  }
}

test "first fits agree with plain arrays" (end: Position, pieces: List<Piece>, until: Position) {
  size = end.second()
  intervals = intervals_of(pieces, size)
  mask = Mask.from_intervals(size, intervals)
  bits = plain.from_intervals(size, intervals)
  period_end = min(until.second(), size)
  for start in 0..=period_end {
    for length in [1, 3, 4, 32, 70] {
      period = span(start, period_end)
      expect mask.first_fit(length, period) == plain.first_fit(bits, length, period)
    }
  }
}

// Each window is tried at its own length, and at one second more.
test "first fits among hundreds of words agree with plain arrays, in any era" (seed: Int) {
  var rng = random.new(seed)
  size = rng.below(6000)
  offset = [0, (1 << 34) - size / 2, largest_size - size][rng.below(3)]
  intervals = spells(edit rng, size)
  mask = Mask.from_intervals(offset + size, shifted(intervals, offset))
  bits = plain.from_intervals(size, intervals)
  for window in plain.windows(bits, 1) {
    period = span(rng.below(window.start + 2), size - rng.below(size - window.end + 2))
    if period.end < period.start { continue }
    for length in [window.length(), window.length() + 1] {
      found = mask.first_fit(length, span(offset + period.start, offset + period.end))
      expect found.map(fit => span(fit.start - offset, fit.end - offset))
        == plain.first_fit(bits, length, period)
    }
  }
}

// The seconds are moved by a multiple of the step, so that the same ones are round.
test "first fits with a step agree with plain arrays, in any era" (seed: Int) {
  var rng = random.new(seed)
  size = rng.below(6000)
  step = 1 + rng.below(1 << rng.below(12))
  offset = [0, (1 << 34) - size / 2, largest_size - size][rng.below(3)] / step * step
  intervals = spells(edit rng, size)
  mask = Mask.from_intervals(offset + size, shifted(intervals, offset))
  bits = plain.from_intervals(size, intervals)
  for _ in 0..20 {
    length = 1 + rng.below(1 << rng.below(9))
    start = rng.below(size + 1)
    end = start + rng.below(size - start + 1)
    found = mask.first_fit(length, span(offset + start, offset + end), step)
    expect found.map(fit => span(fit.start - offset, fit.end - offset))
      == plain.first_fit(bits, length, span(start, end), step)
  }
}
