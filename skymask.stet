// Masks with a bit for each second, which stay compressed while they're combined.
//
// A mask is a word-aligned run-length bitmap, in the encoding that word.stet describes. The time
// and memory of each call follow the number of words, and not the number of seconds.

pub module

must only panic explicitly

import ./bookmark { Bookmark }
import ./build
import ./combine { combine }
import ./dead_ends { DeadEnds }
import ./fit { Grid }
import ./model
import ./pairs { Pairs }
import ./proofs/counting
import ./proofs/equality
import ./proofs/finding
import ./read
import ./word { era_seconds, group_size }

part booking, free_time, rules, search, proofs/booking

// The seconds from `start` up to `end`, which isn't included.
pub data Interval { start: Int, end: Int }

// Only an interval that no mask could hold is too long for an Int.
pub fn Interval.length(self) -> Int {
  claim never panics except [too_long]
  claim result == @end - @start

  @end.checked_sub(@start) else too_long(self)
}

fn too_long(interval: Interval) -> never {
  proved require not (Int.min_value() <= interval.end - interval.start <= Int.max_value())

  panic("the interval's length doesn't fit in an Int")
}

// Whether a second lies in any of the intervals.
pub spec fn covers(intervals: [Interval], second: Int) -> Bool {
  any interval in intervals { interval.start <= second < interval.end }
}

// A set of the seconds in 0..size. Two masks are == if they have the same size and seconds.
//
// The pairs aren't shared through a Frozen, since a caller's `const` couldn't hold one.
pub type Mask { pub readonly size: Size, pairs: Pairs }
  claim @pairs.is_valid(), @pairs.has_eras() == pairs.needs_eras(@size)
  // No second past the end is ever set.
  claim every second: Int {
    if second >= @size { not model.is_set(@pairs.list(), second) }
  }

Mask is Equal

// What claims say of a mask's seconds. `has` is proved to give the same answer.
pub spec fn Mask.is_set(self, second: Int) -> Bool { model.is_set(@pairs.list(), second) }

// Each case has the first interval that was refused.
pub type BadInterval = backward(Interval) | outside(Interval)

BadInterval is Shown {
  fn text(self) -> Text {
    match self {
      :backward(bad) => "the interval {bad.start}..{bad.end} ends before it starts"
      :outside(bad) => "the interval {bad.start}..{bad.end} reaches outside the mask"
    }
  }
}

// Two masks can only be combined if they have the same size.
pub data SizeMismatch { left: Size, right: Size }

SizeMismatch is Shown {
  fn text(self) -> Text {
    "a mask of {@left} seconds can't be combined with one of {@right}"
  }
}

// Whether an interval is a whole stretch of set seconds.
pub spec fn Mask.is_window(self, window: Interval) -> Bool {
  window.start < window.end
    and not @is_set(window.start - 1)
    and not @is_set(window.end)
    and every second in window.start..window.end { @is_set(second) }
}

// `==` compares words, which is right because a set of seconds has only one encoding.
pub proof fn equal_means_same_seconds(a: Mask, b: Mask) {
  claim (a == b)
    == (a.size == b.size and every second in 0..a.size { a.is_set(second) == b.is_set(second) })

  if a.size == b.size and every second in 0..a.size { a.is_set(second) == b.is_set(second) } {
    equality.same_seconds(a.pairs.list(), b.pairs.list())
  }
}

// A mask in which no second is set.
pub fn Mask.empty(size: Size) -> Mask {
  claim never panics
  claim terminates
  claim result.size == size
  claim every second: Int { not result.is_set(second) }

  from_sorted(size, [])
}

// A mask in which every second is set.
pub fn Mask.full(size: Size) -> Mask {
  claim never panics
  claim terminates
  claim result.size == size
  claim every second: Int { result.is_set(second) == (0 <= second < size) }

  from_sorted(size, [Interval { start: 0, end: size }])
}

// A mask of the seconds that lie in any of the intervals. They may be in any order, and may
// overlap, touch or be empty.
pub fn Mask.from_intervals(size: Size, intervals: [Interval]) -> Mask fails BadInterval {
  claim never panics
  claim terminates
  claim succeeds == intervals.all(given => 0 <= given.start <= given.end <= size)
  claim if succeeds { result.size == size }
  claim if succeeds {
    every second: Int { result.is_set(second) == covers(intervals, second) }
  }

  // A refusal names the first bad interval, and calls it backward just when it is.
  claim if fails :backward(bad) { is_first_bad(size, intervals, bad) and bad.end < bad.start }
  claim if fails :outside(bad) { is_first_bad(size, intervals, bad) and bad.start <= bad.end }

  // Intervals like the sky's don't go the slow way.
  claim if size < era_seconds and build.have_own_groups(intervals) {
    build.from_sorted never called
  }

  if not pairs.needs_eras(size) and build.are_apart(size, intervals) {
    return Mask { size, pairs: build.from_apart(intervals) }
  }

  var is_sorted = true, previous_start = 0
  for interval in intervals {
    if interval.end < interval.start { fail :backward(interval) }
    if interval.start < 0 or interval.end > size { fail :outside(interval) }
    if interval.start < previous_start { is_sorted = false }
    previous_start = interval.start
  }

  if is_sorted { return from_sorted(size, intervals) }
  var sorted = copy intervals
  sorted.sort_by_int(interval => interval.start)
  from_sorted(size, sorted)
}

spec fn is_first_bad(size: Size, intervals: [Interval], bad: Interval) -> Bool {
  not (0 <= bad.start <= bad.end <= size) and any at in 0..intervals.size {
    intervals[at] == bad and build.are_inside(size, intervals[..at])
  }
}

fn from_sorted(size: Size, intervals: [Interval]) -> Mask {
  proved require build.are_inside(size, intervals), build.are_sorted(intervals)
  claim result.size == size
  claim every second: Int { result.is_set(second) == covers(intervals, second) }

  Mask { size, pairs: build.from_sorted(size, intervals) }
}

// The seconds that are set in both masks.
pub fn Mask.intersect(self, other: Mask) -> Mask fails SizeMismatch {
  claim never panics
  claim terminates
  claim if @size == other.size { succeeds and result.size == @size } else { fails }
  claim if fails SizeMismatch { left, right } { left == @size and right == other.size }
  claim if succeeds {
    every second: Int {
      result.is_set(second) == (@is_set(second) and other.is_set(second))
    }
  }

  check_sizes(self, other)
  Mask { size: @size, pairs: combine(:intersect, @pairs, other.pairs) else @pairs }
}

// The seconds that are set in either mask. It takes this one, so that `all = all.merge(one)` can
// keep a large mask's words if `one` has fewer and adds nothing.
pub fn Mask.merge(take self, other: Mask) -> Mask fails SizeMismatch {
  claim never panics
  claim terminates
  claim if @size == other.size { succeeds and result.size == @size } else { fails }
  claim if fails SizeMismatch { left, right } { left == @size and right == other.size }
  claim if succeeds {
    every second: Int {
      result.is_set(second) == (@is_set(second) or other.is_set(second))
    }
  }

  check_sizes(self, other)
  merged = combine(:merge, @pairs, other.pairs) else return self
  Mask { size: @size, pairs: merged }
}

// The seconds that are set in this mask and not in the other.
pub fn Mask.subtract(self, other: Mask) -> Mask fails SizeMismatch {
  claim never panics
  claim terminates
  claim if @size == other.size { succeeds and result.size == @size } else { fails }
  claim if fails SizeMismatch { left, right } { left == @size and right == other.size }
  claim if succeeds {
    every second: Int {
      result.is_set(second) == (@is_set(second) and not other.is_set(second))
    }
  }

  check_sizes(self, other)
  Mask { size: @size, pairs: combine(:subtract, @pairs, other.pairs) else @pairs }
}

// The seconds of 0..size that aren't set.
pub fn Mask.complement(self) -> Mask {
  claim never panics
  claim terminates
  claim result.size == @size
  claim every second: Int {
    result.is_set(second) == (0 <= second < @size and not @is_set(second))
  }

  full = Mask.full(@size).pairs
  Mask { size: @size, pairs: combine(:subtract, full, @pairs) else full }
}

fn check_sizes(left: Mask, right: Mask) fails SizeMismatch {
  if left.size != right.size { fail SizeMismatch { left: left.size, right: right.size } }
}

// Whether a second is set. One outside the mask never is.
pub fn Mask.has(self, second: Int) -> Bool {
  claim never panics
  claim terminates
  claim result == @is_set(second)

  0 <= second < @size and read.has(@pairs, second)
}

// The number of seconds that are set.
pub fn Mask.count(self) -> Int {
  claim never panics
  claim terminates
  claim result == range_list(0, @size).count(second => @is_set(second))

  proof counting.each_second(@pairs.list(), @size)
  read.count(@pairs)
}

// Each unbroken stretch of set seconds that's at least `min_length` long, in order.
pub fn Mask.windows(self, min_length: Int = 1) -> List<Interval> {
  claim never panics
  claim terminates
  claim every window in result { 0 <= window.start < window.end <= @size }
  claim every window in result { window.end - window.start >= min_length }
  claim every window: Interval {
    result.has(window) == (@is_window(window) and window.end - window.start >= min_length)
  }

  claim every i in 1..result.size { result[i - 1].end < result[i].start }

  // Nobody is sent to observe in a second that isn't set, and with no minimum, none is left out.
  claim every second: Int {
    if covers(result, second) { @is_set(second) }
  }

  claim if min_length <= 1 {
    every second: Int {
      if @is_set(second) { covers(result, second) }
    }
  }

  // Each window takes at most 16 bytes, or 24 in the longest masks.
  claim if min_length <= 1 {
    @word_count() <= result.size * if @size < era_seconds { 2 } else { 3 }
  }

  found = read.windows(@pairs, min_length)
  proof finding.cover(@pairs.list(), @size, min_length, found)
  found
}

// Why a length, a period and a step can't be searched for.
pub type BadFit = length(Int) | period(BadInterval) | step(Int)

BadFit is Shown {
  fn text(self) -> Text {
    match self {
      :length(length) => "the length {length} is below 1"
      :period(bad) => "{bad}, so it can't be a period"
      :step(step) => "the step {step} is below 1"
    }
  }
}

// Whether `length` seconds from `start` lie within the period, and are all set.
pub spec fn Mask.fits(self, length: Int, period: Interval, start: Int) -> Bool {
  period.start <= start <= period.end - length and model.are_set(@pairs.list(), start, length)
}

// The earliest interval of exactly this length that lies within the period, starts on a multiple of
// the step, and has every second set. It may begin partway through a window. A binary search finds
// the period's words, and the rest aren't read.
pub fn Mask.first_fit(self, length: Int, period: Interval, step: Int = 1) -> Interval?
    fails BadFit {
  claim never panics
  claim terminates
  claim succeeds == (length >= 1 and 0 <= period.start <= period.end <= @size and step >= 1)
  claim if fails BadFit(bad) { bad.describes(@size, length, period, step) }
  claim if succeeds and result is some(found) {
    found.end - found.start == length
      and found.start % step == 0
      and period.start <= found.start
      and found.end <= period.end
      and every second in found.start..found.end { @is_set(second) }
  }

  // It's the earliest, and none is missed.
  claim if succeeds {
    every start: Int {
      if @fits(length, period, start) and start % step == 0 {
        result is some(found) and found.start <= start
      }
    }
  }

  if find_bad_fit(@size, length, period, step) is some(bad) { fail bad }
  var bookmark = Bookmark {}
  room = try fit.first_long_window(@pairs, length, period, Grid { step }, edit bookmark)
  Interval { start: room.start, end: room.start + length }
}

// Whether this is the first thing that's wrong with a length, a period and a step.
pub spec fn BadFit.describes(self, size: Size, length: Int, period: Interval, step: Int) -> Bool {
  match self {
    :length(bad) => bad == length and length < 1
    :period(:backward(bad)) => length >= 1 and bad == period and bad.end < bad.start
    :period(:outside(bad)) =>
      length >= 1 and bad == period and bad.start <= bad.end and (bad.start < 0 or bad.end > size)
    :step(bad) =>
      length >= 1 and 0 <= period.start <= period.end <= size and bad == step and bad < 1
  }
}

fn find_bad_fit(size: Size, length: Int, period: Interval, step: Int) -> BadFit? {
  if length < 1 { return :length(length) }
  if period.end < period.start { return :period(:backward(period)) }
  if period.start < 0 or period.end > size { return :period(:outside(period)) }
  if step < 1 { return :step(step) }
  none
}

// The compressed size, in units of 8 bytes. Each is two of the words that word.stet describes.
pub fn Mask.word_count(self) -> Size {
  claim never panics
  claim terminates

  // It leaves out just the padding.
  claim 8 * result <= @pairs.stored_bytes() <= 8 * result + 324

  @pairs.word_count()
}
