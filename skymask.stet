// Masks with a bit for each second, which stay compressed while they're combined.
//
// A mask is a word-aligned run-length bitmap, in the encoding that word.stet describes. The time
// and memory of each call follow the number of words, and not the number of seconds.

pub module

import ./combine { combine }
import ./word { Group, all_clear, all_set, group_size }
import ./writer { Writer }

// The seconds from `start` up to `end`, which isn't included.
pub data Interval { start: Int, end: Int }

pub fn Interval.length(self) -> Int { @end - @start }

// A set of the seconds in 0..size. Two masks are == if they have the same size and seconds.
//
// The words stand for just enough groups to hold `size` seconds. Any bits of the last group that
// lie past the end are clear, so no operation has to treat that group specially.
pub type Mask { pub readonly size: Size, words: List<u64> }

Mask is Equal

// Each case has the first interval that was refused.
pub type BadInterval = backward(Interval) | outside(Interval)

BadInterval is Shown {
  fn text(self) -> Text {
    match self {
      :backward(bad) => "the interval {bad.start}..{bad.end} ends before it starts"
      :outside(bad) => "the interval {bad.start}..{bad.end} reaches outside the mask"
    }
  }
}

// Two masks can only be combined if they have the same size.
pub data SizeMismatch { left: Size, right: Size }

SizeMismatch is Shown {
  fn text(self) -> Text {
    "a mask of {@left} seconds can't be combined with one of {@right}"
  }
}

// A mask in which no second is set.
pub fn Mask.empty(size: Size) -> Mask { from_sorted(size, []) }

// A mask in which every second is set.
pub fn Mask.full(size: Size) -> Mask { from_sorted(size, [Interval { start: 0, end: size }]) }

// A mask of the seconds that lie in any of the intervals. They may be in any order, and may
// overlap, touch or be empty.
pub fn Mask.from_intervals(size: Size, intervals: [Interval]) -> Mask fails BadInterval {
  claim succeeds == intervals.all(given => 0 <= given.start <= given.end <= size)
  claim if succeeds { result.size == size }

  var is_sorted = true, previous_start = 0
  for interval in intervals {
    if interval.end < interval.start { fail :backward(interval) }
    if interval.start < 0 or interval.end > size { fail :outside(interval) }
    if interval.start < previous_start { is_sorted = false }
    previous_start = interval.start
  }

  if is_sorted { return from_sorted(size, intervals) }
  var sorted = copy intervals
  sorted.sort_by_int(interval => interval.start)
  from_sorted(size, sorted)
}

// The intervals have to lie inside the mask, and be sorted by their starts.
fn from_sorted(size: Size, intervals: [Interval]) -> Mask {
  claim result.size == size

  // The group at `open_at` isn't written yet, because a later interval may add to it.
  var output = Writer.new(), open_at = 0, open: Group = all_clear
  var covered_until = 0
  for interval in intervals {
    start = max(interval.start, covered_until)
    if start >= interval.end { continue }
    covered_until = interval.end

    first = start / group_size
    if first > open_at {
      output.add_group(open)
      output.add_run(all_clear, first - open_at - 1)
      open = all_clear
    }

    from_start = all_set ^ word.set_before(start % group_size)
    until_end = word.set_before(interval.end % group_size)
    open_at = interval.end / group_size
    if open_at == first {
      open |= from_start & until_end
    } else {
      output.add_group(open | from_start)
      output.add_run(all_set, open_at - first - 1)
      open = until_end
    }
  }

  group_count = word.groups_for(size)
  if open_at < group_count {
    output.add_group(open)
    output.add_run(all_clear, group_count - open_at - 1)
  }

  Mask { size, words: output.finish() }
}

// The seconds that are set in both masks.
pub fn Mask.intersect(self, other: Mask) -> Mask fails SizeMismatch {
  claim if @size == other.size { succeeds and result.size == @size } else { fails }

  check_sizes(self, other)
  Mask { size: @size, words: combine(:intersect, @words, other.words) }
}

// The seconds that are set in either mask.
pub fn Mask.merge(self, other: Mask) -> Mask fails SizeMismatch {
  claim if @size == other.size { succeeds and result.size == @size } else { fails }

  check_sizes(self, other)
  Mask { size: @size, words: combine(:merge, @words, other.words) }
}

// The seconds that are set in this mask and not in the other.
pub fn Mask.subtract(self, other: Mask) -> Mask fails SizeMismatch {
  claim if @size == other.size { succeeds and result.size == @size } else { fails }

  check_sizes(self, other)
  Mask { size: @size, words: combine(:subtract, @words, other.words) }
}

// The seconds of 0..size that aren't set.
pub fn Mask.complement(self) -> Mask {
  claim result.size == @size

  Mask { size: @size, words: combine(:subtract, Mask.full(@size).words, @words) }
}

fn check_sizes(left: Mask, right: Mask) fails SizeMismatch {
  if left.size != right.size { fail SizeMismatch { left: left.size, right: right.size } }
}

// Whether a second is set. One outside the mask never is. This walks the words from the start, so
// read many seconds with `windows`.
pub fn Mask.has(self, second: Int) -> Bool {
  if not (0 <= second < @size) { return false }
  var groups_to_skip = second / group_size
  for stored in @words {
    groups_to_skip -= word.repeats_of(stored)
    if groups_to_skip < 0 {
      return word.is_set(word.group_of(stored), second % group_size)
    }
  }

  panic("a mask's words cover all of its seconds")
}

// The number of seconds that are set.
pub fn Mask.count(self) -> Int {
  @words.sum(stored => word.group_of(stored).count_ones() * word.repeats_of(stored))
}

// Each unbroken stretch of set seconds that's at least `min_length` long, in order.
pub fn Mask.windows(self, min_length: Int = 1) -> List<Interval> {
  claim every window in result { window.end - window.start >= min_length }

  // `start` is where the latest window began. It's still open if the second before `at` is set.
  var found = List<Interval>(), at = 0, start = 0, is_open = false
  for stored in @words {
    // A run can only have an edge at its first second, so its first group stands for all of it.
    var edges = word.edges(word.group_of(stored), is_open)
    while edges != 0 {
      edge = at + edges.trailing_zeros()
      edges &= edges - 1
      if not is_open {
        start = edge
      } else if edge - start >= min_length {
        found.push(Interval { start, end: edge })
      }

      is_open = not is_open
    }

    at += word.repeats_of(stored) * group_size
  }

  if is_open and @size - start >= min_length { found.push(Interval { start, end: @size }) }
  found
}

// The compressed size, in words of eight bytes.
pub fn Mask.word_count(self) -> Size { @words.size }
