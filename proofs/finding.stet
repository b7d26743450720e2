// What's true partway through any search for windows. Both ways of finding them are proved by this.

import ../model { Pair, is_set, is_valid, is_window }
import ../skymask { Interval, covers }
import ../word { all_clear }

// `found` has just the long windows that start before `until`, in order.
pub spec fn has_reached(list: [Pair], min_length: Int, found: [Interval], until: Int) -> Bool {
  opaque

  (every i in 1..found.size { found[i - 1].start < found[i].start })
    and (every window in found { is_long(list, min_length, window) and window.start < until })
    and every window: Interval {
      if is_long(list, min_length, window) and window.start < until { found.has(window) }
    }
}

pub spec fn is_long(list: [Pair], min_length: Int, window: Interval) -> Bool {
  is_window(list, window.start, window.end) and window.end - window.start >= min_length
}

// `found` has all of the long windows and nothing else, in order.
pub spec fn has_all(list: [Pair], min_length: Int, found: [Interval]) -> Bool {
  (every i in 1..found.size { found[i - 1].end < found[i].start })
    and every window: Interval { found.has(window) == is_long(list, min_length, window) }
}

pub proof fn look_inside(list: [Pair], start: Int, end: Int) {
  require is_window(list, start, end)
  claim 0 <= start < end, not is_set(list, start - 1), not is_set(list, end)
  claim is_set(list, start),
    is_set(list, end - 1),
    every second in start..end { is_set(list, second) }
}

pub proof fn start(list: [Pair], min_length: Int) {
  claim has_reached(list, min_length, [], 0)

  prove every window: Interval {
    if is_long(list, min_length, window) { window.start >= 0 }
  } by {
    look_inside(list, window.start, window.end)
  }
}

pub proof fn pass(list: [Pair], min_length: Int, found: [Interval], until: Int, later: Int) {
  require has_reached(list, min_length, found, until), until <= later
  require every window: Interval {
    if is_long(list, min_length, window) { not (until <= window.start < later) }
  }

  claim has_reached(list, min_length, found, later)
}

// Takes in a window if it's long enough. No other long one starts in `until..later`.
pub proof fn take_in(
  list: [Pair],
  min_length: Int,
  found: [Interval],
  until: Int,
  later: Int,
  next: Interval,
) {
  spec longer = if next.end - next.start >= min_length { found + [next] } else { found }

  require has_reached(list, min_length, found, until), until <= next.start < later
  require is_window(list, next.start, next.end)
  require every window: Interval {
    if is_long(list, min_length, window) and until <= window.start < later { window == next }
  }

  claim has_reached(list, min_length, longer, later)
}

pub proof fn finish(list: [Pair], min_length: Int, found: [Interval]) {
  spec until = model.run_start(list, list.size)

  require is_valid(list), model.carried_fill(list, list.size) == all_clear
  require has_reached(list, min_length, found, until)

  claim has_all(list, min_length, found)
}

// A stretch of set seconds can be widened until it's a whole window.
proof fn widen(list: [Pair], size: Size, min_length: Int, found: [Interval], start: Int, end: Int) {
  require has_all(list, min_length, found), min_length <= 1
  require every second: Int {
    if second >= size { not is_set(list, second) }
  }

  require 0 <= start < end <= size, every second in start..end { is_set(list, second) }
  decreases size - (end - start)
  claim any window in found { window.start <= start and end <= window.end }

  if is_set(list, start - 1) {
    widen(list, size, min_length, found, start - 1, end)
  } else if is_set(list, end) {
    widen(list, size, min_length, found, start, end + 1)
  } else {
    unfold is_window(list, start, end)
  }
}

pub proof fn cover(list: [Pair], size: Size, min_length: Int, found: [Interval]) {
  require has_all(list, min_length, found)
  require every second: Int {
    if second >= size { not is_set(list, second) }
  }

  claim every second: Int {
    if covers(found, second) { is_set(list, second) }
  }

  claim if min_length <= 1 {
    every second: Int {
      if is_set(list, second) { covers(found, second) }
    }
  }

  if min_length <= 1 {
    prove every second: Int {
      if is_set(list, second) { covers(found, second) }
    } by {
      widen(list, size, min_length, found, second, second + 1)
    }
  }
}
