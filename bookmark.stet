// Finds a place in a mask quickly, if it's a little after the last one.

import ./model
import ./pairs { Pairs }
import ./read
import ./word { group_size }

// The position of a pair, or none before the first search. It only saves time, so any will do for
// any mask.
pub data Bookmark { at: Size? = none }

// Moves to the pair whose run or literal has this group, and returns its position.
pub inline fn Bookmark.move_to(edit self, mask: Pairs, group: Size) -> Size {
  proved require mask.is_valid()
  claim model.falls_at(mask.list(), group, result)

  var low = 0, high = mask.count
  if @at is some(from) and from <= mask.count and (from == 0 or mask.group(from - 1) < group) {
    // The stride grows. A large mask is seldom in the cache, so its literals are asked for early.
    (low, high) = (from, from)
    while high < mask.count and mask.group(high) < group {
      invariant from <= low <= high <= mask.count, model.group_before(mask.list(), low) < group
      decreases mask.count - high

      low = high + 1
      high = min(low + (low - from) / 2, mask.count)
      mask.literals().prefetch(high)
    }
  }

  found = read.find_pair(mask, group, low, high)
  @at = found
  found
}

// The second at which the literal begins that's this many pairs further on, if there is one.
pub inline fn Bookmark.second_after(self, mask: Pairs, count: u8) -> Size? {
  proved require mask.is_valid()

  later = (try @at) + count
  if later < mask.count { mask.group(later) * group_size } else { none }
}
