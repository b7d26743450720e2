// Finds a place in a mask quickly, if it's a little after the last one.

import ./model
import ./pairs { Pairs }
import ./read
import ./word { group_size }

// The position of a pair. It only saves time, so any will do for any mask.
pub data Bookmark { at: Size = past_every_pair }

// Where a new bookmark is. An optional position would say that too, but slows a search down.
const past_every_pair = word.largest_size

// Moves to the pair whose run or literal has this group.
pub inline fn Bookmark.move_to(edit self, mask: Pairs, group: Size) {
  proved require mask.is_valid()
  claim model.falls_at(mask.list(), group, @at)

  var low = 0, high = mask.count
  if @at <= mask.count and (@at == 0 or mask.group(@at - 1) < group) {
    // The stride grows. A large mask is seldom in the cache, so its literals are asked for early.
    (low, high) = (@at, @at)
    while high < mask.count and mask.group(high) < group {
      invariant @at <= low <= high <= mask.count, model.group_before(mask.list(), low) < group
      decreases mask.count - high

      low = high + 1
      high = min(low + (low - @at) / 2, mask.count)
      mask.literals().prefetch(high)
    }
  }

  @at = read.find_pair(mask, group, low, high)
}

// The second at which the literal begins that's this many pairs further on, if there is one.
pub inline fn Bookmark.second_after(self, mask: Pairs, count: u8) -> Size? {
  proved require mask.is_valid()

  if @at + count < mask.count { mask.group(@at + count) * group_size } else { none }
}
