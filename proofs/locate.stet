// What `locate` finds, and the lemmas for its proof.

part of rows

// Whether two masks can be combined by rows.
pub spec fn are_matched(left: Pairs, right: Pairs) -> Bool {
  pairs.are_alike(left, right) and max(left.count, right.count) <= most_pairs
}

// The twins of `pairs_before` and `pairs_through`. word.stet says why there are two of each.
spec fn spec_pairs_before(place: u32) -> u32 { place >> 2 }
spec fn spec_pairs_through(place: u32) -> u32 { (place >> 2) + ((place >> 1) & 1) }

// Two runs can be compared if they're of one era, or if either is padding.
spec fn can_compare(left: Pairs, i: Int, right: Pairs, j: Int) -> Bool {
  i >= left.count or j >= right.count or left.era(i) == right.era(j)
}

spec fn share_era(left: Pairs, i: Int, right: Pairs, j: Int) -> Bool {
  every a in i..i + lanes {
    every b in j..j + page { can_compare(left, a, right, b) }
  }
}

proof fn eras_between(mask: Pairs, first: Int, last: Int) {
  require mask.is_valid(), 0 <= first <= last < mask.count
  claim every at in first..last + 1 { mask.era(first) <= mask.era(at) <= mask.era(last) }
}

// `place` and `seconds` are right for the group in which one of the left mask's runs ends.
spec fn is_place(right: Pairs, group: Int, place: u32, seconds: u32) -> Bool {
  opaque

  at = Int(pairs_before(place))
  if at > right.count { return false }
  found = right.runs()[at]
  is_literal = right.end(at) == group
  (at == 0 or right.end(at - 1) < group)
    and group <= right.end(at)
    and pairs_through(place) == at + Int(is_literal)
    and place & 1 == found & 1
    and seconds == if is_literal { right.literals()[at] } else { word.fill_of(found) }
}

// The first `count` left pairs have their places, after one for the start of the mask.
spec fn are_located(left: Pairs, right: Pairs, places: [u32], seconds: [u32], count: Int) -> Bool {
  0 <= count <= left.runs().size
    and count < places.size
    and count <= seconds.size
    and places[0] == 0
    and every i in 0..count { is_place(right, left.end(i), places[i + 1], seconds[i]) }
}

// The search has narrowed a lane down to `width` places from `rank`.
spec fn is_within(runs: [u32], sought: u32, rank: Int, width: Int) -> Bool {
  0 <= rank
    and 0 < width
    and rank + width <= page <= runs.size
    and (rank == 0 or runs[rank - 1] < sought)
    and (rank + width == page or sought <= runs[rank + width - 1])
}

spec fn are_within(runs: [u32], sought: Row, ranks: Ranks, width: Int) -> Bool {
  width > 0 and every k in 0..lanes {
    ranks[k] % width == 0 and is_within(runs, sought[k], ranks[k], width)
  }
}

// Runs can be compared by their ends without shifting them.
proof fn compare_runs(a: u32, b: u32) {
  claim (a < b & ~1) == (word.end_of(a) < word.end_of(b)) by bits
  claim (b <= a | 1) == (word.end_of(b) <= word.end_of(a)) by bits
  claim (a & ~1 == b & ~1) == (word.end_of(a) == word.end_of(b)) by bits
}

proof fn rank_adds(first: u32, rank: Rank) {
  require first <= most_pairs, first % page == 0
  claim first | rank == first + rank by bits
}

proof fn place_reads_back(before: u32, is_literal: Bool, run: u32) {
  spec place = place_of(before, is_literal, run)

  require before < most_pairs + page

  claim pairs_before(place) == before, place & 1 == run & 1 by bits
  claim pairs_through(place) == before + Int(is_literal) by bits
}

// What a lane works out from the page at `j`.
spec fn is_searched(right: Pairs, j: Int, run: u32, rank: Rank, place: u32, seconds: u32) -> Bool {
  if not (0 <= j <= min(right.count, word.era_groups)) { return false }
  found = right.runs()[j + rank]
  is_literal = found & ~1 == run & ~1
  is_within(right.runs()[j..][..page + 8], run & ~1, rank, 1)
    and place == place_of(u32(j) | rank, is_literal, found)
    and seconds == if is_literal { right.literals()[j + rank] } else { word.fill_of(found) }
}

// A lane's search gives its place, unless it lies beyond the page.
proof fn lane_is_placed(
  left: Pairs,
  i: Int,
  right: Pairs,
  j: Int,
  rank: Rank,
  place: u32,
  seconds: u32,
) {
  spec run = left.runs()[i]

  require are_matched(left, right), 0 <= i < left.count + 2 * lanes
  require 0 <= j <= right.count, j % page == 0
  require every at in j..j + page { can_compare(left, i, right, at) }
  require j == 0 or right.end(j - 1) < left.end(i)
  require run <= right.runs()[j + page - 1] | 1
  require is_searched(right, j, run, rank, place, seconds)

  claim is_place(right, left.end(i), place, seconds)

  found = right.runs()[j + rank]
  compare_ends(left, i, right, j + rank)
  rank_adds(u32(j), rank)
  place_reads_back(u32(j) | rank, found & ~1 == run & ~1, found)
}

// Such runs compare as the groups in which they end do.
proof fn compare_ends(left: Pairs, i: Int, right: Pairs, j: Int) {
  spec run = left.runs()[i]
  spec other = right.runs()[j]

  require are_matched(left, right), can_compare(left, i, right, j)
  require 0 <= i < left.count + pairs.padding, 0 <= j < right.count + pairs.padding

  claim (other < run & ~1) == (right.end(j) < left.end(i))
  claim (run <= other | 1) == (left.end(i) <= right.end(j))
  claim (other & ~1 == run & ~1) == (right.end(j) == left.end(i))
  claim if right.end(j) < left.end(i) { j < right.count }

  compare_runs(other, run)
}

// The first lane ends in the page, and so do those before any other that does.
proof fn row_rises(left: Pairs, i: Int, right: Pairs, j: Int) {
  spec row = left.runs()[i..][..lanes]
  spec last = right.runs()[j + page - 1]

  require are_matched(left, right), 0 <= i <= left.count + lanes, 0 <= j <= right.count
  require share_era(left, i, right, j), left.end(i) <= right.end(j + page - 1)

  claim row[0] <= last | 1
  claim every k in 1..lanes {
    if row[k] <= last | 1 { row[k - 1] <= last | 1 }
  } by {
    pairs.runs_rise(left, i + k - 1, i + k)
  }

  compare_ends(left, i, right, j + page - 1)
}

// The `done` lanes that lie in the page have their places. If there are others, the search can go
// on from the next page.
proof fn row_is_placed(
  left: Pairs,
  right: Pairs,
  i: Int,
  j: Int,
  ranks: Ranks,
  places: Row,
  seconds: Row,
  done: Int,
) {
  spec row = left.runs()[i..][..lanes]
  spec last = right.runs()[j + page - 1]
  spec next = left.end(i + done)

  require are_matched(left, right), share_era(left, i, right, j)
  require 0 <= i <= left.count + lanes, 0 <= j <= right.count, j % page == 0
  require j == 0 or right.end(j - 1) < left.end(i)
  require 0 <= done <= lanes, every k in 0..lanes { (row[k] <= last | 1) == (k < done) }
  require every k in 0..lanes {
    is_searched(right, j, row[k], ranks[k], places[k], seconds[k])
  }

  claim every at in i..i + done {
    is_place(right, left.end(at), places[at - i], seconds[at - i])
  } by {
    pairs.runs_rise(left, i, at)
    lane_is_placed(left, at, right, j, ranks[at - i], places[at - i], seconds[at - i])
  }

  claim j == 0 or right.end(j - 1) < next
  claim if done < lanes { right.end(j + page - 1) < next and j + page <= right.count }

  pairs.runs_rise(left, i, i + done)
  if done < lanes { compare_ends(left, i + done, right, j + page - 1) }
}
