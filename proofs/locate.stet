// What `locate` finds, and the lemmas for its proof.

part of rows

// `place` and `seconds` are right for the group in which the left mask's `run` ends.
spec fn is_place(right: Pairs, run: u32, place: u32, seconds: u32) -> Bool {
  opaque

  group = word.end_of(run)
  at = Int(pairs_before(place))
  if at > right.count { return false }
  found = right.runs()[at]
  is_literal = word.end_of(found) == group
  (at == 0 or word.end_of(right.runs()[at - 1]) < group)
    and group <= word.end_of(found)
    and pairs_through(place) == at + Int(is_literal)
    and place & 1 == found & 1
    and seconds == if is_literal { right.literals()[at] } else { word.fill_of(found) }
}

// The first `count` left pairs have their places, after one for the start of the mask.
spec fn are_located(left: Pairs, right: Pairs, places: [u32], seconds: [u32], count: Int) -> Bool {
  0 <= count <= left.runs().size
    and count < places.size
    and count <= seconds.size
    and places[0] == 0
    and every i in 0..count { is_place(right, left.runs()[i], places[i + 1], seconds[i]) }
}

// The search has narrowed a lane down to `width` places from `rank`.
spec fn is_within(runs: [u32], sought: u32, rank: Int, width: Int) -> Bool {
  0 <= rank
    and 0 < width
    and rank + width <= page <= runs.size
    and (rank == 0 or runs[rank - 1] < sought)
    and (rank + width == page or sought <= runs[rank + width - 1])
}

spec fn are_within(runs: [u32], sought: Row, ranks: Ranks, width: Int) -> Bool {
  width > 0 and every k in 0..lanes {
    ranks[k] % width == 0 and is_within(runs, sought[k], ranks[k], width)
  }
}

// Runs can be compared by their ends without shifting them.
proof fn compare_runs(a: u32, b: u32) {
  claim (a < b & ~1) == (word.end_of(a) < word.end_of(b)) by bits
  claim (b <= a | 1) == (word.end_of(b) <= word.end_of(a)) by bits
  claim (a & ~1 == b & ~1) == (word.end_of(a) == word.end_of(b)) by bits
}

proof fn place_reads_back(first: u32, rank: Rank, is_literal: Bool, run: u32) {
  spec place = place_of(first | rank, is_literal, run)

  require first <= word.era_groups, first % page == 0

  claim first | rank == first + rank by bits
  claim pairs_before(place) == first + rank, place & 1 == run & 1 by bits
  claim pairs_through(place) == first + rank + Int(is_literal) by bits
}

// What a lane works out from the page at `j`.
spec fn is_searched(right: Pairs, j: Int, run: u32, rank: Rank, place: u32, seconds: u32) -> Bool {
  if not (0 <= j <= min(right.count, word.era_groups)) { return false }
  found = right.runs()[j + rank]
  is_literal = found & ~1 == run & ~1
  is_within(right.runs()[j..][..page + 8], run & ~1, rank, 1)
    and place == place_of(u32(j) | rank, is_literal, found)
    and seconds == if is_literal { right.literals()[j + rank] } else { word.fill_of(found) }
}

// A lane's search gives its place, unless it lies beyond the page.
proof fn lane_is_placed(right: Pairs, j: Int, run: u32, rank: Rank, place: u32, seconds: u32) {
  require right.is_valid(), not right.has_eras()
  require 0 <= j <= right.count, j <= word.era_groups, j % page == 0
  require j == 0 or word.end_of(right.runs()[j - 1]) < word.end_of(run)
  require word.end_of(run) <= word.end_of(right.runs()[j + page - 1])
  require is_searched(right, j, run, rank, place, seconds)
  claim is_place(right, run, place, seconds)

  found = right.runs()[j + rank]
  is_literal = found & ~1 == run & ~1

  place_reads_back(u32(j), rank, is_literal, found)
}

// The lanes that end no later than `last` come first.
proof fn row_rises(left: Pairs, i: Int, last: u32) {
  spec row = left.runs()[i..][..lanes]

  require left.is_valid(), not left.has_eras(), 0 <= i <= left.count + lanes

  claim every k in 1..lanes {
    if row[k] <= last | 1 { row[k - 1] <= last | 1 }
  }
}

// The `done` lanes that lie in the page have their places. If there are others, the search can go
// on from the next page.
proof fn row_is_placed(
  left: Pairs,
  right: Pairs,
  i: Int,
  j: Int,
  ranks: Ranks,
  places: Row,
  seconds: Row,
  done: Int,
) {
  spec row = left.runs()[i..][..lanes]
  spec last = right.runs()[j + page - 1]
  spec next = word.end_of(left.runs()[i + done])

  require left.is_valid(), right.is_valid(), not left.has_eras(), not right.has_eras()
  require 0 <= i <= left.count + lanes, 0 <= j <= right.count, j <= word.era_groups, j % page == 0
  require j == 0 or word.end_of(right.runs()[j - 1]) < word.end_of(row[0])
  require 0 <= done <= lanes, every k in 0..lanes { (row[k] <= last | 1) == (k < done) }
  require every k in 0..lanes {
    is_searched(right, j, row[k], ranks[k], places[k], seconds[k])
  }

  claim every at in i..i + done {
    is_place(right, left.runs()[at], places[at - i], seconds[at - i])
  } by {
    pairs.runs_rise(left, i, at)
    lane_is_placed(right, j, row[at - i], ranks[at - i], places[at - i], seconds[at - i])
  }

  claim j == 0 or word.end_of(right.runs()[j - 1]) < next
  claim if done < lanes { word.end_of(last) < next and j + page <= right.count }

  pairs.runs_rise(left, i, i + done)
  compare_runs(last, left.runs()[i + done])
}
