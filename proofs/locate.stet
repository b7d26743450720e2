// What `locate` finds, and the lemmas for its proof.

part of rows

// `place` and `seconds` are right for the group in which the left mask's `run` ends.
spec fn is_place(right: Pairs, run: u32, place: u32, seconds: u32) -> Bool {
  opaque

  group = word.end_of(run)
  at = Int(pairs_before(place))
  if at > right.count { return false }
  found = right.runs()[at]
  is_literal = word.end_of(found) == group
  (at == 0 or word.end_of(right.runs()[at - 1]) < group)
    and group <= word.end_of(found)
    and pairs_through(place) == at + Int(is_literal)
    and place & 1 == found & 1
    and seconds == if is_literal { right.literals()[at] } else { word.fill_of(found) }
}

// The first `count` left pairs have their places, after one for the start of the mask.
spec fn are_located(left: Pairs, right: Pairs, places: [u32], seconds: [u32], count: Int) -> Bool {
  0 <= count <= left.runs().size
    and count < places.size
    and count <= seconds.size
    and places[0] == 0
    and every i in 0..count { is_place(right, left.runs()[i], places[i + 1], seconds[i]) }
}

// The search has narrowed a lane down to `width` places from `rank`.
spec fn is_within(runs: [u32], sought: u32, rank: Int, width: Int) -> Bool {
  0 <= rank
    and 0 < width
    and rank + width <= page <= runs.size
    and (rank == 0 or runs[rank - 1] < sought)
    and (rank + width == page or sought <= runs[rank + width - 1])
}

spec fn are_within(runs: [u32], sought: Row, ranks: Ranks, width: Int) -> Bool {
  width > 0 and every k in 0..lanes {
    ranks[k] % width == 0 and is_within(runs, sought[k], ranks[k], width)
  }
}

// Runs can be compared by their ends without shifting them.
proof fn compare_runs(a: u32, b: u32) {
  claim (a < b & ~1) == (word.end_of(a) < word.end_of(b)) by bits
  claim (b <= a | 1) == (word.end_of(b) <= word.end_of(a)) by bits
  claim (a & ~1 == b & ~1) == (word.end_of(a) == word.end_of(b)) by bits
}

proof fn place_reads_back(first: u32, rank: Rank, is_literal: Bool, run: u32) {
  spec place = place_of(first | rank, is_literal, run)

  require first <= word.era_groups, first % page == 0

  claim first | rank == first + rank by bits
  claim pairs_before(place) == first + rank, place & 1 == run & 1 by bits
  claim pairs_through(place) == first + rank + Int(is_literal) by bits
}

// A lane's search gives its place, unless it lies beyond the page.
proof fn lane_is_placed(right: Pairs, j: Int, run: u32, rank: Rank, place: u32, seconds: u32) {
  spec found = right.runs()[j + rank]
  spec is_literal = found & ~1 == run & ~1

  require right.is_valid(), not right.has_eras()
  require 0 <= j <= right.count, j <= word.era_groups, j % page == 0
  require j == 0 or word.end_of(right.runs()[j - 1]) < word.end_of(run)
  require word.end_of(run) <= word.end_of(right.runs()[j + page - 1])
  require is_within(right.runs()[j..][..page + 8], run & ~1, rank, 1)
  require place == place_of(u32(j) | rank, is_literal, found)
  require seconds == if is_literal { right.literals()[j + rank] } else { word.fill_of(found) }

  claim is_place(right, run, place, seconds)

  pairs.read_words(right, j + page - 1)
  compare_runs(found, run)
  if rank > 0 {
    compare_runs(right.runs()[j + rank - 1], run)
    pairs.read_words(right, j + rank - 1)
  }

  place_reads_back(u32(j), rank, is_literal, found)
  unfold is_place(right, run, place, seconds)
}

// If the set bits come first, their number says where they stop.
proof fn leading_lanes(marked: u16) {
  require every k in 0..15 {
    if has_bit(marked, k + 1) { has_bit(marked, k) }
  }

  claim marked.count_ones() <= lanes by bits
  claim every k in 0..16 { has_bit(marked, k) == (k < marked.count_ones()) } by bits
}

// The lanes that end no later than `last` come first.
proof fn row_splits(left: Pairs, i: Int, last: u32, marked: u16) {
  require left.is_valid(), not left.has_eras(), 0 <= i <= left.count + lanes
  require every k in 0..lanes { has_bit(marked, k) == (left.runs()[i + k] <= last | 1) }
  claim marked.count_ones() <= lanes
  claim every at in i..i + lanes {
    (word.end_of(left.runs()[at]) <= word.end_of(last)) == (at < i + marked.count_ones())
  }

  prove every k in 0..lanes {
    has_bit(marked, k) == (word.end_of(left.runs()[i + k]) <= word.end_of(last))
  } by {
    compare_runs(last, left.runs()[i + k])
  }

  prove every k in 0..15 {
    if has_bit(marked, k + 1) { has_bit(marked, k) }
  } by {
    pairs.runs_rise(left, i + k, i + k + 1)
  }

  leading_lanes(marked)
  prove every at in i..i + lanes { has_bit(marked, at - i) == (at < i + marked.count_ones()) }
}
