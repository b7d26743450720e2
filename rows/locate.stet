// The first pass, which finds where each left literal falls in the right mask.

part of rows

// How many of a row's lanes a search settles. It's never none, so the search ends.
type LaneCount = Int where 0 < it <= lanes

// The number of right pairs that are searched at once. `search` reads up to 8 more, and the padding
// has to cover them all.
const page = 32

// The most right pairs that are passed a page at a time. Leaping any sooner is slower.
const longest_walk = 32 * page

// A position in a page.
type Rank = u32 where it < page
type Ranks = [Rank; lanes]

// Writes the place of left pair i at `places[i + 1]`, and the right mask's seconds in its group at
// `seconds[i]`.
inline fn locate(left: Pairs, count: Size, right: Pairs, edit places: [u32], edit seconds: [u32]) {
  proved require are_matched(left, right)
  proved require count <= left.count + lanes,
    places.size > count + lanes,
    seconds.size >= count + lanes
  proved require places[0] == 0
  claim are_located(left, right, places, seconds, count)

  var i: Size = 0, j: Size = 0
  while i < count {
    // The pairs before `i` are done, and the rest come after the right pairs before `j`.
    invariant are_located(left, right, places, seconds, i)
    invariant j == 0 or right.end(j - 1) < left.end(i)
    invariant j <= right.count, j % page == 0
    decreases count + lanes - i

    j = skip_pages(left, i, right, j)
    if are_in_one_era(left, i, right, j) {
      (i, j) = locate_row(left, i, right, j, edit places, edit seconds)
    } else {
      i = locate_across_eras(left, i, right, j, edit places, edit seconds)
    }
  }
}

// Searches the page at `j` for the row at `i`, all at once. Returns the first left pair that's
// still to do, and the page to go on from.
inline fn locate_row(
  left: Pairs,
  i: Size,
  right: Pairs,
  j: Size,
  edit places: [u32],
  edit seconds: [u32],
) -> (Size, Size) {
  proved require are_matched(left, right), share_era(left, i, right, j)
  proved require i < left.count + lanes, i + lanes < places.size, i + lanes <= seconds.size
  proved require j <= right.count, j % page == 0
  proved require j == 0 or right.end(j - 1) < left.end(i), left.end(i) <= right.end(j + page - 1)
  claim i < result.0 <= i + lanes, result.1 <= right.count, result.1 % page == 0
  claim result.1 == 0 or right.end(result.1 - 1) < left.end(result.0)
  claim if are_located(left, right, old places, old seconds, i) {
    are_located(left, right, places, seconds, result.0)
  }

  // Without its bit, a left run is greater than just those right runs that end before it.
  row = left.runs()[i..][..lanes]
  var sought: Row = [0; lanes]
  for k in 0..lanes { sought[k] = row[k] & ~1 }
  page_runs = right.runs()[j..][..page + 8]
  ranks = search(page_runs, sought)
  found_runs = look_up(page_runs[..page], ranks)
  found_literals = look_up(right.literals()[j..][..page], ranks)

  first = u32(word.End(j))
  var row_places: Row = [0; lanes], row_seconds: Row = [0; lanes]
  for k in 0..lanes {
    is_literal = found_runs[k] & ~1 == sought[k]
    row_places[k] = place_of(first | ranks[k], is_literal, found_runs[k])
    row_seconds[k] = if is_literal { found_literals[k] } else { word.fill_of(found_runs[k]) }
  }

  // The lanes that lie beyond this page are wrong, so the next row starts with them.
  last = page_runs[page - 1] | 1
  proof row_rises(left, i, right, j)
  done = lanes_up_to(row, last)
  proof row_is_placed(left, right, i, j, ranks, row_places, row_seconds, done)
  places[i + 1..][..lanes].copy_from(row_places)
  seconds[i..][..lanes].copy_from(row_seconds)
  (i + done, j + page * Int(row[lanes - 1] > last))
}

// Runs of different eras can't be compared, so near the edge of one, this takes the row at `i` a
// pair at a time. Returns the first left pair that's still to do.
inline fn locate_across_eras(
  left: Pairs,
  i: Size,
  right: Pairs,
  j: Size,
  edit places: [u32],
  edit seconds: [u32],
) -> Size {
  proved require are_matched(left, right)
  proved require i < left.count, i + lanes < places.size, i + lanes <= seconds.size
  claim i < result <= left.count
  claim if are_located(left, right, old places, old seconds, i) {
    are_located(left, right, places, seconds, result)
  }

  end = min(i + lanes, left.count)
  var bookmark = Bookmark { at: j }
  for at in i..end {
    (places[at + 1], seconds[at]) = locate_one(left.group(at), right, edit bookmark)
  }

  end
}

// A group's place in the right mask, and that mask's seconds there.
inline fn locate_one(group: Size, right: Pairs, edit bookmark: Bookmark) -> (u32, u32) {
  proved require right.is_valid(), right.count <= most_pairs, group <= right.end_group()
  claim is_place(right, group, result.0, result.1)

  bookmark.move_to(right, group)
  at = bookmark.at
  is_literal = right.group(at) == group
  (place_of(u32(at), is_literal, right.runs()[at]), right.seconds(at, group))
}

// The first page, from the one at `from` on, that doesn't end before left pair `i`.
inline fn skip_pages(left: Pairs, i: Size, right: Pairs, from: Size) -> Size {
  proved require are_matched(left, right), i <= left.count + lanes
  proved require from <= right.count, from % page == 0
  proved require from == 0 or right.end(from - 1) < left.end(i)
  claim result <= right.count, result % page == 0
  claim result == 0 or right.end(result - 1) < left.end(i)
  claim left.end(i) <= right.end(result + page - 1)

  var j = from
  if can_walk(left, i, right, from) {
    sought = left.runs()[i] & ~1
    runs = right.runs()
    while j < from + longest_walk {
      proof compare_ends(left, i, right, j + page - 1)
      if runs[j + page - 1] >= sought { return j }
      j += page
    }
  }

  leap_pages(left, i, right, j)
}

// Whether left pair `i` shares its era with every pair of a walk from `from`. The walk then needn't
// read their eras, which would compete with their runs for the cache.
inline fn can_walk(left: Pairs, i: Size, right: Pairs, from: Size) -> Bool {
  proved require are_matched(left, right)
  claim if result {
    every at in from..from + longest_walk { can_compare(left, i, right, at) }
  }

  if not left.has_eras() or i >= left.count or from >= right.count { return true }
  last = min(from + longest_walk, right.count) - 1
  proof eras_between(right, from, last)
  right.eras[from] == left.eras[i] and right.eras[last] == left.eras[i]
}

// Like `skip_pages`, for a page that may be far away or in another era. Its leaps double until one
// would go too far, and then halve until there's less than a walk left.
inline fn leap_pages(left: Pairs, i: Size, right: Pairs, from: Size) -> Size {
  proved require are_matched(left, right), i <= left.count + lanes
  proved require from <= right.count, from % page == 0
  proved require from == 0 or right.end(from - 1) < left.end(i)
  claim result <= right.count, result % page == 0
  claim result == 0 or right.end(result - 1) < left.end(i)
  claim left.end(i) <= right.end(result + page - 1)

  group = left.group(min(i, left.count))
  var j = from, walks = 1
  while are_before(right, j + walks * longest_walk, group) {
    decreases right.count - j

    j += walks * longest_walk
    walks *= 2
  }

  while walks > 1 {
    walks /= 2
    if are_before(right, j + walks * longest_walk, group) { j += walks * longest_walk }
  }

  while are_before(right, j + page, group) {
    decreases right.count - j

    j += page
  }

  j
}

// Whether the mask has `count` pairs before this group.
inline fn are_before(mask: Pairs, count: Int, group: Int) -> Bool {
  proved require mask.is_valid(), count > 0

  count <= mask.count and mask.group(count - 1) < group
}

// Whether the row at `i` and the page at `j` lie in one era. Padding comes last in any.
inline fn are_in_one_era(left: Pairs, i: Size, right: Pairs, j: Size) -> Bool {
  proved require are_matched(left, right)
  claim if result { share_era(left, i, right, j) } else { i < left.count }

  if not left.has_eras() or i >= left.count or j >= right.count { return true }
  row_end = min(i + lanes, left.count) - 1
  page_end = min(j + page, right.count) - 1
  proof eras_between(left, i, row_end)
  proof eras_between(right, j, page_end)
  left.eras[i] == right.eras[page_end] and left.eras[row_end] == right.eras[j]
}

// The row is in order, so the lanes that this counts are its first.
inline fn lanes_up_to(row: [u32], last: u32) -> LaneCount {
  require row.size == lanes
  proved require row[0] <= last
  proved require every k in 1..lanes {
    if row[k] <= last { row[k - 1] <= last }
  }

  claim every k in 0..lanes { (row[k] <= last) == (k < result) }

  marked = masks.bitmask_x16(k => row[k] <= last)
  marked.count_ones()
}

// A binary search in each lane, for how many of the page's first 31 runs are less than `sought`.
inline fn search(runs: [u32], sought: Row) -> Ranks {
  require runs.size == page + 8
  claim every k in 0..lanes { is_within(runs, sought[k], result[k], 1) }

  middle = runs[15]
  var ranks: Ranks = [0; lanes]
  for k in 0..lanes {
    ranks[k] = if middle < sought[k] { 16 } else { 0 }
  }

  halve(runs, sought, 8, edit ranks)
  halve(runs, sought, 4, edit ranks)
  halve(runs, sought, 2, edit ranks)
  halve(runs, sought, 1, edit ranks)
  ranks
}

inline fn halve(runs: [u32], sought: Row, step: Rank, edit ranks: Ranks) {
  proved require runs.size == page + 8, step is 1 | 2 | 4 | 8
  proved require are_within(runs, sought, ranks, 2 * step)
  claim are_within(runs, sought, ranks, step)

  // Moving the table is cheaper than adding to each rank.
  probed = look_up(runs[Int(step) - 1..][..page], ranks)
  for k in 0..lanes {
    ranks[k] = if probed[k] < sought[k] { ranks[k] | step } else { ranks[k] }
  }
}

// Copying the page into a small array lets this compile to one shuffle.
inline fn look_up(words: [u32], ranks: Ranks) -> Row {
  require words.size == page
  claim every k in 0..lanes { result[k] == words[Int(ranks[k])] }

  var held = [u32(0); page], found: Row = [0; lanes]
  for k in 0..page { held[k] = words[k] }
  for k in 0..lanes { found[k] = held[Int(ranks[k])] }
  found
}
