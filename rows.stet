// Combines two masks a *row* of 16 pairs at a time, with vector instructions. It's fastest if the
// left one has fewer pairs.
//
// A walk that takes turns between the masks has to wait at each turn, and often guesses wrong which
// is next. So this one makes three passes, none of which has a branch for each pair:
//
// 1. `locate` finds where each left literal falls in the right mask.
// 2. `resolve` works out the result in those groups. Under each left run lies a *stretch* of right
//    pairs, which the run either hides or lets through.
// 3. `splice` copies out the resolved pairs that matter, and the stretches that were let through.

import masks

import ./bookmark { Bookmark }
import ./model { Pair }
import ./operation { Operation }
import ./pairs { Pairs, era_in }
import ./proofs/bits { one_more_bit, ones_below }
import ./proofs/walk
import ./word { all_clear }

part proofs/locate, proofs/resolve, proofs/rows, proofs/splice

// A place has room to count this many. Only a mask with eras can have more.
pub const most_pairs = word.era_groups

const lanes = 16
type Row = [u32; lanes]

// How many of a row's lanes a search settles. It's never none, so the search ends.
type LaneCount = Int where 0 < it <= lanes

// The number of right pairs that are searched at once. `search` reads up to 8 more, and the padding
// has to cover them all.
const page = 32

// A position in a page.
type Rank = u32 where it < page
type Ranks = [Rank; lanes]

// A bit for each of 64 left pairs.
data Marks {
  kept: u64 = 0,       // the result has a pair in its group
  stretches: u64 = 0,  // its run lets at least one right pair through
}

// Returns none if the result is the same as `right`.
pub simd fn combine(operation: Operation, left: Pairs, right: Pairs) -> Pairs? {
  spec combined = result else right

  proved require are_matched(left, right)
  claim combined.is_valid(), combined.has_eras() == left.has_eras()
  claim operation.gives(left.list(), right.list(), combined.list())

  // This takes in some padding, whose first run is the one after the last literal.
  count = (left.count + 1).round_up(lanes)

  // Each third of the scratch space has room to read or write a row at any pair.
  room = count + lanes + 1
  var scratch = List.filled(3 * room, all_clear)
  var marks = List.filled(count.ceil_div(64), Marks {})
  locate(left, count, right, edit scratch[..room], edit scratch[room..2 * room])

  spec located = Located {
    operation,
    runs: left.runs(),
    literals: left.literals(),
    places: scratch[..room],
    seconds: scratch[room..2 * room],
  }

  proof places_rise(left, right, located.places, located.seconds, count)
  (total, is_changed) = resolve(
    operation,
    left,
    count,
    scratch[..room],
    edit scratch[2 * room..],
    edit scratch[room..2 * room],
    edit marks[..],
  )

  places = scratch[..room]
  resolved = Source {
    runs: scratch[2 * room..],
    literals: scratch[room..2 * room],
    has_eras: left.has_eras(),
    eras: left.eras,
    count: left.count,
    flip: 0,
  }

  flip = operation.right_flip ^ operation.result_flip
  stretches = Source {
    runs: right.runs(),
    literals: right.literals(),
    has_eras: right.has_eras(),
    eras: right.eras,
    count: right.count,
    flip,
  }

  spec plan = plan_of(marks, places, resolved, stretches)
  proof plan_is_right(left, right, located, plan)

  // This is the usual case when many masks are merged into one, which soon covers the rest.
  if not is_changed { return none }

  var eras = List<u32>()
  if left.has_eras() { eras.reserve_exact(total) }
  var spliced = Pairs.written(total, (edit runs, edit literals) => {
    splice(marks, places, resolved, stretches, edit runs, edit literals, edit eras)
  })

  if left.has_eras() { spliced.set_eras(eras) }
  prove spliced.list() == plan.spliced(64 * marks.size)
  spliced
}

// A *place* says where a group falls in the right mask: the number of pairs before it, then a bit
// for whether the next pair's literal is that very group, and then the bit of that pair's run.
inline fn place_of(before: u32, is_literal: Bool, run: u32) -> u32 {
  (before << 2) | (if is_literal { 2 } else { 0 }) | (run & 1)
}

inline fn pairs_before(place: u32) -> u32 { place >> 2 }
inline fn pairs_through(place: u32) -> u32 { (place >> 2) + ((place >> 1) & 1) }

// Writes the place of left pair i at `places[i + 1]`, and the right mask's seconds in its group at
// `seconds[i]`.
inline fn locate(left: Pairs, count: Size, right: Pairs, edit places: [u32], edit seconds: [u32]) {
  proved require are_matched(left, right)
  proved require count <= left.count + lanes,
    places.size > count + lanes,
    seconds.size >= count + lanes
  proved require places[0] == 0
  claim are_located(left, right, places, seconds, count)

  left_runs = left.runs()
  runs = right.runs()
  literals = right.literals()
  var i: Size = 0, j: Size = 0
  while i < count {
    // The pairs before `i` are done, and the rest come after the right pairs before `j`.
    invariant are_located(left, right, places, seconds, i)
    invariant j == 0 or right.end(j - 1) < left.end(i)
    decreases count + lanes - i

    row = left_runs[i..][..lanes]
    j = skip_pages(left, i, right, j)

    // Runs of different eras can't be compared, so near the edge of one this takes a pair at a
    // time.
    if left.has_eras() and not are_in_one_era(left, i, right, j) {
      end = min(i + lanes, left.count)
      var bookmark = Bookmark { at: j }
      for at in i..end {
        invariant are_located(left, right, places, seconds, at)

        (places[at + 1], seconds[at]) = locate_one(left.group(at), right, edit bookmark)
      }

      i = end
      continue
    }

    // Without its bit, a left run is greater than just those right runs that end before it.
    var sought: Row = [0; lanes]
    for k in 0..lanes { sought[k] = row[k] & ~1 }
    page_runs = runs[j..][..page + 8]
    ranks = search(page_runs, sought)
    found_runs = look_up(page_runs[..page], ranks)
    found_literals = look_up(literals[j..][..page], ranks)

    first = u32(word.End(j))
    var row_places: Row = [0; lanes], row_seconds: Row = [0; lanes]
    for k in 0..lanes {
      is_literal = found_runs[k] & ~1 == sought[k]
      row_places[k] = place_of(first | ranks[k], is_literal, found_runs[k])
      row_seconds[k] = if is_literal { found_literals[k] } else { word.fill_of(found_runs[k]) }
    }

    // The lanes that lie beyond this page are wrong, so the next row starts with them.
    last = page_runs[page - 1] | 1
    proof row_rises(left, i, right, j)
    done = lanes_up_to(row, last)
    proof row_is_placed(left, right, i, j, ranks, row_places, row_seconds, done)
    places[i + 1..][..lanes].copy_from(row_places)
    seconds[i..][..lanes].copy_from(row_seconds)
    i += done
    j += page * Int(row[lanes - 1] > last)
  }
}

// The first page, from the one at `from` on, that doesn't end before left pair `i`.
inline fn skip_pages(left: Pairs, i: Size, right: Pairs, from: Size) -> Size {
  proved require are_matched(left, right), i <= left.count + lanes
  proved require from <= right.count, from % page == 0
  proved require from == 0 or right.end(from - 1) < left.end(i)
  claim result <= right.count, result % page == 0
  claim result == 0 or right.end(result - 1) < left.end(i)
  claim left.end(i) <= right.end(result + page - 1)

  var j = from
  if left.has_eras() {
    group = left.group(min(i, left.count))
    while j + page <= right.count and right.group(j + page - 1) < group {
      decreases right.count - j

      j += page
    }
  } else {
    sought = left.runs()[i] & ~1
    runs = right.runs()
    while runs[j + page - 1] < sought {
      decreases right.count - j

      proof compare_ends(left, i, right, j + page - 1)
      j += page
    }

    proof compare_ends(left, i, right, j + page - 1)
  }

  j
}

// Whether the row at `i` and the page at `j` lie in one era. Padding comes last in any.
inline fn are_in_one_era(left: Pairs, i: Size, right: Pairs, j: Size) -> Bool {
  proved require are_matched(left, right), left.spec_has_eras()
  claim if result { share_era(left, i, right, j) } else { i < left.count }

  if i >= left.count or j >= right.count { return true }
  row_end = min(i + lanes, left.count) - 1
  page_end = min(j + page, right.count) - 1
  proof eras_between(left, i, row_end)
  proof eras_between(right, j, page_end)
  left.eras[i] == right.eras[page_end] and left.eras[row_end] == right.eras[j]
}

// A group's place in the right mask, and that mask's seconds there.
inline fn locate_one(group: Size, right: Pairs, edit bookmark: Bookmark) -> (u32, u32) {
  proved require right.is_valid(), right.count <= most_pairs, group <= right.end_group()
  claim is_place(right, group, result.0, result.1)

  bookmark.move_to(right, group)
  at = bookmark.at
  is_literal = right.group(at) == group
  (place_of(u32(at), is_literal, right.runs()[at]), right.seconds(at, group))
}

// The row is in order, so the lanes that this counts are its first.
inline fn lanes_up_to(row: [u32], last: u32) -> LaneCount {
  require row.size == lanes
  proved require row[0] <= last
  proved require every k in 1..lanes {
    if row[k] <= last { row[k - 1] <= last }
  }

  claim every k in 0..lanes { (row[k] <= last) == (k < result) }

  marked = masks.bitmask_x16(k => row[k] <= last)
  marked.count_ones()
}

// A binary search in each lane, for how many of the page's first 31 runs are less than `sought`.
inline fn search(runs: [u32], sought: Row) -> Ranks {
  require runs.size == page + 8
  claim every k in 0..lanes { is_within(runs, sought[k], result[k], 1) }

  middle = runs[15]
  var ranks: Ranks = [0; lanes]
  for k in 0..lanes {
    ranks[k] = if middle < sought[k] { 16 } else { 0 }
  }

  halve(runs, sought, 8, edit ranks)
  halve(runs, sought, 4, edit ranks)
  halve(runs, sought, 2, edit ranks)
  halve(runs, sought, 1, edit ranks)
  ranks
}

inline fn halve(runs: [u32], sought: Row, step: Rank, edit ranks: Ranks) {
  proved require runs.size == page + 8, step is 1 | 2 | 4 | 8
  proved require are_within(runs, sought, ranks, 2 * step)
  claim are_within(runs, sought, ranks, step)

  // Moving the table is cheaper than adding to each rank.
  probed = look_up(runs[Int(step) - 1..][..page], ranks)
  for k in 0..lanes {
    ranks[k] = if probed[k] < sought[k] { ranks[k] | step } else { ranks[k] }
  }
}

// Copying the page into a small array lets this compile to one shuffle.
inline fn look_up(words: [u32], ranks: Ranks) -> Row {
  require words.size == page
  claim every k in 0..lanes { result[k] == words[Int(ranks[k])] }

  var held = [u32(0); page], found: Row = [0; lanes]
  for k in 0..page { held[k] = words[k] }
  for k in 0..lanes { found[k] = held[Int(ranks[k])] }
  found
}

// Writes the result's pair for each left pair, and marks what `splice` has to copy. On entry,
// `literals` has the right mask's seconds. Returns the number of pairs in the result, and whether
// it differs from the right mask.
inline fn resolve(
  operation: Operation,
  left: Pairs,
  count: Size,
  places: [u32],
  edit runs: [u32],
  edit literals: [u32],
  edit marks: [Marks],
) -> (Size, Bool) {
  spec located = Located {
    operation,
    runs: left.runs(),
    literals: left.literals(),
    places,
    seconds: old literals,
  }

  proved require count % lanes == 0, count <= left.count + lanes, count <= word.era_groups + lanes
  proved require count <= runs.size,
    count <= literals.size,
    count < places.size,
    do_rise(places, count)
  proved require count <= 64 * marks.size, every block in marks { block == Marks {} }
  claim located.is_written(runs, literals, count), located.is_marked(marks, count)
  claim result.0 == located.total(count)
  claim result.1 or every i in 0..count { located.is_unchanged(i) }

  var total = 0, sums: Row = [0; lanes], changes: Row = [0; lanes]
  proof unfold located.total(0)
  proof no_marks(located, marks, count)
  for row in 0..count / lanes {
    invariant located.is_written(runs, literals, row * lanes), located.is_marked(marks, row * lanes)
    invariant every at in row * lanes..count { literals[at] == (old literals)[at] }
    invariant 0 <= total <= row * lanes, total + sums.sum() == located.total(row * lanes)
    invariant every k in 0..lanes { sums[k] <= pairs_before(places[row * lanes]) }
    invariant every at in 0..row * lanes { changes[at % lanes] != 0 or located.is_unchanged(at) }

    i = row * lanes
    left_runs = left.runs()[i..][..lanes]
    left_literals = left.literals()[i..][..lanes]
    around = places[i..][..lanes + 1]
    right_seconds = literals[i..][..lanes]
    var row_runs: Row = [0; lanes], row_literals: Row = [0; lanes], lengths: Row = [0; lanes]
    spec earlier_changes = changes
    for k in 0..lanes {
      invariant every lane in 0..k {
        located.has_lane(i + lane, row_runs[lane], row_literals[lane], lengths[lane])
      }

      invariant every lane in 0..k {
        changes[lane] != 0 or (earlier_changes[lane] == 0 and located.is_unchanged(i + lane))
      }

      invariant every lane in k..lanes { changes[lane] == earlier_changes[lane] }

      // A run's bit is the lowest of its word, and of its place.
      run_bit = operation.apply(left_runs[k], around[k + 1]) & 1
      row_runs[k] = (left_runs[k] & ~1) | run_bit
      row_literals[k] = operation.apply(left_literals[k], right_seconds[k])
      is_open = word.fill_of(left_runs[k] ^ operation.left_flip)
      length = stretch_length(around[k], around[k + 1])
      lengths[k] = length & is_open
      proof lane_lengths(operation, left_runs[k], length, row_literals[k], right_seconds[k])

      // Each run carries on from a literal, so it can only change if one of those does.
      changes[k] |= (row_literals[k] ^ right_seconds[k]) | (length & ~is_open)
    }

    runs[i..][..lanes].copy_from(row_runs)
    literals[i..][..lanes].copy_from(row_literals)
    kept = masks.bitmask_x16(k => row_literals[k] != word.fill_of(row_runs[k]))
    stretches = masks.bitmask_x16(k => lengths[k] != 0)
    edit block = marks[row / 4]
    block.kept |= u64(kept) << (row % 4 * lanes)
    block.stretches |= u64(stretches) << (row % 4 * lanes)
    proof {
      prove every k in 0..lanes { has_bit(kept, k) == located.is_kept(i + k) }
      prove every k in 0..lanes { has_bit(stretches, k) == (located.length(i + k) != 0) }
      total_of_row(located, i, kept, lengths, lanes)

      prove every k in 0..lanes { sums[k] + lengths[k] <= pairs_before(places[i + lanes]) } by {
        later_place(places, count, i, i + k)
        later_place(places, count, i + k, i + k + 1)
        later_place(places, count, i + k + 1, i + lanes)
      }
    }

    total += kept.count_ones()
    for k in 0..lanes { sums[k] += lengths[k] }
  }

  for k in 0..lanes { total += sums[k] }

  (total, masks.bitmask_x16(k => changes[k] != 0) != 0)
}

// The number of right pairs between two places. All of the padding has one place, with none
// between.
inline fn stretch_length(previous: u32, place: u32) -> u32 {
  pairs_before(place) - min(pairs_through(previous), pairs_before(place))
}

// Pairs to copy from. The first `count` are real, and `flip` is all set if their seconds are to be
// inverted.
type Source { runs: [u32], literals: [u32], has_eras: Bool, eras: [u32], count: Size, flip: u32 }

inline fn splice(
  marks: [Marks],
  places: [u32],
  resolved: Source,
  stretches: Source,
  edit runs: [u32],
  edit literals: [u32],
  edit eras: List<u32>,
) {
  spec plan = plan_of(marks, places, resolved, stretches)
  spec whole = plan.spliced(64 * marks.size)

  require runs.size == literals.size
  require resolved.runs.size == resolved.literals.size
  require stretches.runs.size == stretches.literals.size
  proved require plan.fits(), whole.size + lanes <= runs.size
  proved require resolved.has_written(eras, 0), stretches.has_written(eras, 0)
  proved require resolved.has_eras == stretches.has_eras
  claim listed(runs, literals, eras, whole.size) == whole, resolved.has_written(eras, whole.size)

  var written = 0
  for number, block in marks {
    invariant 0 <= written <= whole.size,
      listed(runs, literals, eras, written) == plan.spliced(64 * number)
    invariant resolved.has_written(eras, written)

    // Kept pairs that follow one another are copied together, when a gap or a stretch stops them.
    var kept = block.kept, stops = block.stretches | ((block.kept <<% 1) & ~block.kept)
    spec var next = 0
    while stops != 0 {
      // The stops before bit `next` are done, with all the kept pairs before them.
      invariant are_left(block, kept, stops, next)
      invariant 0 <= written <= whole.size,
        listed(runs, literals, eras, written) == plan.written(number, next)
      invariant resolved.has_written(eras, written)
      decreases 64 - next

      proof reach_stop(plan, number, kept, stops, next)
      bit = stops.trailing_zeros()
      stop = 64 * number + bit
      spec next = bit + 1
      proof spliced_grows(plan, stop, 64 * marks.size)
      due = kept & ~stops & (stops - 1)
      kept ^= due
      stops &= stops - 1
      resolved.copy_to(
        edit runs,
        edit literals,
        edit eras,
        written,
        stop - due.count_ones(),
        due.count_ones(),
      )
      written += due.count_ones()

      // Copying nothing takes less time than guessing whether there's something to copy.
      start = Int(pairs_through(places[stop]))
      length = (Int(pairs_before(places[stop + 1])) - start) * Int((block.stretches >> bit) & 1)
      prove length
        == if has_stretch(marks, stop) { pairs_before(places[stop + 1]) - start } else { 0 }
      prove 0 <= length, start + length + lanes <= stretches.runs.size
      prove plan.stretch(stop) == stretches.list()[start..start + length]
      stretches.copy_to(edit runs, edit literals, edit eras, written, start, length)
      written += length
    }

    proof reach_stop(plan, number, kept, stops, next)
    proof spliced_grows(plan, 64 * (number + 1), 64 * marks.size)
    rest = kept.count_ones()
    if rest > 0 {
      resolved.copy_to(edit runs, edit literals, edit eras, written, 64 * (number + 1) - rest, rest)
    }

    written += rest
  }
}

// Copies `count` pairs to `at`, in one or more whole rows. So it overwrites up to a row after them.
inline fn Source.copy_to(
  self,
  edit runs: [u32],
  edit literals: [u32],
  edit eras: List<u32>,
  at: Int,
  start: Int,
  count: Int,
) {
  proved require runs.size == literals.size, @runs.size == @literals.size, 0 <= count
  proved require 0 <= at,
    at + count + lanes <= runs.size,
    0 <= start,
    start + count + lanes <= @runs.size
  proved require @has_written(eras, at), count == 0 or start + count <= @count
  claim @has_written(eras, at + count)
  claim listed(runs, literals, eras, at + count)
    == listed(old runs, old literals, old eras, at) + @list()[start..start + count]

  // Eras have no padding to read a row from.
  if @has_eras and count > 0 { eras.extend(@eras[start..start + count]) }
  var done = 0
  loop {
    invariant every k in 0..at {
      runs[k] == (old runs)[k] and literals[k] == (old literals)[k]
    }

    invariant every k in at..at + done {
      runs[k] == @runs[start + k - at] ^ (@flip & 1)
        and literals[k] == @literals[start + k - at] ^ @flip
    }

    decreases count - done

    from_runs = @runs[start + done..start + done + lanes]
    from_literals = @literals[start + done..start + done + lanes]
    var row_runs: Row = [0; lanes], row_literals: Row = [0; lanes]
    for k in 0..lanes { row_runs[k] = from_runs[k] ^ (@flip & 1) }
    for k in 0..lanes { row_literals[k] = from_literals[k] ^ @flip }
    runs[at + done..at + done + lanes].copy_from(row_runs)
    literals[at + done..at + done + lanes].copy_from(row_literals)
    done += lanes
    if done >= count { break }
  }
}
