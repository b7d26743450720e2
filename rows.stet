// Combines two masks a *row* of 16 pairs at a time, with vector instructions. It's fastest if the
// left one has fewer pairs.
//
// A walk that takes turns between the masks has to wait at each turn, and often guesses wrong which
// is next. So this one makes three passes, none of which has a branch for each pair. Each has its
// file in rows/:
//
// 1. `locate` finds where each left literal falls in the right mask.
// 2. `resolve` works out the result in those groups. Under each left run lies a *stretch* of right
//    pairs, which the run either hides or lets through.
// 3. `splice` copies out the resolved pairs that matter, and the stretches that were let through.

import masks

import ./bookmark { Bookmark }
import ./model { Pair }
import ./operation { Operation }
import ./pairs { Draft, Pairs, era_in }
import ./proofs/bits { one_more_bit, ones_below }
import ./proofs/walk
import ./word { all_clear }

part rows/locate, rows/resolve, rows/splice
part proofs/locate, proofs/resolve, proofs/rows, proofs/splice

// A place has room to count this many. Only a mask with eras can have more.
pub const most_pairs = word.era_groups

const lanes = 16
type Row = [u32; lanes]

// A bit for each of 64 left pairs.
data Marks {
  kept: u64 = 0,       // the result has a pair in its group
  stretches: u64 = 0,  // its run lets at least one right pair through
}

// Returns none if the result is the same as `right`.
pub simd fn combine(operation: Operation, left: Pairs, right: Pairs) -> Pairs? {
  spec combined = result else right

  proved require are_matched(left, right)
  claim combined.is_valid(), combined.has_eras() == left.has_eras()
  claim operation.gives(left.list(), right.list(), combined.list())

  // This takes in some padding, whose first run is the one after the last literal.
  count = (left.count + 1).round_up(lanes)

  // The passes share one allocation. Each part has room to read or write a row at any pair.
  room = count + lanes + 1
  var scratch = List.filled(3 * room, all_clear)
  make_passes(
    operation,
    left,
    count,
    right,
    places: edit scratch[..room],
    literals: edit scratch[room..2 * room],
    runs: edit scratch[2 * room..],
  )
}

// For each left pair, `places` has its place, and `runs` and `literals` have the result's pair in
// its group. The result starts out as the right mask, so `locate` fills in the literals from that,
// and `resolve` applies the operation to them. Keeping both would make large masks 14% slower.
inline fn make_passes(
  operation: Operation,
  left: Pairs,
  count: Size,
  right: Pairs,
  edit places: [u32],
  edit literals: [u32],
  edit runs: [u32],
) -> Pairs? {
  spec combined = result else right

  proved require are_matched(left, right)
  proved require left.count < count <= left.count + lanes, count % lanes == 0
  proved require places.size == count + lanes + 1, places[0] == 0
  proved require literals.size == places.size, runs.size == places.size
  claim combined.is_valid(), combined.has_eras() == left.has_eras()
  claim operation.gives(left.list(), right.list(), combined.list())

  var marks = List.filled(count.ceil_div(64), Marks {})
  locate(left, count, right, edit places, edit literals)

  spec located = Located {
    operation,
    runs: left.runs(),
    literals: left.literals(),
    places,
    seconds: literals,
  }

  proof places_rise(left, right, places, literals, count)
  (total, is_changed) =
    resolve(operation, left, count, places, edit runs, edit literals, edit marks[..])
  resolved = Source.over(left, runs, literals, flip: 0)
  flip = operation.right_flip ^ operation.result_flip
  stretches = Source.over(right, right.runs(), right.literals(), flip)
  spec plan = plan_of(marks, places, resolved, stretches)
  proof plan_is_right(left, right, located, plan)

  // This is the usual case when many masks are merged into one, which soon covers the rest.
  if not is_changed { return none }

  var output = Draft.new(total, left.has_eras())
  splice(marks, places, resolved, stretches, edit output)
  spliced = output.finish()
  prove spliced.list() == plan.spliced(64 * marks.size)
  spliced
}

// A *place* says where a group falls in the right mask: the number of pairs before it, then a bit
// for whether the next pair's literal is that very group, and then the bit of that pair's run.
inline fn place_of(before: u32, is_literal: Bool, run: u32) -> u32 {
  (before << 2) | (if is_literal { 2 } else { 0 }) | (run & 1)
}

inline fn pairs_before(place: u32) -> u32 { place >> 2 }
inline fn pairs_through(place: u32) -> u32 { (place >> 2) + ((place >> 1) & 1) }
