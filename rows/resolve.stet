// The second pass, which works out the result in each left literal's group.

part of rows

// Applies each left literal to the result's literal in its group, which starts out as the right
// mask's seconds. It also writes the result's runs, and marks what `splice` has to copy. Returns
// the number of pairs in the result, and whether it differs from the right mask.
inline fn resolve(
  operation: Operation,
  left: Pairs,
  count: Size,
  places: [u32],
  edit runs: [u32],
  edit literals: [u32],
  edit marks: [Marks],
) -> (Size, Bool) {
  spec located = Located {
    operation,
    runs: left.runs(),
    literals: left.literals(),
    places,
    seconds: old literals,
  }

  proved require count % lanes == 0, count <= left.count + lanes, count <= word.era_groups + lanes
  proved require count <= runs.size,
    count <= literals.size,
    count < places.size,
    do_rise(places, count)
  proved require count <= 64 * marks.size, every block in marks { block == Marks {} }
  claim located.is_written(runs, literals, count), located.is_marked(marks, count)
  claim result.0 == located.total(count)
  claim result.1 or every i in 0..count { located.is_unchanged(i) }

  var total = 0, sums: Row = [0; lanes], changes: Row = [0; lanes]
  proof no_marks(located, marks, count)
  for row in 0..count / lanes {
    invariant located.is_written(runs, literals, row * lanes), located.is_marked(marks, row * lanes)
    invariant every at in row * lanes..count { literals[at] == (old literals)[at] }
    invariant 0 <= total <= row * lanes, total + sums.sum() == located.total(row * lanes)
    invariant every k in 0..lanes { sums[k] <= pairs_before(places[row * lanes]) }
    invariant every at in 0..row * lanes { changes[at % lanes] != 0 or located.is_unchanged(at) }

    i = row * lanes
    left_runs = left.runs()[i..][..lanes]
    left_literals = left.literals()[i..][..lanes]
    around = places[i..][..lanes + 1]
    right_seconds = literals[i..][..lanes]
    var row_runs: Row = [0; lanes], row_literals: Row = [0; lanes], lengths: Row = [0; lanes]
    spec earlier_changes = changes
    for k in 0..lanes {
      invariant every lane in 0..k {
        located.has_lane(i + lane, row_runs[lane], row_literals[lane], lengths[lane])
      }

      invariant every lane in 0..k {
        changes[lane] != 0 or (earlier_changes[lane] == 0 and located.is_unchanged(i + lane))
      }

      invariant every lane in k..lanes { changes[lane] == earlier_changes[lane] }

      // A run's bit is the lowest of its word, and of its place.
      run_bit = operation.apply(left_runs[k], around[k + 1]) & 1
      row_runs[k] = (left_runs[k] & ~1) | run_bit
      row_literals[k] = operation.apply(left_literals[k], right_seconds[k])
      is_open = word.fill_of(left_runs[k] ^ operation.left_flip)
      length = stretch_length(around[k], around[k + 1])
      lengths[k] = length & is_open
      proof lane_lengths(operation, left_runs[k], length, row_literals[k], right_seconds[k])

      // Each run carries on from a literal, so it can only change if one of those does.
      changes[k] |= (row_literals[k] ^ right_seconds[k]) | (length & ~is_open)
    }

    runs[i..][..lanes].copy_from(row_runs)
    literals[i..][..lanes].copy_from(row_literals)
    kept = masks.bitmask_x16(k => row_literals[k] != word.fill_of(row_runs[k]))
    stretches = masks.bitmask_x16(k => lengths[k] != 0)
    edit block = marks[row / 4]
    block.kept |= u64(kept) << (row % 4 * lanes)
    block.stretches |= u64(stretches) << (row % 4 * lanes)
    proof {
      prove every k in 0..lanes { has_bit(kept, k) == located.is_kept(i + k) }
      prove every k in 0..lanes { has_bit(stretches, k) == (located.length(i + k) != 0) }
      total_of_row(located, i, kept, lengths, lanes)

      prove every k in 0..lanes { sums[k] + lengths[k] <= pairs_before(places[i + lanes]) } by {
        later_place(places, count, i, i + k)
        later_place(places, count, i + k, i + k + 1)
        later_place(places, count, i + k + 1, i + lanes)
      }
    }

    total += kept.count_ones()
    for k in 0..lanes { sums[k] += lengths[k] }
  }

  for k in 0..lanes { total += sums[k] }

  (total, masks.bitmask_x16(k => changes[k] != 0) != 0)
}

// The number of right pairs between two places. All of the padding has one place, with none
// between.
inline fn stretch_length(previous: u32, place: u32) -> u32 {
  pairs_before(place) - min(pairs_through(previous), pairs_before(place))
}
