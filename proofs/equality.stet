// Shows that a set of seconds has only one valid list of pairs.

import ../model { Pair, carried_fill, group_before, is_set, is_valid, largest_group, seconds }
import ../word { group_size }

pub proof fn same_seconds(a: [Pair], b: [Pair]) {
  require is_valid(a), is_valid(b), every second: Int { is_set(a, second) == is_set(b, second) }
  claim a == b

  prove every group in 0..largest_group + 1 { seconds(a, group) == seconds(b, group) } by {
    prove every at in 0..32 {
      word.is_set(seconds(a, group), at) == word.is_set(seconds(b, group), at)
    } by {
      prove is_set(a, group * group_size + at) == is_set(b, group * group_size + at)
    }
  }

  same_start(a, b, max(a.size, b.size))
}

// After the pairs that they share, the list with the earlier next pair would have an edge there,
// and the other wouldn't.
proof fn same_start(a: [Pair], b: [Pair], count: Int) {
  require is_valid(a), is_valid(b), 0 <= count <= max(a.size, b.size)
  require every group in 0..largest_group + 1 { seconds(a, group) == seconds(b, group) }
  decreases count
  claim count <= a.size, count <= b.size, every at in 0..count { a[at] == b[at] }

  if count > 0 {
    at = count - 1
    same_start(a, b, at)
    if at < a.size { model.pair_is_valid(a, at) }
    if at < b.size { model.pair_is_valid(b, at) }
    group = if at < a.size and (at == b.size or a[at].group <= b[at].group) {
      a[at].group
    } else {
      b[at].group
    }

    model.read_at(a, group, at)
    model.read_at(b, group, at)
  }
}
