// Lemmas for searching part of a mask.

part of fit

// No stretch of `length` set seconds starts in `from..until`.
spec fn has_no_fit(list: [Pair], length: Int, from: Int, until: Int) -> Bool {
  every start in from..until { not are_set(list, start, length) }
}

proof fn lowest_other(seconds: u32, fill: u32, from: word.Offset) {
  spec others = (seconds ^ fill) & word.set_from(from)
  spec bit = others.trailing_zeros()

  require fill == all_clear or fill == all_set

  claim from <= bit <= group_size, (bit == group_size) == (others == 0) by bits
  claim every at in 0..32 {
    if from <= at <= bit {
      (word.is_set(seconds, at) == (fill == all_set)) == (at < bit)
    }
  } by bits
}

// From `from` on, a group's seconds are like `fill` up to the lowest bit that differs.
proof fn rest_of_group(list: [Pair], from: Int, fill: u32) {
  spec group = from / group_size
  spec seconds = model.seconds(list, group)
  spec others = (seconds ^ fill) & word.set_from(from % group_size)
  spec end = group * group_size + others.trailing_zeros()

  require from >= 0, fill == all_clear or fill == all_set

  claim from <= end, every second in from..end { is_set(list, second) == (fill == all_set) }
  claim if others == 0 {
    end == (group + 1) * group_size and word.fill_after(seconds) == fill
  } else {
    end / group_size == group and is_set(list, end) != (fill == all_set)
  }

  lowest_other(seconds, fill, from % group_size)
}

proof fn start_of_literal(list: [Pair], at: Int) {
  spec fill = model.carried_fill(list, at)
  spec first = list[at].group * group_size
  spec edge = first + (list[at].literal ^ fill).trailing_zeros()

  require model.is_valid(list), 0 <= at < list.size

  claim first <= edge < first + group_size, is_set(list, edge) != (fill == all_set)
  claim every second in first..edge { is_set(list, second) == (fill == all_set) }

  model.pair_is_valid(list, at)
  model.read_literal(list, at)
}

// A stretch that reaches past the next pair's literal has to cross its edge.
proof fn edge_in_the_way(list: [Pair], at: Int, length: Int, from: Int) {
  require model.is_valid(list), 0 <= at < list.size - 1
  require model.run_start(list, at + 2) <= from + length
  claim has_no_fit(list, length, from, model.run_start(list, at + 1))

  model.read_literal(list, at)

  // Either the run between the literals is clear, or the second at the edge is.
  start_of_literal(list, at + 1)
}
