// Shows that the three passes add up to the operation, by following the plain walk (walk.stet).

part of rows

// Each of the first two passes has done its work.
spec fn is_ready(left: Pairs, right: Pairs, located: Located, plan: Plan) -> Bool {
  opaque

  count = plan.count()
  flip = located.operation.right_flip ^ located.operation.result_flip
  are_matched(left, right)
    and plan.left_count == left.count
    and plan.right_count == right.count
    and left.count < count <= left.count + lanes
    and located.runs == left.runs()
    and located.literals == left.literals()
    and located.places == plan.places
    and are_located(left, right, plan.places, located.seconds, count)
    and located.is_marked(plan.marks, count)
    and plan.stretches == flipped(right.runs(), right.literals(), right.eras, flip)
    and count + lanes <= plan.resolved.size
    and every i in 0..count {
      plan.resolved[i] == pair_of(left.era(i), located.run(i), located.literal(i))
    }
}

// A place, in the model's terms. The padding's is past the last right pair.
proof fn read_place(left: Pairs, right: Pairs, i: Int, place: u32, seconds: u32) {
  spec group = left.end(i)
  spec at = Int(pairs_before(place))

  require are_matched(left, right)
  require 0 <= i < left.count + lanes, is_place(right, group, place, seconds)

  claim model.falls_at(right.list(), group, at),
    seconds == model.seconds_at(right.list(), group, at)
  claim word.fill_of(place) == model.carried_fill(right.list(), at)
  claim if i < left.count {
    group == left.list()[i].group
      and pairs_through(place) == at + Int(model.is_literal(right.list(), group, at))
  } else {
    at == right.count and pairs_through(place) == at + 1
  }

  pairs.read_words(right, at)
}

proof fn next_place(left: Pairs, right: Pairs, places: [u32], seconds: [u32], count: Int, i: Int) {
  require are_matched(left, right)
  require are_located(left, right, places, seconds, count), 0 <= i < count <= left.count + lanes
  claim pairs_before(places[i]) <= pairs_before(places[i + 1]) <= right.count
  claim (pairs_through(places[i]) <= pairs_before(places[i + 1])) == (i <= left.count)
  claim pairs_through(places[i + 1]) <= right.count + 1

  read_place(left, right, i, places[i + 1], seconds[i])
  if i > 0 { pairs.runs_rise(left, i - 1, i) }
}

proof fn places_rise(left: Pairs, right: Pairs, places: [u32], seconds: [u32], count: Int) {
  require are_matched(left, right)
  require are_located(left, right, places, seconds, count), count <= left.count + lanes
  claim do_rise(places, count)

  prove every i in 0..count { pairs_before(places[i]) <= pairs_before(places[i + 1]) } by {
    next_place(left, right, places, seconds, count, i)
  }
}

// A left run either gives the right mask's seconds, which may be inverted, or a fill of its own.
proof fn under_run(operation: Operation, run: u32, right_run: u32, seconds: u32) {
  spec flip = operation.right_flip ^ operation.result_flip

  claim operation.apply(word.fill_of(run), seconds)
    == if is_open(operation, run) { seconds ^ flip } else { operation.result_flip } by bits
  claim word.end_of(right_run ^ (flip & 1)) == word.end_of(right_run) by bits
  claim word.fill_of(right_run ^ (flip & 1)) == word.fill_of(right_run) ^ flip by bits
  claim (seconds ^ flip == word.fill_of(right_run) ^ flip)
    == (seconds == word.fill_of(right_run)) by bits
  claim (seconds ^ flip == seconds) == (flip == 0) by bits
}

proof fn resolved_run(operation: Operation, run: u32, place: u32) {
  spec resolved = (run & ~1) | (operation.apply(run, place) & 1)

  claim word.end_of(resolved) == word.end_of(run) by bits
  claim word.fill_of(resolved) == operation.apply(word.fill_of(run), word.fill_of(place)) by bits
}

// Copying or skipping a stretch gives what the walk does for each of its pairs.
proof fn pass_stretch(
  operation: Operation,
  left: Pairs,
  right: Pairs,
  output: [Pair],
  i: Int,
  start: Int,
  end: Int,
) {
  spec stretches = flipped(
    right.runs(),
    right.literals(),
    right.eras,
    operation.right_flip ^ operation.result_flip,
  )
  spec passed = if is_open(operation, left.runs()[i]) { stretches[start..end] } else { [] }

  require are_matched(left, right)
  require 0 <= i <= left.count, 0 <= start <= end <= right.count
  require walk.has_reached(operation, left.list(), right.list(), output, i, start)
  require i == left.count or model.group_before(right.list(), end) < left.list()[i].group
  decreases end

  claim walk.has_reached(operation, left.list(), right.list(), output + passed, i, end)

  if start < end {
    j = end - 1
    run = left.runs()[i]
    pass_stretch(operation, left, right, output, i, start, j)
    so_far = output + if is_open(operation, run) { stretches[start..j] } else { [] }
    walk.step(operation, left.list(), right.list(), so_far, i, j, right.list()[j].group)
    pairs.read_words(left, i)
    under_run(operation, run, right.runs()[j], right.literals()[j])
    under_run(operation, run, right.runs()[j], word.fill_of(right.runs()[j]))
  }
}

// What the plan does for one left pair.
proof fn read_plan(left: Pairs, right: Pairs, located: Located, plan: Plan, i: Int) {
  spec start = Int(pairs_through(plan.places[i]))
  spec end = Int(pairs_before(plan.places[i + 1]))
  spec kept = if located.is_kept(i) {
    [pair_of(left.era(i), located.run(i), located.literal(i))]
  } else {
    []
  }

  require is_ready(left, right, located, plan), 0 <= i < plan.count()

  claim plan.spliced(i + 1) == plan.spliced(i) + plan.stretch(i) + kept
  claim plan.stretch(i).size == located.length(i)
  claim if i <= left.count {
    start <= end <= right.count < plan.stretches.size
      and located.under(i) == end - start
      and plan.stretch(i)
        == if is_open(located.operation, left.runs()[i]) { plan.stretches[start..end] } else { [] }
  } else {
    located.length(i) == 0
  }

  claim if i >= left.count { not located.is_kept(i) and end == right.count }

  prove is_kept(plan.marks, i) == located.is_kept(i),
    has_stretch(plan.marks, i) == (located.length(i) != 0)
  next_place(left, right, plan.places, located.seconds, plan.count(), i)
  read_place(left, right, i, plan.places[i + 1], located.seconds[i])
  resolved_run(located.operation, left.runs()[i], plan.places[i + 1])
}

proof fn plan_fits(left: Pairs, right: Pairs, located: Located, plan: Plan) {
  require is_ready(left, right, located, plan)
  claim plan.fits()

  count = plan.count()
  prove every i in 0..count {
    (i < left.count or not located.is_kept(i))
      and (located.length(i) == 0
        or pairs_through(plan.places[i]) <= pairs_before(plan.places[i + 1]) <= right.count)
  } by {
    read_plan(left, right, located, plan, i)
  }

  prove every i in 1..count + 1 { pairs_through(plan.places[i]) <= right.count + 1 } by {
    next_place(left, right, plan.places, located.seconds, count, i - 1)
  }
}

proof fn plan_size(left: Pairs, right: Pairs, located: Located, plan: Plan, count: Int) {
  require is_ready(left, right, located, plan), 0 <= count <= plan.count()
  decreases count
  claim plan.spliced(count).size == located.total(count)

  if count > 0 {
    plan_size(left, right, located, plan, count - 1)
    read_plan(left, right, located, plan, count - 1)
  }
}

// The padding adds nothing after its first run.
proof fn plan_ends(left: Pairs, right: Pairs, located: Located, plan: Plan, count: Int) {
  require is_ready(left, right, located, plan), left.count < count
  decreases count
  claim plan.spliced(count) == plan.spliced(left.count) + plan.stretch(left.count)

  if count > left.count + 1 { plan_ends(left, right, located, plan, count - 1) }
  if count <= plan.count() { read_plan(left, right, located, plan, count - 1) }
}

// The walk after the first `i` left pairs, and then after the stretch that follows them.
proof fn follow_walk(left: Pairs, right: Pairs, located: Located, plan: Plan, i: Int) {
  spec operation = located.operation
  spec start = Int(pairs_through(plan.places[i]))
  spec end = Int(pairs_before(plan.places[i + 1]))

  require is_ready(left, right, located, plan), 0 <= i <= left.count < plan.count()
  decreases i

  claim walk.has_reached(operation, left.list(), right.list(), plan.spliced(i), i, start)
  claim walk.has_reached(
    operation,
    left.list(),
    right.list(),
    plan.spliced(i) + plan.stretch(i),
    i,
    end,
  )

  unfold is_ready(left, right, located, plan)
  if i == 0 {
    walk.start(operation, left.list(), right.list())
  } else {
    follow_walk(left, right, located, plan, i - 1)
    pass_literal(left, right, located, plan, i - 1)
  }

  read_plan(left, right, located, plan, i)
  read_place(left, right, i, plan.places[i + 1], located.seconds[i])
  pass_stretch(operation, left, right, plan.spliced(i), i, start, end)
}

proof fn pass_literal(left: Pairs, right: Pairs, located: Located, plan: Plan, i: Int) {
  spec operation = located.operation
  spec place = plan.places[i + 1]
  spec output = plan.spliced(i) + plan.stretch(i)

  require is_ready(left, right, located, plan), 0 <= i < left.count < plan.count()
  require walk.has_reached(operation, left.list(), right.list(), output, i, pairs_before(place))

  claim plan.spliced(i + 1) == model.added(output, left.list()[i].group, located.literal(i))
  claim walk.has_reached(
    operation,
    left.list(),
    right.list(),
    plan.spliced(i + 1),
    i + 1,
    pairs_through(place),
  )

  read_plan(left, right, located, plan, i)
  read_place(left, right, i, place, located.seconds[i])
  pairs.read_words(left, i)
  resolved_run(operation, left.runs()[i], place)
  walk.step(
    operation,
    left.list(),
    right.list(),
    output,
    i,
    pairs_before(place),
    left.list()[i].group,
  )
}

// If no literal changes and no pair is hidden, the result is the right mask. A stretch can't be
// inverted then, since it carries on from a literal that wasn't.
proof fn follow_unchanged(left: Pairs, right: Pairs, located: Located, plan: Plan, i: Int) {
  spec end = Int(pairs_before(plan.places[i + 1]))

  require is_ready(left, right, located, plan), 0 <= i <= left.count < plan.count()
  require every at in 0..plan.count() { located.is_unchanged(at) }
  decreases i

  claim end <= right.count and plan.spliced(i) + plan.stretch(i) == right.list()[..end]

  operation = located.operation
  start = Int(pairs_through(plan.places[i]))
  unfold is_ready(left, right, located, plan)
  read_plan(left, right, located, plan, i)
  if i > 0 {
    follow_unchanged(left, right, located, plan, i - 1)
    follow_walk(left, right, located, plan, i - 1)
    pass_literal(left, right, located, plan, i - 1)
    read_place(left, right, i - 1, plan.places[i], located.seconds[i - 1])
  }

  prove plan.spliced(i) == right.list()[..start]
  if start < end {
    pairs.read_words(left, i)
    under_run(operation, left.runs()[i], 0, model.carried_fill(right.list(), start))
    prove operation.right_flip ^ operation.result_flip == 0
    prove every at in start..end { plan.stretches[at] == right.list()[at] } by {
      pairs.read_words(right, at)
    }
  }
}

proof fn plan_is_right(left: Pairs, right: Pairs, located: Located, plan: Plan) {
  spec whole = plan.spliced(64 * plan.marks.size)

  require is_ready(left, right, located, plan)

  claim plan.fits(), whole.size == located.total(plan.count())
  claim model.is_valid(whole), model.carried_fill(whole, whole.size) == all_clear
  claim every pair in whole { pair.group >= 0 }
  claim located.operation.gives(left.list(), right.list(), whole)
  claim if every i in 0..plan.count() { located.is_unchanged(i) } { whole == right.list() }

  unfold is_ready(left, right, located, plan)
  plan_fits(left, right, located, plan)
  plan_size(left, right, located, plan, plan.count())
  plan_ends(left, right, located, plan, plan.count())
  plan_ends(left, right, located, plan, 64 * plan.marks.size)
  read_plan(left, right, located, plan, left.count)
  follow_walk(left, right, located, plan, left.count)
  walk.finish(located.operation, left.list(), right.list(), whole)
  prove every at in 0..whole.size { whole[at].group >= 0 } by { model.pair_is_valid(whole, at) }

  if every i in 0..plan.count() { located.is_unchanged(i) } {
    follow_unchanged(left, right, located, plan, left.count)
  }
}
