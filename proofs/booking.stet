// Lemmas for booking. The search only knows the free time and a second to start from, and these
// show that it follows rules.stet.

part of skymask

// The twin of `shape`. word.stet says why there are two.
spec fn Request.spec_shape(self) -> Shape { Shape { setup: @setup, length: @length, step: @step } }

spec fn Request.has_room(self, free: FreeTime, start: Int) -> Bool {
  @mask.fits(@length, @bounds(), start)
    and is_round(start, @step)
    and free.has_room(start - @setup, @setup + @length)
}

// No exposure can start in `from..until`.
spec fn Request.has_no_room(self, free: FreeTime, from: Int, until: Int) -> Bool {
  every start in from..until { not @has_room(free, start) }
}

spec fn Request.is_first(self, free: FreeTime, from: Int, visit: Visit) -> Bool {
  @is_whole(visit)
    and from <= visit.exposure.start
    and @has_room(free, visit.exposure.start)
    and @has_no_room(free, from, visit.exposure.start)
}

// Where the search starts after the first `count` visits.
spec fn Request.next_from(self, visits: [Visit], count: Int) -> Int {
  if 0 < count <= visits.size {
    visits[count - 1].exposure.end + max(@gap, @setup)
  } else {
    max(@bounds().start, @setup)
  }
}

spec fn Request.are_found(self, free: FreeTime, visits: [Visit]) -> Bool {
  every i, visit in visits { @is_first(free, @next_from(visits, i), visit) }
}

spec fn Request.are_all_found(self, free: FreeTime, visits: [Visit]) -> Bool {
  visits.size <= @visits
    and @are_found(free, visits)
    and (visits.size == @visits
      or @has_no_room(free, @next_from(visits, visits.size), @bounds().end))
}

spec fn are_in_order(size: Size, visits: [Visit]) -> Bool {
  (every visit in visits { 0 <= visit.setup.start < visit.exposure.end <= size })
    and every j in 0..visits.size {
      every i in 0..j { visits[i].exposure.end <= visits[j].setup.start }
    }
}

spec fn FreeTime.is_left_of(self, given: Mask, outcomes: [Outcome]) -> Bool {
  @settled.size == given.size
    and every second: Int { @is_set(second) == given.is_left(outcomes, second) }
}

spec fn follow_rules(given: Mask, requests: [Request], outcomes: [Outcome]) -> Bool {
  outcomes.size <= requests.size
    and every i, outcome in outcomes { requests[i].gets(given, outcomes[..i], outcome) }
}

// After its first `count` visits, a request may start wherever the search would find room.
proof fn may_start_in_room(
  request: Request,
  given: Mask,
  earlier: [Outcome],
  free: FreeTime,
  visits: [Visit],
  count: Int,
  start: Int,
) {
  require request.is_valid(given.size), free.is_left_of(given, earlier)
  require are_in_order(given.size, visits), 0 <= count <= visits.size
  claim request.may_start(given, earlier, visits[..count], start)
    == (start >= request.next_from(visits, count) and request.has_room(free, start))

  first = start - request.setup
  if request.may_start(given, earlier, visits[..count], start) {
    prove free.has_room(first, request.setup + request.length)
    if count > 0 {
      last = visits[..count][count - 1].exposure.end - 1
      prove occupy(visits[..count], last), last + request.gap < start, last < first
    }
  }
}

proof fn series_follows_rules(
  request: Request,
  given: Mask,
  earlier: [Outcome],
  free: FreeTime,
  visits: [Visit],
) {
  require request.is_valid(given.size), free.is_left_of(given, earlier)
  require are_in_order(given.size, visits), request.are_all_found(free, visits)
  claim request.is_series(given, earlier, visits)

  prove every i, visit in visits { request.is_next(given, earlier, visits[..i], visit) } by {
    prove every start: Int {
      if request.may_start(given, earlier, visits[..i], start) { visit.exposure.start <= start }
    } by {
      may_start_in_room(request, given, earlier, free, visits, i, start)
    }
  }

  if visits.size < request.visits {
    prove every start: Int { not request.may_start(given, earlier, visits, start) } by {
      may_start_in_room(request, given, earlier, free, visits, visits.size, start)
    }
  }
}

proof fn add_outcome(given: Mask, requests: [Request], earlier: [Outcome], outcome: Outcome) {
  spec outcomes = earlier + [outcome]

  require follow_rules(given, requests, earlier), earlier.size < requests.size
  require requests[earlier.size].gets(given, earlier, outcome)

  claim follow_rules(given, requests, outcomes)
  claim every second: Int {
    given.is_left(outcomes, second)
      == (given.is_left(earlier, second) and not occupy(outcome.visits(), second))
  }
}

proof fn dead_ends_stay(before: FreeTime, after: FreeTime, shape: Shape, dead_ends: DeadEnds) {
  spec length = shape.setup + shape.length

  require before.agrees_with(shape, dead_ends)
  require every second: Int {
    if after.is_set(second) { before.is_set(second) }
  }

  claim after.agrees_with(shape, dead_ends)

  prove every start: Int {
    if after.has_room(start, length) { before.has_room(start, length) }
  } by {
    prove every second in start..start + length { after.is_set(second) }
    prove every second in start..start + length { before.settled.is_set(second) }
    prove every second in start..start + length { before.recent.is_set(second) }
  }
}

spec fn is_apart_from(visit: Visit, others: [Visit]) -> Bool {
  every other in others {
    other.exposure.end <= other.setup.start
      or other.exposure.end <= visit.setup.start
      or visit.exposure.end <= other.setup.start
  }
}

// Two visits that overlapped would share the later one's first second.
proof fn shares_no_second(visit: Visit, others: [Visit]) {
  require visit.setup.start < visit.exposure.end
  require every second in visit.setup.start..visit.exposure.end { not occupy(others, second) }
  claim is_apart_from(visit, others)

  prove every other in others {
    max(visit.setup.start, other.setup.start) >= min(visit.exposure.end, other.exposure.end)
  } by {
    second = max(visit.setup.start, other.setup.start)
    prove if second < visit.exposure.end { not occupy(others, second) }
  }
}

spec fn is_clear_of(earlier: [Outcome], own: [Visit], visit: Visit) -> Bool {
  visit.setup.start < visit.exposure.end
    and is_apart_from(visit, own)
    and every outcome in earlier { is_apart_from(visit, outcome.visits()) }
}

proof fn visit_does_no_harm(
  request: Request,
  given: Mask,
  earlier: [Outcome],
  own: [Visit],
  visit: Visit,
) {
  require request.is_valid(given.size), request.is_next(given, earlier, own, visit)
  claim request.is_whole(visit), is_clear_of(earlier, own, visit)
  claim every second in visit.setup.start..visit.exposure.end { given.is_set(second) }
  claim every second in visit.exposure.start..visit.exposure.end { request.mask.is_set(second) }
  claim request.bounds().start <= visit.exposure.start, visit.exposure.end <= request.bounds().end
  claim is_round(visit.exposure.start, request.step)
  claim every other in own { other.exposure.end + request.gap <= visit.exposure.start }

  shares_no_second(visit, own)
}

proof fn outcome_does_no_harm(request: Request, given: Mask, earlier: [Outcome], outcome: Outcome) {
  spec visits = outcome.visits()

  require request.is_valid(given.size), request.gets(given, earlier, outcome)

  claim request.is_served(given, visits)
  claim every i, visit in visits { is_clear_of(earlier, visits[..i], visit) }

  prove every i, visit in visits {
    is_clear_of(earlier, visits[..i], visit)
      and request.is_whole(visit)
      and (every second in visit.setup.start..visit.exposure.end { given.is_set(second) })
      and (every second in visit.exposure.start..visit.exposure.end { request.mask.is_set(second) })
      and request.bounds().start <= visit.exposure.start
      and visit.exposure.end <= request.bounds().end
      and is_round(visit.exposure.start, request.step)
      and (i == 0 or visit.exposure.start - visits[..i][i - 1].exposure.end >= request.gap)
  } by {
    visit_does_no_harm(request, given, earlier, visits[..i], visit)
  }
}

proof fn rules_do_no_harm(given: Mask, requests: [Request], outcomes: [Outcome]) {
  require every request in requests { request.is_valid(given.size) }
  require follow_rules(given, requests, outcomes)
  claim never_clash(outcomes)
  claim every i, outcome in outcomes { requests[i].is_served(given, outcome.visits()) }

  prove every i, outcome in outcomes {
    requests[i].is_served(given, outcome.visits()) and every m, visit in outcome.visits() {
      is_clear_of(outcomes[..i], outcome.visits()[..m], visit)
    }
  } by {
    outcome_does_no_harm(requests[i], given, outcomes[..i], outcome)
  }
}
