// Books observations on one telescope.

part of skymask

pub const max_visits = 100_000

pub data Request {
  mask: Mask,                // when the target can be observed
  length: Int,               // how long each exposure is
  setup: Int = 0,            // how long the telescope slews before each exposure
  visits: Int = 1,           // how many exposures it needs
  gap: Int = 0,              // the least time from the end of one exposure to the start of the next
  period: Interval? = none,  // when the exposures have to be, or none for the whole mask
  step: Int = 1,             // each exposure starts on a multiple of this
}

// The setup ends as the exposure starts, and both use up the telescope.
pub data Visit { setup: Interval, exposure: Interval }

// All of a request's visits, earliest first, or else how many of them did fit.
pub type Outcome = placed(List<Visit>) | unplaced(Int)

// An outcome for each request, in order, and the time that's still free.
pub data Schedule { outcomes: List<Outcome>, free: Mask }

// The first request that was refused. Its position in the list counts from 0.
pub data BadRequest { position: Int, fault: Fault }

// If a request has several of these faults, the first is named, except that a bad step comes last.
pub type Fault = fit(BadFit) | setup(Int) | gap(Int) | visits(Int) | size(SizeMismatch)

BadRequest is Shown {
  fn text(self) -> Text {
    reason = match @fault {
      :fit(bad) => "{bad}"
      :setup(setup) => "the setup time {setup} is negative"
      :gap(gap) => "the gap {gap} is negative"
      :visits(visits) => "it has {visits} visits, and may have 1 to {max_visits}"
      :size(sizes) => "its mask has {sizes.right} seconds, and the telescope's has {sizes.left}"
    }

    "the request at index {@position} is refused: {reason}"
  }
}

// Books the requests in order, on a telescope that's free in this mask. Each visit goes as early as
// it can, and a request gets all of its visits or none.
pub fn Mask.book(self, requests: [Request]) -> Schedule fails BadRequest {
  claim never panics
  claim terminates
  claim succeeds == every request in requests { request.is_valid(@size) }
  claim if fails BadRequest { position, fault } {
    0 <= position < requests.size
      and fault.describes(requests[position], @size)
      and every request in requests[..position] { request.is_valid(@size) }
  }

  // A step is only named if nothing else is wrong with its request.
  claim if fails BadRequest { position, fault: :fit(:step(_)) } {
    Request { ..requests[position], step: 1 }.is_valid(@size)
  }

  // Each outcome is the one that rules.stet gives.
  claim if succeeds {
    result.outcomes.size == requests.size and every i, request in requests {
      request.gets(self, result.outcomes[..i], result.outcomes[i])
    }
  }

  claim if succeeds {
    result.free.size == @size and every second: Int {
      result.free.is_set(second) == @is_left(result.outcomes, second)
    }
  }

  // Whatever those rules say, no visits clash, and none is useless.
  claim if succeeds { never_clash(result.outcomes) }
  claim if succeeds {
    every i, request in requests { request.is_served(self, result.outcomes[i].visits()) }
  }

  for position, request in requests {
    invariant every i in 0..position { requests[i].is_valid(@size) }

    if request.find_fault(@size) is some(fault) { fail BadRequest { position, fault } }
  }

  var free = FreeTime.new(self), outcomes = List<Outcome>()

  // Requests of one shape share their dead ends, or each would pass all the scraps of free time
  // again.
  var searched = Map<Shape, DeadEnds>()
  for position, request in requests {
    // The outcomes so far follow the rules, and `free` is what they've left.
    invariant follow_rules(self, requests, outcomes)
    invariant outcomes.size == position, free.is_left_of(self, outcomes)
    invariant every shape, known in searched { free.agrees_with(shape, known) }

    shape = request.shape()
    var dead_ends = searched.swap_remove(shape) else DeadEnds.new()
    visits = request.earliest_visits(free, edit dead_ends)
    if not dead_ends.is_empty() { searched[shape] = dead_ends }
    proof series_follows_rules(request, self, outcomes, free, visits)
    spec earlier = outcomes
    if visits.size == request.visits {
      spec before = free
      free.use_up(visits)
      prove every other, known in searched { free.agrees_with(other, known) } by {
        dead_ends_stay(before, free, other, known)
      }

      outcomes.push(:placed(visits))
    } else {
      outcomes.push(:unplaced(visits.size))
    }

    proof add_outcome(self, requests, earlier, outcomes[position])
  }

  proof rules_do_no_harm(self, requests, outcomes)
  Schedule { outcomes, free: free.to_mask() }
}

fn Request.find_fault(self, size: Size) -> Fault? {
  claim (result is none) == @is_valid(size)
  claim if result is some(fault) { fault.describes(self, size) }
  claim if result is some(:fit(:step(_))) { Request { ..self, step: 1 }.is_valid(size) }

  // A bad length or period is named first, and a bad step last.
  bad_fit = find_bad_fit(@mask.size, @length, @period_or_all(), @step)
  if bad_fit is some(bad) and bad is not :step(_) { return :fit(bad) }
  if @setup < 0 { return :setup(@setup) }
  if @gap < 0 { return :gap(@gap) }
  if not (1 <= @visits <= max_visits) { return :visits(@visits) }
  if @mask.size != size { return :size(SizeMismatch { left: size, right: @mask.size }) }
  :fit(try bad_fit)
}

fn Request.period_or_all(self) -> Interval { @period else Interval { start: 0, end: @mask.size } }

// As many of the request's visits as fit.
fn Request.earliest_visits(self, free: FreeTime, edit dead_ends: DeadEnds) -> List<Visit> {
  proved require @is_valid(free.settled.size), free.agrees_with(@spec_shape(), dead_ends)
  claim free.agrees_with(@spec_shape(), dead_ends)
  claim @are_all_found(free, result), are_in_order(free.settled.size, result)

  period = @period_or_all()

  // A setup can't begin before second 0, or before the last exposure has ended.
  pause = max(@gap, @setup)
  var visits = List<Visit>(), from = max(period.start, @setup)
  while visits.size < @visits {
    // Each visit is the first that has room after the one before it.
    invariant @are_found(free, visits), are_in_order(free.settled.size, visits)
    invariant from == @next_from(visits, visits.size), from >= period.start, from >= @setup
    decreases @visits - visits.size

    visit = @first_visit(free, from, period.end, edit dead_ends) else break
    visits.push(visit)
    if pause >= period.end - visit.exposure.end { break }
    from = visit.exposure.end + pause
  }

  visits
}

// The earliest visit whose exposure lies in `from..until`. The target's mask and the free time take
// turns, and each skips what the other has ruled out.
fn Request.first_visit(
  self,
  free: FreeTime,
  from: Int,
  until: Int,
  edit dead_ends: DeadEnds,
) -> Visit? {
  proved require @is_valid(free.settled.size), free.agrees_with(@spec_shape(), dead_ends)
  proved require from >= @bounds().start, from >= @setup, until == @bounds().end
  claim free.agrees_with(@spec_shape(), dead_ends)
  claim if result is some(visit) {
    @is_first(free, from, visit)
  } else {
    @has_no_room(free, from, until)
  }

  shape = @shape()
  var rest = Interval { start: from, end: until }, target = Bookmark {}, telescope = Bookmarks {}
  while rest.start < rest.end {
    // No exposure can start in what has been passed.
    invariant from <= rest.start, rest.end == until, @has_no_room(free, from, rest.start)
    decreases until - rest.start

    window =
      try fit.first_long_window(@mask.pairs, @length, rest, Grid { step: @step }, edit target)
    starts = Interval { start: window.start - @setup, end: window.end - @length - @setup + 1 }
    next_window = target.second_after(@mask.pairs, pairs_per_window)
    match free.search_past_dead_ends(shape, starts, next_window, edit telescope, edit dead_ends) {
      :start(start) => return @visit_from(start)
      :none_before(reached) => rest.start = max(window.end, reached + @setup)
    }
  }

  none
}

// A window usually starts in one pair and ends in the next, so the next window starts in the pair
// after that. Only speed depends on it.
const pairs_per_window = 2

// The visit whose setup starts at this second.
inline fn Request.visit_from(self, start: Int) -> Visit {
  setup = Interval { start, end: start + @setup }
  Visit { setup, exposure: Interval { start: setup.end, end: setup.end + @length } }
}
