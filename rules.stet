// The rules of booking, second by second, for claims. None of this is compiled.

part of skymask

pub spec fn Request.bounds(self) -> Interval { @period else Interval { start: 0, end: @mask.size } }

// Whether a telescope whose mask has this size accepts the request.
pub spec fn Request.is_valid(self, size: Size) -> Bool {
  @length >= 1
    and 0 <= @bounds().start <= @bounds().end <= size
    and @setup >= 0
    and @gap >= 0
    and 1 <= @visits <= 100_000
    and @mask.size == size
    and @step >= 1
}

// Whether the request has this fault, among any others.
pub spec fn Fault.describes(self, request: Request, size: Size) -> Bool {
  match self {
    :fit(bad) => bad.describes(request.mask.size, request.length, request.bounds(), request.step)
    :setup(bad) => bad == request.setup and bad < 0
    :gap(bad) => bad == request.gap and bad < 0
    :visits(bad) => bad == request.visits and not (1 <= bad <= 100_000)
    :size(bad) => bad.left == size and bad.right == request.mask.size and bad.left != bad.right
  }
}

pub spec fn Outcome.visits(self) -> [Visit] {
  match self {
    :placed(visits) => visits
    :unplaced(_) => []
  }
}

// Whether any of the visits uses a second, for its setup or its exposure.
pub spec fn occupy(visits: [Visit], second: Int) -> Bool {
  any visit in visits { visit.setup.start <= second < visit.exposure.end }
}

// Whether a second of this free time is still free after the outcomes.
pub spec fn Mask.is_left(self, outcomes: [Outcome], second: Int) -> Bool {
  opaque

  @is_set(second) and every outcome in outcomes { not occupy(outcome.visits(), second) }
}

// Whether a visit is the request's whole setup, followed at once by its whole exposure.
pub spec fn Request.is_whole(self, visit: Visit) -> Bool {
  visit.setup.end - visit.setup.start == @setup
    and visit.exposure.start == visit.setup.end
    and visit.exposure.end - visit.exposure.start == @length
}

pub spec fn is_round(second: Int, step: Int) -> Bool { step >= 1 and second % step == 0 }

// Whether an exposure may start at this second, given the earlier requests' outcomes and this
// request's own visits so far.
pub spec fn Request.may_start(
  self,
  free: Mask,
  earlier: [Outcome],
  own: [Visit],
  start: Int,
) -> Bool {
  opaque

  @mask.fits(@length, @bounds(), start)
    and is_round(start, @step)
    and (every visit in own { visit.exposure.end + @gap <= start })
    and every second in start - @setup..start + @length {
      free.is_left(earlier, second) and not occupy(own, second)
    }
}

// Whether a visit is the earliest that may follow the request's own visits so far.
pub spec fn Request.is_next(
  self,
  free: Mask,
  earlier: [Outcome],
  own: [Visit],
  visit: Visit,
) -> Bool {
  opaque

  @is_whole(visit) and @may_start(free, earlier, own, visit.exposure.start) and every start: Int {
    if @may_start(free, earlier, own, start) { visit.exposure.start <= start }
  }
}

// Whether these are as many of the request's visits as fit, each as early as it may be.
pub spec fn Request.is_series(self, free: Mask, earlier: [Outcome], visits: [Visit]) -> Bool {
  opaque

  visits.size <= @visits
    and (every i, visit in visits { @is_next(free, earlier, visits[..i], visit) })
    and (visits.size == @visits
      or every start: Int { not @may_start(free, earlier, visits, start) })
}

// Whether the rules give the request this outcome.
pub spec fn Request.gets(self, free: Mask, earlier: [Outcome], outcome: Outcome) -> Bool {
  opaque

  match outcome {
    :placed(visits) => visits.size == @visits and @is_series(free, earlier, visits)
    :unplaced(count) => count < @visits
      and any visits: List<Visit> { visits.size == count and @is_series(free, earlier, visits) }
  }
}

// The last two say what must never go wrong, without using the rules above.

// No two visits share a second, whether they're of one request or of two.
pub spec fn never_clash(outcomes: [Outcome]) -> Bool {
  opaque

  every i, one in outcomes {
    every j, other in outcomes {
      every m, a in one.visits() {
        every n, b in other.visits() {
          (i == j and m == n) or a.exposure.end <= b.setup.start or b.exposure.end <= a.setup.start
        }
      }
    }
  }
}

// The request has no visits or all of them. Each is whole, has the telescope and the target, lies
// in the period, starts on a multiple of the step, and keeps the gap.
pub spec fn Request.is_served(self, free: Mask, visits: [Visit]) -> Bool {
  opaque

  (visits.size == 0 or visits.size == @visits) and every i, visit in visits {
    @is_whole(visit)
      and (every second in visit.setup.start..visit.exposure.end { free.is_set(second) })
      and (every second in visit.exposure.start..visit.exposure.end { @mask.is_set(second) })
      and @bounds().start <= visit.exposure.start
      and visit.exposure.end <= @bounds().end
      and is_round(visit.exposure.start, @step)
      and (i == 0 or visit.exposure.start - visits[i - 1].exposure.end >= @gap)
  }
}
