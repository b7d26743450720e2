// Searches the telescope's free time for a second at which a visit can start.
//
// There are three levels. `fit.first_long_window` reads one mask. `scan_both_masks` reads the two
// that make up the free time. `search_past_dead_ends` only has it read what no earlier search has
// ruled out.

part of skymask

// All that the telescope has to know of a request, to say where a visit can go.
data Shape { setup: Int, length: Int, step: Int }

fn Request.shape(self) -> Shape {
  claim result == @spec_shape()

  Shape { setup: @setup, length: @length, step: @step }
}

spec fn Shape.is_valid(self) -> Bool {
  0 <= @setup <= word.largest_size and 1 <= @length <= word.largest_size and @step >= 1
}

// Whether the telescope has time for a visit whose setup starts at this second.
spec fn FreeTime.can_start(self, shape: Shape, start: Int) -> Bool {
  opaque

  Grid { step: shape.step, lead: shape.setup }.has(start)
    and @has_room(start, shape.setup + shape.length)
}

spec fn FreeTime.has_no_start(self, shape: Shape, from: Int, until: Int) -> Bool {
  every start in from..until { not @can_start(shape, start) }
}

// Booking only takes time away, so once this is true, it stays true.
spec fn FreeTime.agrees_with(self, shape: Shape, dead_ends: DeadEnds) -> Bool {
  opaque

  every start: Int {
    if dead_ends.has(start) { not @can_start(shape, start) }
  }
}

data Bookmarks { settled: Bookmark = Bookmark {}, recent: Bookmark = Bookmark {} }

// Where a setup can start, or else how far the search got without finding such a second.
type Finding = start(Int) | none_before(Int)

// The first of `starts` that a visit's setup can have. If there's none, the search may have ruled
// out some later seconds too. It skips the shape's dead ends, and adds to them.
//
// `next_window` is about when the target can next be observed, after `starts`.
fn FreeTime.search_past_dead_ends(
  self,
  shape: Shape,
  starts: Interval,
  next_window: Int?,
  edit bookmarks: Bookmarks,
  edit dead_ends: DeadEnds,
) -> Finding {
  proved require shape.is_valid(), 0 <= starts.start < starts.end <= @settled.size
  proved require @agrees_with(shape, dead_ends)
  claim match result {
    :start(start) => starts.start <= start < starts.end
      and @can_start(shape, start)
      and @has_no_start(shape, starts.start, start)
    :none_before(end) =>
      starts.end <= end <= @settled.size and @has_no_start(shape, starts.start, end)
  }

  claim @agrees_with(shape, dead_ends)

  var from = starts.start
  loop {
    invariant starts.start <= from < starts.end, @has_no_start(shape, starts.start, from)
    invariant @agrees_with(shape, dead_ends)
    decreases starts.end - from

    leg = @next_leg(from, dead_ends, edit bookmarks.settled)
    end = leg.scan_end(starts.end, next_window)
    found = @scan_both_masks(shape, Interval { start: leg.open.start, end }, edit bookmarks)
    reached = found else end
    if leg.is_worth_noting(reached) {
      dead_ends.add(Interval { start: leg.open.start, end: reached })
    }

    if reached >= starts.end { return :none_before(reached) }
    if found is some(start) { return :start(start) }
    from = reached
  }
}

// A part of a search that no dead end interrupts.
data Leg {
  open: Interval,          // the seconds up to the next dead end
  follows_dead_end: Bool,  // the search skipped one to get here
  horizon: Int,            // how far it's cheap to look ahead, within `open`
}

// Reading this many pairs takes longer than starting a search, or noting a dead end.
const look_ahead = 128

inline fn FreeTime.next_leg(self, from: Int, dead_ends: DeadEnds, edit bookmark: Bookmark) -> Leg {
  proved require 0 <= from <= @settled.size

  open = dead_ends.next_open(from, @settled.size)
  bookmark.move_to(@settled.pairs, open.start / group_size)
  ahead = bookmark.second_after(@settled.pairs, look_ahead) else open.end
  Leg { open, follows_dead_end: open.start > from, horizon: min(ahead, open.end) }
}

// Where to stop scanning, if the search needs the seconds before `needed`. It goes on to the
// horizon if the target's next window is soon, since searching once for each of many small windows
// would be slower. It also does after a dead end, which may then grow to meet the next.
inline fn Leg.scan_end(self, needed: Int, next_window: Int?) -> Int {
  is_window_soon = next_window is some(second) and second < @horizon
  wanted = if @follows_dead_end or is_window_soon { max(needed, @horizon) } else { needed }
  min(wanted, @open.end)
}

// Whether to keep it as a dead end that no setup can start before `reached`. Noting each short
// scan would make a long list, which is slow to add to.
inline fn Leg.is_worth_noting(self, reached: Int) -> Bool {
  reached > @open.start and (@follows_dead_end or reached >= @horizon)
}

// The first of `starts` that a visit's setup can have, found by reading the free time itself.
inline fn FreeTime.scan_both_masks(
  self,
  shape: Shape,
  starts: Interval,
  edit bookmarks: Bookmarks,
) -> Int? {
  proved require shape.is_valid(), 0 <= starts.start <= starts.end <= @settled.size
  claim @has_no_start(shape, starts.start, result else starts.end)
  claim if result is some(start) {
    starts.start <= start < starts.end and @can_start(shape, start)
  }

  length = shape.setup + shape.length
  grid = Grid { step: shape.step, lead: shape.setup }
  end = min(starts.end + length - 1, @settled.size)
  var rest = Interval { start: starts.start, end }
  loop {
    invariant starts.start <= rest.start <= end, rest.end == end
    invariant @has_no_start(shape, starts.start, min(rest.start, starts.end))
    decreases end - rest.start

    window = try fit.first_long_window(@settled.pairs, length, rest, grid, edit bookmarks.settled)
    room = fit.first_long_window(@recent.pairs, length, window, grid, edit bookmarks.recent)
    if room is some(found) { return found.start }
    rest.start = window.end
  }
}
