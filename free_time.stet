// The telescope's free time, while it's being booked.

part of skymask

// A second is free if it's set in both masks. Bad weather can make `settled` too large to write
// again for each request, so the latest visits are only taken out of `recent`, which stays small.
type FreeTime { settled: Mask, recent: Mask }
  claim @settled.size == @recent.size

spec fn FreeTime.is_set(self, second: Int) -> Bool {
  @settled.is_set(second) and @recent.is_set(second)
}

spec fn FreeTime.has_room(self, start: Int, length: Int) -> Bool {
  model.are_set(@settled.pairs.list(), start, length)
    and model.are_set(@recent.pairs.list(), start, length)
}

fn FreeTime.new(take free: Mask) -> FreeTime {
  claim result.settled.size == free.size
  claim every second: Int { result.is_set(second) == free.is_set(second) }

  FreeTime { recent: Mask.full(free.size), settled: free }
}

fn FreeTime.to_mask(self) -> Mask {
  claim result.size == @settled.size
  claim every second: Int { result.is_set(second) == @is_set(second) }

  pairs_left = combine(:intersect, @settled.pairs, @recent.pairs) else copy @settled.pairs
  Mask { size: @settled.size, pairs: pairs_left }
}

// All that the telescope has to know of a request, to say where a visit can go.
data Shape { setup: Int, length: Int, step: Int }

spec fn Shape.is_valid(self) -> Bool {
  0 <= @setup <= word.largest_size and 1 <= @length <= word.largest_size and @step >= 1
}

// Whether the telescope has time for a visit whose setup starts at this second.
spec fn FreeTime.can_start(self, shape: Shape, start: Int) -> Bool {
  opaque

  Grid { step: shape.step, lead: shape.setup }.has(start)
    and @has_room(start, shape.setup + shape.length)
}

spec fn FreeTime.has_no_start(self, shape: Shape, from: Int, until: Int) -> Bool {
  every start in from..until { not @can_start(shape, start) }
}

// Booking only takes time away, so once this is true, it stays true.
spec fn FreeTime.agrees_with(self, shape: Shape, dead_ends: DeadEnds) -> Bool {
  opaque

  every start: Int {
    if dead_ends.has(start) { not @can_start(shape, start) }
  }
}

data Bookmarks { settled: Bookmark = Bookmark {}, recent: Bookmark = Bookmark {} }

// Reading this many pairs takes longer than starting a search, or noting a dead end.
const look_ahead = 128

// The first of `starts` that a visit's setup can have. If there's none, it's a later second, before
// which there's still none. It skips the shape's dead ends, and adds to them.
//
// `next_window` is about when the target can next be observed. If that's soon, this looks further
// ahead, since searching once for each of many small windows would be slower. So it does from a
// dead end, which may then grow to meet the next.
fn FreeTime.first_chance(
  self,
  shape: Shape,
  starts: Interval,
  next_window: Int?,
  edit bookmarks: Bookmarks,
  edit dead_ends: DeadEnds,
) -> Int {
  proved require shape.is_valid(), 0 <= starts.start < starts.end <= @settled.size
  proved require @agrees_with(shape, dead_ends)
  claim starts.start <= result <= @settled.size, @has_no_start(shape, starts.start, result)
  claim if result < starts.end { @can_start(shape, result) }
  claim @agrees_with(shape, dead_ends)

  var from = starts.start
  loop {
    invariant starts.start <= from < starts.end, @has_no_start(shape, starts.start, from)
    invariant @agrees_with(shape, dead_ends)
    decreases starts.end - from

    open = dead_ends.next_open(from, @settled.size)
    has_skipped = open.start > from
    _ = bookmarks.settled.move_to(@settled.pairs, open.start / group_size)
    horizon =
      min(bookmarks.settled.second_after(@settled.pairs, look_ahead) else open.end, open.end)
    wanted = if has_skipped or (next_window is some(next) and next < horizon) {
      max(starts.end, horizon)
    } else {
      starts.end
    }

    chance = @first_start(
      shape,
      Interval { start: open.start, end: min(wanted, open.end) },
      edit bookmarks,
    )

    // Noting each short search would make a long list, which is slow to add to.
    if chance > open.start and (has_skipped or chance >= horizon) {
      dead_ends.add(Interval { start: open.start, end: chance })
    }

    if chance < open.end or chance >= starts.end { return chance }
    from = chance
  }
}

// The first of `starts` that a visit's setup can have, or their end.
inline fn FreeTime.first_start(
  self,
  shape: Shape,
  starts: Interval,
  edit bookmarks: Bookmarks,
) -> Int {
  proved require shape.is_valid(), 0 <= starts.start <= starts.end <= @settled.size
  claim starts.start <= result <= starts.end, @has_no_start(shape, starts.start, result)
  claim if result < starts.end { @can_start(shape, result) }

  length = shape.setup + shape.length
  grid = Grid { step: shape.step, lead: shape.setup }
  end = min(starts.end + length - 1, @settled.size)
  var rest = Interval { start: starts.start, end }
  loop {
    invariant starts.start <= rest.start <= end, rest.end == end
    invariant @has_no_start(shape, starts.start, min(rest.start, starts.end))
    decreases end - rest.start

    window = fit.first_room(@settled.pairs, length, rest, grid, edit bookmarks.settled)
      else return starts.end
    if fit.first_room(@recent.pairs, length, window, grid, edit bookmarks.recent) is some(room) {
      return room.start
    }

    rest.start = window.end
  }
}

fn FreeTime.use_up(edit self, visits: [Visit]) {
  proved require are_in_order(@settled.size, visits)
  claim @settled.size == old @settled.size
  claim every second: Int {
    @is_set(second) == ((old self).is_set(second) and not occupy(visits, second))
  }

  spans = visits.map(visit => Interval { start: visit.setup.start, end: visit.exposure.end })
  used = from_sorted(@recent.size, spans)
  @recent.pairs = combine(:subtract, @recent.pairs, used.pairs) else return

  // Around the square root, writing `recent` often costs as much as writing `settled` seldom.
  if @recent.word_count() > 2 * @settled.word_count().isqrt() { self = FreeTime.new(@to_mask()) }
}
