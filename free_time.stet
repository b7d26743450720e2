// The telescope's free time, while it's being booked.

part of skymask

// A second is free if it's set in both masks. Bad weather can make `settled` too large to write
// again for each request, so the latest visits are only taken out of `recent`, which stays small.
type FreeTime { settled: Mask, recent: Mask }

fn FreeTime.new(take free: Mask) -> FreeTime {
  FreeTime { recent: Mask.full(free.size), settled: free }
}

fn FreeTime.to_mask(self) -> Mask {
  pairs_left = combine(:intersect, @settled.pairs, @recent.pairs) else copy @settled.pairs
  Mask { size: @settled.size, pairs: pairs_left }
}

// The earliest start of `length` free seconds in the period.
fn FreeTime.first_start(self, length: Int, period: Interval) -> Int? {
  var rest = period
  loop {
    window = try fit.first_room(@settled.pairs, length, rest)
    if fit.first_room(@recent.pairs, length, window) is some(room) { return room.start }
    rest.start = window.end
  }
}

fn FreeTime.use_up(edit self, visits: [Visit]) {
  spans = visits.map(visit => Interval { start: visit.setup.start, end: visit.exposure.end })
  used = from_sorted(@recent.size, spans)
  @recent.pairs = combine(:subtract, @recent.pairs, used.pairs) else return

  // Around the square root, writing `recent` often costs as much as writing `settled` seldom.
  if @recent.word_count() > 2 * @settled.word_count().isqrt() { self = FreeTime.new(@to_mask()) }
}
