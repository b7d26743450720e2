// The telescope's free time, while it's being booked.

part of skymask

// A second is free if it's set in both masks. Bad weather can make `settled` too large to write
// again for each request, so the latest visits are only taken out of `recent`, which stays small.
type FreeTime { settled: Mask, recent: Mask }
  claim @settled.size == @recent.size

spec fn FreeTime.is_set(self, second: Int) -> Bool {
  @settled.is_set(second) and @recent.is_set(second)
}

spec fn FreeTime.has_room(self, start: Int, length: Int) -> Bool {
  model.are_set(@settled.pairs.list(), start, length)
    and model.are_set(@recent.pairs.list(), start, length)
}

fn FreeTime.new(take free: Mask) -> FreeTime {
  claim result.settled.size == free.size
  claim every second: Int { result.is_set(second) == free.is_set(second) }

  FreeTime { recent: Mask.full(free.size), settled: free }
}

fn FreeTime.to_mask(self) -> Mask {
  claim result.size == @settled.size
  claim every second: Int { result.is_set(second) == @is_set(second) }

  pairs_left = combine(:intersect, @settled.pairs, @recent.pairs) else copy @settled.pairs
  Mask { size: @settled.size, pairs: pairs_left }
}

fn FreeTime.use_up(edit self, visits: [Visit]) {
  proved require are_in_order(@settled.size, visits)
  claim @settled.size == old @settled.size
  claim every second: Int {
    @is_set(second) == ((old self).is_set(second) and not occupy(visits, second))
  }

  spans = visits.map(visit => Interval { start: visit.setup.start, end: visit.exposure.end })
  used = from_sorted(@recent.size, spans)
  @recent.pairs = combine(:subtract, @recent.pairs, used.pairs) else return

  // Around the square root, writing `recent` often costs as much as writing `settled` seldom.
  if @recent.word_count() > 2 * @settled.word_count().isqrt() { self = FreeTime.new(@to_mask()) }
}
