// The stretches of time that a search has already been through in vain.

import ./skymask { Interval, covers }

// The spans are kept in order and apart. Only speed depends on that.
pub type DeadEnds { spans: List<Interval> = [] }

pub fn DeadEnds.new() -> DeadEnds {
  claim every second: Int { not result.has(second) }

  DeadEnds {}
}

pub spec fn DeadEnds.has(self, second: Int) -> Bool { covers(@spans, second) }

pub fn DeadEnds.is_empty(self) -> Bool { @spans.is_empty() }

// The seconds that are worth searching next: from the first one at or after `from` that's in no
// dead end, up to the next dead end. It's empty if there's none before `until`.
pub inline fn DeadEnds.next_open(self, from: Int, until: Int) -> Interval {
  proved require from <= until
  claim from <= result.start <= result.end <= until,
    result.start < result.end or result.end == until
  claim every second in from..result.start { @has(second) }

  var start = from
  for span in @spans[@spans.partition_point(span => span.end <= from)..] {
    invariant from <= start <= until, every second in from..start { @has(second) }

    if start < span.start { return Interval { start, end: min(span.start, until) } }
    start = min(max(start, span.end), until)
  }

  Interval { start, end: until }
}

// Adds a span that lies between the others, and joins it to those that it touches.
pub fn DeadEnds.add(edit self, span: Interval) {
  claim every second: Int {
    if @has(second) { (old self).has(second) or span.start <= second < span.end }
  }

  at = @spans.partition_point(other => other.start <= span.start)
  joins_earlier = at > 0 and @spans[at - 1].end == span.start
  joins_later = at < @spans.size and @spans[at].start == span.end
  if joins_earlier and joins_later {
    @spans[at - 1].end = @spans[at].end
    @spans.remove(at)
  } else if joins_earlier {
    @spans[at - 1].end = span.end
  } else if joins_later {
    @spans[at].start = span.start
  } else {
    @spans.insert(at, span)
  }
}
