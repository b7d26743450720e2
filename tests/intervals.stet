// Short ways to write intervals, for the tests, the scripts and the benchmarks.

import ../skymask { Interval }

// This comes from README.md, and not from the package's own constant.
pub const largest_size = 1 << 56

pub fn span(start: Int, end: Int) -> Interval { Interval { start, end } }

pub fn shifted(intervals: [Interval], offset: Int) -> List<Interval> {
  intervals.map(interval => span(interval.start + offset, interval.end + offset))
}
