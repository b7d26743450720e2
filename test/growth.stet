// Checks how time grows, in masks without eras, which take the same ways as a year's masks do. It
// compares each job with itself on other masks, so it doesn't depend on the machine's speed.

import skymask { Interval, Mask }

import ../tests/stopwatch

const few = 1 << 13
const many = 1 << 19

// The seconds from one window to the next. Masks of `many` windows still have no eras at `wide`.
const narrow = 1 << 9
const wide = 1 << 14

// A quick walk through the seconds could hide behind the work on `few` windows, but not on these.
const fewest = 1 << 7
const widest = 1 << 22

// A window may take this many times as long in the larger masks, which don't fit in the cache. A
// walk that went back over the words would take up to 64 times as long, and one through the
// seconds 32.
const most_slowdown = 10

type Job =
  | build_apart
  | build_unsorted
  | intersect
  | merge
  | subtract
  | complement
  | intersect_sparse
  | count
  | long_windows
  | all_windows
  | has
  | first_fit

// Each window of `early` overlaps one of `late`, and `sparse` has a window for every 64 of theirs.
data Load {
  intervals: List<Interval>,
  reversed: List<Interval>,
  early: Mask,
  late: Mask,
  sparse: Mask,
}

fn main() {
  base = Load.new(few, narrow)
  more_windows = Load.new(many, narrow)
  more_seconds = Load.new(few, wide)
  small = Load.new(fewest, narrow)
  nearly_all_runs = Load.new(fewest, widest)
  for job in Job.all {
    compare(job, base, more_windows, "64 times the windows")
    compare(job, base, more_seconds, "32 times the seconds")
    compare(job, small, nearly_all_runs, "8,192 times the seconds")
  }
}

fn Load.new(count: Size, spacing: Int) -> Load {
  size = count * spacing
  intervals = repeated(count, spacing, 40, spacing / 2)
  Load {
    intervals,
    reversed: intervals.reversed(),
    early: Mask.from_intervals(size, intervals),
    late: Mask.from_intervals(size, repeated(count, spacing, spacing / 4, 3 * spacing / 4)),
    sparse: Mask.from_intervals(size, repeated(count / 64, 64 * spacing, 100, 32 * spacing)),
  }
}

fn repeated(count: Size, spacing: Int, start: Int, end: Int) -> List<Interval> {
  List.filled_by(count, i => Interval { start: i * spacing + start, end: i * spacing + end })
}

fn compare(job: Job, base: Load, larger: Load, change: Str) {
  stopwatch.expect_within(
    "{job.name} of each window, with {change}",
    most_slowdown,
    () => repeat(job, base),
    () => repeat(job, larger),
    patience: :rounds(fewest: 3, most: 20),
  )
}

// A smaller load is run more often, so that each is timed over the same number of windows.
fn repeat(job: Job, load: Load) {
  for turn in 0..many / load.intervals.size {
    if run(job, load, turn) == 0 { panic("{job.name} gave nothing") }
  }
}

// `has` and `first_fit` ask about other seconds at each turn, or an optimizer could reuse their
// answers.
fn run(job: Job, load: Load, turn: Int) -> Int {
  size = load.early.size
  match job {
    :build_apart => Mask.from_intervals(size, load.intervals).word_count()
    :build_unsorted => Mask.from_intervals(size, load.reversed).word_count()
    :intersect => load.early.intersect(load.late).word_count()
    :merge => (copy load.early).merge(load.late).word_count()
    :subtract => load.early.subtract(load.late).word_count()
    :complement => load.early.complement().word_count()
    :intersect_sparse => load.early.intersect(load.sparse).word_count()
    :count => load.early.count()
    :long_windows => load.early.windows(min_length: 100).size
    :all_windows => load.early.windows().size
    :has => load.intervals.count(interval => load.early.has(interval.start + turn % 128))
    :first_fit => load.intervals.count(night => just_fits(load.early, night, turn % 128))
  }
}

// The longer length fits in no later window either, so a search that ran on would read them all.
fn just_fits(mask: Mask, night: Interval, delay: Int) -> Bool {
  rest = Interval { start: night.start + delay, end: night.end }
  wider = Interval { start: rest.start, end: night.end + 200 }
  mask.first_fit(rest.length(), wider) == rest and mask.first_fit(night.length() + 1, wider) is none
}
