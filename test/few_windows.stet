// Checks that combining a few windows with a large mask doesn't pay for the parts of it that lie
// between them, unless the result has those parts. So the same windows have to take about as long
// with 64 times as much around them. That doesn't depend on the machine's speed or its caches.

import random
import skymask { Interval, Mask }

import ../demo/sky { year }
import ../tests/intervals { shifted, span }
import ../tests/places { Place, draw_place, era, usual }
import ../tests/stopwatch

// The large mask has a stripe in each minute of the year, or of its first 64th.
const minute = 60
const most_minutes = year / minute
const growth = 64

// A search may take a few more steps in the larger mask, but a walk would take 64 times as many.
const most_slowdown = 4

type Job = intersect | intersect_swapped | subtract | merge_covered

// Windows that lie close together, after some thousandths of the large mask.
data Cluster { thousandths: Int, windows: List<Interval> }

// `covered` is the part of `few` that `large` has too.
data Load { large: Mask, few: Mask, covered: Mask }

fn main() {
  for seed in 0..12 {
    var rng = random.new(seed)
    clusters = List.filled_by(1 + rng.below(4), _ => draw_cluster(edit rng))
    for place in [usual, draw_place(seed)] {
      var base = Load.new(shrunk(place), most_minutes / growth, clusters)
      var larger = Load.new(place, most_minutes, clusters)
      for job in Job.all {
        stopwatch.expect_within(
          "{job.name} of seed {seed} at {place}",
          most_slowdown,
          () => base.repeat(job),
          () => larger.repeat(job),
          patience: :rounds(fewest: 3, most: 100),
        )
      }
    }
  }
}

// Windows across the edge of an era take longer, so that edge has to divide both masks alike.
fn shrunk(place: Place) -> Place {
  to_edge = era - place.offset % era
  Place { ..place, offset: place.offset + to_edge - to_edge / growth }
}

// It's shorter than a thousandth of either mask.
fn draw_cluster(edit rng: random.Rng) -> Cluster {
  windows = List.filled_by(1 + rng.below(8), _ => {
    start = rng.below(6 * minute)
    span(start, start + 1 + rng.below(minute))
  })

  Cluster { thousandths: rng.below(1000), windows }
}

fn Load.new(place: Place, minutes: Size, clusters: [Cluster]) -> Load {
  large = place.mask(List.filled_by(minutes, i => span(i * minute + 10, i * minute + 40)))
  few = place.mask(clusters.flat_map(cluster => {
    shifted(cluster.windows, minutes * cluster.thousandths / 1000 * minute)
  }))

  Load { covered: few.intersect(large), large, few }
}

fn Load.repeat(edit self, job: Job) {
  for _ in 0..1000 {
    words = match job {
      :intersect => @few.intersect(@large).word_count()
      :intersect_swapped => @large.intersect(@few).word_count()
      :subtract => @few.subtract(@large).word_count()
      :merge_covered => {
        @large = replace(edit @large, Mask.empty(0)).merge(@covered)
        @large.word_count()
      }
    }

    if words == 0 { panic("{job.name} gave nothing") }
  }
}
