// Generated input for the tests. Random numbers seldom land on the edge of a word, so a position is
// drawn as a group and a place in it.

import random

import ../skymask { Interval }
import ./intervals { span }

type GroupIndex = Int where 0 <= it <= 15
type Inside = Int where 0 <= it < 32
type ShortLength = Int where 0 <= it < 63
type Place = first | second | last | at(Inside)

pub type Position { group: GroupIndex, place: Place }

pub fn Position.second(self) -> Int {
  32 * @group + match @place {
    :first => 0
    :second => 1
    :last => 31
    :at(offset) => offset
  }
}

// Long intervals make runs, and short ones and stripes make literals.
pub type Piece =
  | long(Position, Position)
  | short(Position, ShortLength)
  | stripes(Position, Position)

// The pieces' intervals, cut off at `size`, so that many of them end with the mask.
pub fn intervals_of(pieces: [Piece], size: Size) -> List<Interval> {
  uncut = pieces.flat_map(piece => uncut_intervals(piece))
  uncut.map(whole => Interval { start: min(whole.start, size), end: min(whole.end, size) })
}

fn uncut_intervals(piece: Piece) -> List<Interval> {
  match piece {
    :long(a, b) => [span(min(a.second(), b.second()), max(a.second(), b.second()))]
    :short(from, length) => [span(from.second(), from.second() + length)]
    :stripes(from, to) => {
      var stripes = List<Interval>()
      for start in from.second()..to.second() by 6 { stripes.push(span(start, start + 3)) }
      stripes
    }
  }
}

// Sorted intervals in spells of different kinds, so that a mask has hundreds of words, which are
// crowded in some places and far apart in others.
pub fn spells(edit rng: random.Rng, size: Size) -> List<Interval> {
  scales = [3, 20, 70, 200, 3000]
  var intervals = List<Interval>(), start = rng.below(2) * rng.below(100)
  while start < size {
    longest = scales[rng.below(scales.size)]
    longest_gap = scales[rng.below(scales.size)]
    for _ in 0..rng.below(6000 / (longest + longest_gap) + 2) {
      end = min(start + rng.below(longest), size)
      if start <= end { intervals.push(span(start, end)) }
      start = end + rng.below(longest_gap) + Int(end == size)
    }
  }

  intervals
}
