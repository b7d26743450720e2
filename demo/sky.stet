// A pretend sky, over a mountain at 30° south. Every orbit is a circle, and the moon follows the
// sun's path. So it has the seasons and phases of the real one, but is no use for pointing a
// telescope. Second 0 is local midnight at the start of January 1.

import math { pi, tau }
import random
import skymask { Interval, Mask }

pub const hour = 3600
pub const day = 24 * hour
pub const year = 365 * day

// Angles are in radians, and times are in seconds.
const latitude = (-30.0).to_radians()
const axial_tilt = 23.44.to_radians()
const twilight_altitude = (-18.0).to_radians()
const lowest_target_altitude = 30.0.to_radians()

const solar_day = F64(day)
const noon = solar_day / 2.0
const solar_year = 365.2422 * solar_day
const march_equinox = 78.8 * solar_day
const lunar_month = 29.5306 * solar_day
const first_new_moon = 6.85 * solar_day

pub data Target { right_ascension: F64, declination: F64 }

// Targets spread evenly over the whole sky, so that some never rise high enough.
pub fn made_up_targets(count: Size, seed: Int) -> List<Target> {
  var rng = random.new(seed)
  List.filled_by(count, _ => Target {
    right_ascension: tau * rng.float(),
    declination: (2.0 * rng.float() - 1.0).asin(),
  })
}

// The sun is more than 18° below the horizon.
pub fn darkness() -> Mask {
  sun = Motion { transit: noon, period: solar_day }
  above(twilight_altitude, sun, time => declination_at(sun_longitude(time))).complement()
}

// The moon is up, and more than a quarter of it is lit.
pub fn moonlight() -> Mask {
  moon = drifting(moon_phase(noon), 1.0 / lunar_month)
  is_up = above(0.0, moon, time => declination_at(sun_longitude(time) + moon_phase(time)))

  // It's that bright for the two thirds of each month around the full moon.
  full_moons = Motion { transit: first_new_moon + lunar_month / 2.0, period: lunar_month }
  is_up.intersect(around_each(full_moons, _ => 2.0 / 3.0))
}

// The target is more than 30° above the horizon.
pub fn visibility(target: Target) -> Mask {
  star = drifting(target.right_ascension - sun_longitude(noon), -1.0 / solar_year)
  above(lowest_target_altitude, star, _ => target.declination)
}

// Something that comes to its peak at `transit`, and again in every `period` before and after.
type Motion { transit: F64, period: F64 }

// The motion of a body that's `angle` east of the sun on the first noon, and moves further east by
// `turns_per_second`.
fn drifting(angle: F64, turns_per_second: F64) -> Motion {
  period = 1.0 / (1.0 / solar_day - turns_per_second)
  Motion { transit: noon + angle / tau * period, period }
}

fn sun_longitude(time: F64) -> F64 { tau * (time - march_equinox) / solar_year }

// How far the moon is east of the sun.
fn moon_phase(time: F64) -> F64 { tau * (time - first_new_moon) / lunar_month }

fn declination_at(longitude: F64) -> F64 { (axial_tilt.sin() * longitude.sin()).asin() }

// When a body is higher than `altitude`. Its declination is taken once a day, as it transits.
fn above(altitude: F64, motion: Motion, declination_of: fn(F64) -> F64) -> Mask {
  around_each(motion, transit => {
    declination = declination_of(transit)
    cosine =
      (altitude.sin() - latitude.sin() * declination.sin()) / (latitude.cos() * declination.cos())

    // Beyond 1 the body never gets that high, and beyond -1 it never gets that low.
    cosine.clamp(-1.0, 1.0).acos() / pi
  })
}

// A mask with an interval centered on each transit, which lasts the given share of a period.
fn around_each(motion: Motion, share_at: fn(F64) -> F64) -> Mask {
  var intervals = List<Interval>()
  var turn = (-motion.transit / motion.period).floor()
  while motion.time_of(turn - 0.5) < F64(year) {
    half = share_at(motion.time_of(turn)) / 2.0
    start = nearest_second(motion.time_of(turn - half))
    end = nearest_second(motion.time_of(turn + half))
    intervals.push(Interval { start, end })
    turn += 1.0
  }

  Mask.from_intervals(year, intervals)
}

fn Motion.time_of(self, turn: F64) -> F64 { @transit + turn * @period }

// This trims the intervals that reach into another year.
fn nearest_second(time: F64) -> Int { time.round().to_int_clamped(0, year) }
