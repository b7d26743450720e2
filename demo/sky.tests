test "every night is dark, and the southern winter's are the longest" {
  nights = darkness().windows()

  // The year starts and ends in the middle of a night.
  expect nights.size == 366 and nights[0].start == 0 and nights[365].end == year
  longest = nights.max_by(night => night.length()) else panic("there are nights")
  expect 165 <= longest.start / day <= 175
  expect 10 * hour < longest.length() < 11 * hour
}

test "midnight is moonlit at the full moon, and not at the new moon" {
  moon = moonlight()
  for month in 0..12 {
    new_moon = 7 + month * 59 / 2
    expect not moon.has(new_moon * day) and moon.has((new_moon + 15) * day)
  }
}

// This goes from a time to an altitude, where `visibility` goes the other way.
fn altitude_of(target: Target, second: Int) -> F64 {
  time = F64(second)
  hour_angle = tau * (time - noon) / solar_day + sun_longitude(time) - target.right_ascension
  sine = latitude.sin() * target.declination.sin()
    + latitude.cos() * target.declination.cos() * hour_angle.cos()
  sine.asin()
}

test "a target is visible just when it's high enough" {
  for target in made_up_targets(20, seed: 1) {
    visible = visibility(target)
    for second in 0..year by 99_991 {
      margin = altitude_of(target, second) - lowest_target_altitude

      // The sky turns by less than this in the second to which an edge is rounded.
      if margin.abs() > 0.0001 { expect visible.has(second) == (margin > 0.0) }
    }
  }
}

// The altitude of a body on the sun's path, `angle` east of the sun.
fn altitude_from_sun(angle: F64, second: Int) -> F64 {
  longitude = sun_longitude(F64(second)) + angle
  altitude_of(Target { right_ascension: longitude, declination: declination_at(longitude) }, second)
}

// The masks take a declination once a day. In half a day, the sun's changes by less than 0.004, and
// the moon's by less than 0.05.
test "it's dark just when the sun is low enough" {
  dark = darkness()
  for second in 0..year by 9973 {
    margin = twilight_altitude - altitude_from_sun(0.0, second)
    if margin.abs() > 0.004 { expect dark.has(second) == (margin > 0.0) }
  }
}

test "it's moonlit just when the moon is up and over a quarter lit" {
  moonlit = moonlight()
  for second in 0..year by 9973 {
    phase = moon_phase(F64(second))
    altitude = altitude_from_sun(phase, second)
    lit = (1.0 - phase.cos()) / 2.0
    if altitude.abs() > 0.05 {
      expect moonlit.has(second) == (altitude > 0.0 and lit > 0.25)
    }
  }
}

test "a body that never sets has no gaps, and one that never rises has no seconds" {
  motion = Motion { transit: 1234.5, period: 86_164.09 }
  expect above(0.0, motion, _ => -1.5) == Mask.full(year)
  expect above(0.0, motion, _ => 1.5) == Mask.empty(year)
}
