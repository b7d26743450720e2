test "every night is dark, and the southern winter's are the longest" {
  nights = darkness().windows()

  // The year starts and ends in the middle of a night.
  expect nights.size == 366 and nights[0].start == 0 and nights[365].end == year
  longest = nights.max_by(night => night.length()) else panic("there are nights")
  expect 165 <= longest.start / day <= 175
  expect 10 * hour < longest.length() < 11 * hour
}

test "midnight is moonlit at the full moon, and not at the new moon" {
  moon = moonlight()
  for month in 0..12 {
    new_moon = 7 + month * 59 / 2
    expect not moon.has(new_moon * day) and moon.has((new_moon + 15) * day)
  }
}

// This goes from a time to an altitude, where `visibility` goes the other way.
fn altitude_of(target: Target, second: Int) -> F64 {
  time = F64(second)
  hour_angle = tau * (time - noon) / solar_day + sun_longitude(time) - target.right_ascension
  sine = latitude.sin() * target.declination.sin()
    + latitude.cos() * target.declination.cos() * hour_angle.cos()
  sine.asin()
}

test "a target is visible just when it's high enough" {
  for target in made_up_targets(20, seed: 1) {
    visible = visibility(target)
    for second in 0..year by 99_991 {
      margin = altitude_of(target, second) - lowest_target_altitude

      // The sky turns by less than this in the second to which an edge is rounded.
      if margin.abs() > 0.0001 { expect visible.has(second) == (margin > 0.0) }
    }
  }
}

test "a body that never sets has no gaps, and one that never rises has no seconds" {
  motion = Motion { transit: 1234.5, period: 86_164.09 }
  expect above(0.0, motion, _ => -1.5) == Mask.full(year)
  expect above(0.0, motion, _ => 1.5) == Mask.empty(year)
}
