fn look_of(markings: Markings, speed: Speed, rate: Rate) -> Look {
  Disc { markings, speed }.look(rate)
}

test "one marking creeps, stands and reverses as its speed passes the camera's rate" {
  expect look_of(1, 1, 6) == :forward(1)
  expect look_of(1, 3, 6) == :flipping
  expect look_of(1, 5, 6) == :backward(1)
  expect look_of(1, 6, 6) == :still
  expect look_of(1, 7, 6) == :forward(1)
}

test "identical markings stand in for each other" {
  expect look_of(3, 4, 12) == :still
  expect look_of(3, 23, 12) == :backward(3)
  expect look_of(4, 5, 8) == :flipping
  expect look_of(6, 60, 7) == :forward(3)
}

// Watches the disc as an eye would: it finds the marking that's nearest to twelve o'clock in the
// second snapshot, by its angle in degrees.
fn nearest_angle(disc: Disc, rate: Rate) -> F64 {
  var nearest = 360.0
  for marking in 0..disc.markings {
    turns = F64(marking) / F64(disc.markings) + F64(disc.speed) / F64(rate)
    angle = (turns - turns.round()) * 360.0
    if angle.abs() < nearest.abs() { nearest = angle }
  }

  nearest
}

test "every look agrees with an eye that follows the nearest marking" {
  for markings in 1..=most_markings {
    for speed in 1..=top_speed {
      for rate in lowest_rate..=highest_rate {
        disc = Disc { markings, speed }
        seen = nearest_angle(disc, rate) / 360.0 * F64(markings * rate)
        error = match disc.look(rate) {
          :still => seen
          :forward(count) => seen - F64(count)
          :backward(count) => seen + F64(count)
          :flipping => seen.abs() - F64(rate) / 2.0
        }

        expect error.abs() < 0.000001
      }
    }
  }
}
