import random
import ./constraints { Constraints }
import ./helpers { joint }

fn line(slope: F64, width: F64) -> Crossing {
  Crossing.over(Cubic { angle: 0.0, slope, bend: 0.0, twist: 0.0 }, 0.0, width)
}

test "on a straight line, the least time is the textbook's" {
  limits = joint(1.0, 1.0)
  expect line(-1.0, 0.25).least_seconds(0.0, 0.0, limits).is_near(1.0, 1e-15)
  expect line(0.5, 6.0).least_seconds(0.0, 4.0, limits).is_near(3.5, 1e-15)

  // It can't get up to that exit, so it just speeds up all the way.
  expect line(1.0, 0.125).least_seconds(0.0, 1.0, limits).is_near(0.5, 1e-15)
  expect line(0.0, 1.0).least_seconds(0.0, 0.0, limits) == 0.0
}

test "the least time doesn't overflow where the largest number stands for no limit" {
  expect line(1.0, 3.0).least_seconds(0.0, 0.0, joint(2.0, F64.max_value())) == 1.5
  expect line(1.0, 3.0).least_seconds(0.0, 0.0, joint(F64.max_value(), 3.0)) == 2.0
  expect line(1.0, 3.0).least_seconds(0.0, 0.0, joint(F64.max_value(), F64.max_value())) < 1e-150
}

// The pace wavers over a long step, in which the joint may turn around. The limits are the least
// that this motion keeps.
test "no motion that keeps the limits is ruled out, or beats the least time" (seed: u32) {
  var rng = random.new(seed)
  slope = each(0.0, 2.0 * rng.float() - 1.0)
  (bend, twist) = (8.0 * rng.float() - 4.0, each(0.0, 16.0 * rng.float() - 8.0))
  cubic = Cubic { angle: 0.0, slope, bend, twist }
  (width, ripple, phase) = (0.01 + rng.float(), rng.float().powi(3), 7.0 * rng.float())
  paces = List.filled_by(1001, i => 1.01 + ripple * (phase + F64(i) / 200.0).sin())

  var speed = 0.0, acceleration = 0.0, seconds = 0.0
  for i in 0..1000 {
    (at, part) = (width * F64(i) / 1000.0, width / 1000.0)
    along = (paces[i + 1] - paces[i]) / (2.0 * part)
    for (place, pace) in [(at, paces[i]), (at + part, paces[i + 1])] {
      speed = max(speed, cubic.slope_at(place).abs() * pace.sqrt())
      acceleration =
        max(acceleration, (cubic.slope_at(place) * along + cubic.bend_at(place) * pace).abs())
    }

    seconds += 2.0 * part / (paces[i].sqrt() + paces[i + 1].sqrt())
  }

  (crossing, limits) =
    (Crossing.over(cubic, 0.0, width), joint(1.0001 * speed, 1.0001 * acceleration))
  var constraints = Constraints.new()
  constraints.add_crossing(crossing, limits)
  expect constraints.allow(paces[0], paces[1000])
  expect crossing.least_seconds(paces[0], paces[1000], limits) <= seconds
}

test "a joint that sets off from rest caps the pace by its bend" {
  var constraints = Constraints.new()
  cubic = Cubic { angle: 0.0, slope: 0.0, bend: 4.0, twist: 0.0 }
  constraints.add_crossing(Crossing.over(cubic, 0.0, 0.01), joint(9.0, 2.0))
  expect constraints.allow(0.5, 0.5)
  expect not constraints.allow(0.51, 0.5) and not constraints.allow(0.5, 0.51)
}
