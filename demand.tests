import random

// Returns the joint's greatest speed and acceleration at 101 points of a step.
fn measured_peaks(cubic: Cubic, from: F64, width: F64, entry: F64, exit: F64) -> (F64, F64) {
  var speed = 0.0, acceleration = 0.0
  for point in 0..=100 {
    part = F64(point) / 100.0
    (at, pace) = (from + part * width, entry + part * (exit - entry))
    along = (exit - entry) / (2.0 * width)
    speed = max(speed, cubic.slope_at(at).abs() * pace.sqrt())
    acceleration = max(acceleration, (cubic.slope_at(at) * along + cubic.bend_at(at) * pace).abs())
  }

  (speed, acceleration)
}

fn random_cubic(edit rng: random.Rng) -> Cubic {
  Cubic {
    angle: 0.0,
    slope: 2.0 * rng.float() - 1.0,
    bend: 8.0 * rng.float() - 4.0,
    twist: 16.0 * rng.float() - 8.0,
  }
}

test "on a straight line, the peaks are exact" {
  demand = Demand.over(Cubic { angle: 7.0, slope: -0.5, bend: 0.0, twist: 0.0 }, 3.0, 0.25)
  expect demand.peak_speed(1.0, 4.0) == 1.0 and demand.peak_acceleration(1.0, 4.0) == 3.0
}

test "no point of even a long step exceeds the peaks" (seed: u32) {
  var rng = random.new(seed)
  cubic = random_cubic(edit rng)
  (from, width, entry, exit) = (rng.float(), 0.01 + rng.float(), rng.float(), rng.float())
  demand = Demand.over(cubic, from, width)
  (speed, acceleration) = measured_peaks(cubic, from, width, entry, exit)
  expect speed <= demand.peak_speed(entry, exit) + 1e-12
  expect acceleration <= demand.peak_acceleration(entry, exit) + 1e-12
}

test "over a short step, the peaks are nearly reached" (seed: u32) {
  var rng = random.new(seed)
  cubic = random_cubic(edit rng)
  (from, entry) = (rng.float(), 1.0 + rng.float())
  exit = entry + 1e-4 * (2.0 * rng.float() - 1.0)
  demand = Demand.over(cubic, from, 1e-4)
  (speed, acceleration) = measured_peaks(cubic, from, 1e-4, entry, exit)
  expect demand.peak_speed(entry, exit).is_near(speed, 1e-3)
  expect demand.peak_acceleration(entry, exit).is_near(acceleration, 1e-6)
}
