import ./helpers { Job, joint, unit_job }

fn state(position: F64, velocity: F64) -> State { State { position, velocity, acceleration: 0.0 } }

test "the last check finds any number that's over its own joint's limit, or isn't one" {
  limits = [joint(5.0, 5.0), joint(1.0, 2.0)]
  job = Job { waypoints: [0.0, 0.0], limits, period: 9.0, start_speed: F64(2).sqrt() }
  good = State { position: 0.0, velocity: -1.0, acceleration: -2.0 }
  expect is_safe([good, good, good, good], job.request())
  bad = each(
    State { ..good, velocity: -1.01 },
    State { ..good, acceleration: -2.01 },
    State { ..good, velocity: F64.nan() },
    State { ..good, acceleration: F64.nan() },
    State { ..good, position: F64.nan() },
  )

  expect not is_safe([good, good, good, bad], job.request())
}

// Checks a tenth of a second, in which joint 1 goes at up to 1 rad/s and 2 rad/s^2. Joint 0, which
// stands still, has far higher limits.
fn allows(from: F64, to: F64, moved: F64) -> Bool {
  limits = [joint(9.0, 99.0), joint(1.0, 2.0)]
  job = Job { waypoints: [0.0, 3.0], limits, period: 0.1, start_speed: from.abs() }
  still = state(0.0, 0.0)
  is_safe([still, state(3.0, from), still, state(3.0 + moved, to)], job.request())
}

test "the last check finds a move that's over the speed limit, though neither velocity is" {
  way = each(1.0, -1.0)
  expect allows(way, way, way * 0.1)
  expect not allows(way, way, way * (0.1 + 2e-9))
}

test "the last check finds a move that the velocity at either end couldn't lead to" {
  way = each(1.0, -1.0)
  (from, to) = each((0.0, way * 0.2), (way * 0.2, 0.0))
  expect allows(from, to, way * 0.01)
  expect not allows(from, to, way * (0.01 + each(2e-9, -2e-9)))
}

test "the last check finds a jump in velocity, wherever the positions are" {
  expect not allows(0.0, 0.21, F64(each(0..=21)) / 1000.0)
}

test "the last check finds a jump between any two samples, even if the speed is unlimited" {
  job = Job { waypoints: [0.0], limits: [joint(F64.max_value(), 1.0)], period: 0.001 }
  jump_at = each(1..5)
  states = List.filled_by(5, at => state(if at < jump_at { 0.0 } else { 1e-6 }, 0.0))
  expect not is_safe(states, job.request())
}

fn allows_start(start_speed: F64, velocities: [F64]) -> Bool {
  job = Job { ..unit_job(2, [0.0, 0.0]), start_speed }
  is_safe(velocities.map(velocity => state(0.0, velocity)), job.request())
}

test "the last check finds a start that's faster or slower than the one asked for" {
  expect allows_start(0.5, [0.3, -0.4]) and allows_start(0.0, [0.0, 0.0])
  expect not allows_start(each(0.0, 0.3, 0.4, 0.4999999, 0.5000001), [0.3, -0.4])
  expect not allows_start(1e-100, [0.0, 0.0])
}

test "the last check holds the samples to the reported deviation, and that to a clearance" {
  job = Job { ..unit_job(1, [0.0, 0.0]), period: 1.0 }
  states = [state(0.0, 0.0), state(0.1, 0.0), state(0.0, 0.0)]
  expect approve(states, job.request(), 0.1, 0.1) succeeds
  expect approve(states, job.request(), 0.1, each(0.09, 0.11)) fails :failed_check
}
