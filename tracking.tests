import ./helpers { Job, unit_job }

// A period's travel is 0.1 rad.
fn passes(joint_count: Size, waypoints: [F64], positions: [F64], reach: F64) -> Bool {
  follows_path(Job { ..unit_job(joint_count, waypoints), period: 0.1 }.request(), positions, reach)
}

test "the last check finds a sample that's too far from the path in any joint, or isn't a number" {
  corner = [0.0, 0.0, 1.0, 0.0, 1.0, 1.0]
  expect passes(2, corner, [0.0, 0.0, 0.9, 0.1, 1.0, 1.0], 0.1)

  [x, y] = each([0.9 - 2e-9, 0.1 + 2e-9], [1.1 + 2e-9, 0.0], [1.0, -0.1 - 2e-9], [1.0, F64.nan()])
  expect not passes(2, corner, [0.0, 0.0, x, y, 1.0, 1.0], 0.1)
}

test "the last check finds an arm that goes backward, though every sample is on the path" {
  expect passes(1, [0.0, 1.0], [0.0, 0.6, 0.4, 1.0], 0.1)
  expect not passes(1, [0.0, 1.0], [0.0, 0.6, 0.39, 1.0], 0.1)
}

test "the last check finds an arm that doesn't double back with the path, or that skips a loop" {
  path = [0.0, 1.0, 0.5, 2.0]
  expect passes(1, path, [0.0, 0.9, 0.6, 2.0], 0.1)
  expect not passes(1, path, List.filled_by(21, i => F64(i) / 10.0), 0.1)
  expect not passes(1, [0.0, 1.0, 0.0], [0.0, 0.0], 0.1)
}

test "the last check accepts a path of one waypoint, and repeats" {
  expect passes(1, List.filled(each(1, 3), 4.0), [4.0, 4.0], 0.0)
}
