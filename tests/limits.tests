// The joints keep their limits, whatever size those are.

import ../calls { Outputs, run, run_at_any_scale, with_any_start }
import ../expectations { expect_limits_between_samples }
import ../helpers { Job, arm_job, joint, small_job, unit_job, wild_job }

test "the positions alone show that the limits hold, between the samples too" (seed: u32) {
  job = with_any_start(small_job(seed), seed)
  expect_limits_between_samples(job, run(job))
}

test "the accelerations add up to the velocities" {
  job = Job { ..unit_job(2, [0.0, 0.0, 1.0, 0.2, 1.2, 1.0, 0.0, 1.5]), period: 0.001 }
  Outputs { velocities, accelerations, .. } = run(job)
  var sums = [0.0, 0.0]
  for at, velocity in velocities {
    expect sums[at % 2].is_near(velocity, 0.01)
    sums[at % 2] += accelerations[at] * job.period
  }
}

test "the acceleration doesn't chatter while one joint cruises through a bend" {
  var job = Job { waypoints: [], limits: [joint(1.0, 3.0), joint(9.0, 4.0)], period: 0.001 }
  for number in 0..=40 {
    job.waypoints.extend([F64(number) / 20.0, (F64(number) / 20.0).powi(2)])
  }

  Outputs { accelerations, stretches, .. } = run(job)
  expect stretches.map(each => (each.joint, each.is_speed_limit))
    == [(0, false), (0, true), (1, false)]
  for sample in 400..1400 {
    expect accelerations[2 * sample].is_near(0.0, 0.05)
    expect accelerations[2 * sample + 1].is_near(2.0, 0.1)
  }
}

test "limits of wildly different sizes are kept, on paths of any size" (seed: u32) {
  set_time_limit(120s)
  expect run_at_any_scale(wild_job(seed)) succeeds
}

test "the largest number can stand for no limit" {
  limits = [
    each(joint(F64.max_value(), 1.0), joint(1.0, F64.max_value())),
    joint(F64.max_value(), F64.max_value()),
  ]
  clearance: F64? = each(none, 1e-6, 0.1)
  expect run(Job { waypoints: [0.0, 0.0, 1.0, 0.5, 2.0, 0.0], limits, clearance }) succeeds
}

test "a joint can move far on its own with limits of 1e9, but not with the largest number" {
  var job = Job { ..arm_job([0.0, 0.0, 1.0, 0.0, 1.0, 1.0]), stops: [1] }
  job.limits[1] = joint(1e9, 1e9)
  expect run(job).positions.size == 2 * 703
  job.limits[1] = joint(F64.max_value(), F64.max_value())
  expect run(job) fails :out_of_range
}

test "numbers whose squares don't fit in a float are out of range" {
  job = each(
    unit_job(1, [-1e200, 1e200]),
    Job { waypoints: [0.0, 1.0], limits: [joint(8e-160, 1.0)], period: 1e157 },
    Job { waypoints: [0.0, 9.0], limits: [joint(1e308, 1e308)] },
  )

  expect run(job) fails :out_of_range
  expect run(Job { ..job, clearance: 0.1 }) fails :out_of_range
}

test "an acceleration that overflows is out of range, and not a bug in the library" {
  limits = [joint(F64.max_value(), F64.max_value())]
  waypoints = [0.0, -0.0003, 0.0, -1.8e-6]
  expect run_at_any_scale(Job { waypoints, limits }) fails :out_of_range
}
