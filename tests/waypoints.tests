// The arm starts and ends where it should, passes its waypoints, and rests at its stops.

import ../calls { run, with_any_start }
import ../expectations {
  expect_limits_between_samples, expect_rules, expect_start_and_end, expect_waypoints_and_stops,
}
import ../helpers { Job, joint, planner_job, small_job, unit_job }

test "the motion goes from the first waypoint at the starting speed to rest at the last" (
  seed: u32,
) {
  job = with_any_start(small_job(seed), seed)
  expect_start_and_end(job, run(job))
}

test "the arm passes each waypoint in order, and rests at each stop" (seed: u32) {
  job = with_any_start(small_job(seed), seed)
  expect_waypoints_and_stops(job, run(job))
}

test "stops that are each a near repeat of the last don't add up to a jump" {
  var job = Job { ..unit_job(1, []), limits: [joint(1e-6, 1.0)] }
  for number in 0..100 {
    job.waypoints.push(F64(number) * 9e-10)
    job.stops.push(number)
  }

  job.waypoints.push(1e-6)
  expect_limits_between_samples(job, run(job))
}

test "a last waypoint that's a near repeat of a stop is reached, however slow the arm is" {
  job = Job { waypoints: [0.0, 1e-8, 1.09e-8], limits: [joint(1e-8, 1e-7)], stops: [1] }
  expect run(job).positions.last() == 1.09e-8
}

test "a real arm keeps every rule on a planner's path" (seed: u32) {
  set_time_limit(120s)
  expect_rules(with_any_start(planner_job(seed, 15), seed))
}

test "a real arm keeps every rule over hundreds of a planner's waypoints" {
  set_time_limit(120s)
  seed = u32(each(0..6))
  expect_rules(with_any_start(planner_job(seed, 300), seed))
}
