// The motion is slowed to take a duration. start.tests has moving starts.

import ../calls { Outputs, run, seconds, with_any_start, with_duration }
import ../expectations { expect_rules }
import ../helpers { Job, any_job, arm_job, corner_job, distance, line_job, planner_job, small_job }
import ../request { JointLimits }
import ../stretches { Stretch }

test "a slowed arm arrives on time, and keeps its limits, its path, its ends and its stops" (
  seed: u32,
) {
  set_time_limit(120s)
  expect_rules(with_duration(any_job(seed), seed))
}

test "with a duration, a real arm keeps every rule on a planner's path" {
  set_time_limit(120s)
  seed = u32(each(0..12))
  drawn = planner_job(seed, 100)
  job = with_any_start(if seed < 6 { drawn } else { drawn.with_clearance(seed) }, seed, most: 0.98)
  expect_rules(with_duration(job, seed))
}

fn peak(numbers: [F64]) -> F64 { numbers.map(number => number.abs()).max() else 0.0 }

test "twice the time takes half the speed and a quarter of the acceleration" {
  Outputs { positions, velocities, accelerations, .. } = run(line_job(2.4))
  expect positions.size == 2401
  expect peak(velocities).is_near(1.0, 0.01) and peak(accelerations).is_near(2.5, 0.025)
  expect positions[1200].is_near(1.0, 0.005) and positions.last() == 2.0
}

// A leg's wait is spread over it, so the film may be behind by that much of a fast period.
test "from rest, three times the duration is the same film at a third of the speed" (seed: u32) {
  job = Job { ..small_job(seed), period: 0.005 }
  (fast, slow) = (run(job), run(Job { ..job, duration: 3.0 * seconds(job) }))
  joints = job.limits.size
  for at, position in fast.positions {
    JointLimits { max_speed, max_acceleration } = job.limits[at % joints]
    later = at / joints * 3 * joints + at % joints
    expect slow.positions[later].is_near(position, max_speed * job.period)
    expect (3.0 * slow.velocities[later]).is_near(
      fast.velocities[at],
      2.0 * max_acceleration * job.period,
    )
  }
}

test "a very long duration is all spent moving" {
  velocities = run(line_job(600.0)).velocities
  expect velocities.size == 600001 and peak(velocities).is_near(0.004, 0.00004)
  expect velocities[1..600000].all(velocity => velocity > 0.0)
}

test "a duration keeps to the curve that a clearance gives" {
  job = Job { ..corner_job(0.1), duration: 4.496 }
  (fast, slow) = (run(corner_job(0.1)).positions, run(job).positions)
  expect fast.size == 2 * 1125 and slow.size == 2 * 4497
  for at, position in fast { expect slow[at / 2 * 8 + at % 2].is_near(position, 0.003) }
  expect run(job).max_deviation == run(corner_job(0.1)).max_deviation
}

test "a duration is taken to the nearest whole number of periods" {
  expect run(line_job(2.4004)).positions.size == 2401
  expect run(line_job(2.4006)).positions.size == 2402
  expect run(line_job(1.2006)).positions.size == 1202
  expect run(Job { ..line_job(2.25), period: 0.5 }).positions.size == 6
}

test "the stretches of a slowed move name the limit that would restrict it at full speed" {
  Outputs { positions, velocities, stretches, .. } =
    run(Job { ..arm_job([0.0, 0.0, 0.05, 0.1]), duration: 2.0 })
  expect distance(positions.chunk(1000, 2), [0.025, 0.05]) <= 0.001
  expect peak(velocities.chunks(2).map(arm => arm[1])).is_near(0.1, 0.001)
  expect stretches.all(each => each.joint == 1 and not each.is_speed_limit)
  expect stretches.last()?.end_time == 2.0
}

test "a duration changes when the stretches are, and nothing else about them" (seed: u32) {
  job = with_duration(with_any_start(any_job(seed), seed, most: 0.98), seed)
  untimed = run(Job { ..job, duration: none }).stretches
    .map(each => Stretch { ..each, start_time: 0.0, end_time: 0.0 })
  expect run(job).stretches.map(each => Stretch { ..each, start_time: 0.0, end_time: 0.0 })
    == untimed
}

test "a path that goes nowhere stands still for its duration" {
  job = Job { ..arm_job([0.5, 0.5]), duration: 0.1 }
  Outputs { positions, velocities, stretches, .. } = run(job)
  expect positions == List.filled(202, 0.5) and velocities == List.filled(202, 0.0)
  expect stretches.is_empty()
  expect run(Job { ..job, duration: 0.0004 }) fails :duration_too_short(job.period)
}

test "the legs share a duration in proportion to their own times" {
  (duration, samples, stop): (F64?, Int, Int) = each((none, 1403, 1201), (2.0, 2001, 1713))
  Outputs { positions, velocities, .. } =
    run(Job { ..line_job(duration), waypoints: [0.0, 2.0, 2.1], stops: [1] })
  expect positions.size == samples and positions[stop] == 2.0 and velocities[stop] == 0.0
}

test "a leg that stands still only gets extra time if no leg moves" {
  job = Job { ..line_job(3.0), waypoints: [0.0, 1.0, 1.05, 1.0], stops: [1], clearance: 0.1 }
  expect run(job).velocities.last_items(3).map(velocity => velocity > 0.0) == [true, false, false]

  Outputs { positions, stretches, .. } = run(Job { ..job, waypoints: [1.0, 1.0, 1.05, 1.0] })
  expect positions == List.filled(3001, 1.0) and stretches.last()?.end_time == 3.0
}

test "a bad duration is refused, and changes nothing" {
  var outputs = run(line_job(2.4))
  before = copy outputs
  bad = each(0.0, -0.0, -1.0, F64.infinity(), F64.nan())
  expect outputs.fill(line_job(bad)) fails :bad_duration
  expect outputs == before
}

test "a duration that's too short is refused with the fastest time, and changes nothing" {
  var outputs = run(line_job(2.4))
  before = copy outputs
  least = seconds(line_job(none))
  expect least.is_near(1.201, 1e-15)
  expect outputs.fill(line_job(each(1.0, 1.2004, 5e-324))) fails :duration_too_short(least)
  expect outputs == before
  expect run(line_job(1.201)).positions.size == 1202
}

test "the time that's named to a duration that's too short gives the same answer as none" (
  seed: u32,
) {
  job = with_any_start(small_job(seed), seed)
  too_short = Job { ..job, duration: seconds(job) - 0.6 * job.period }
  expect run(too_short) fails :duration_too_short(seconds(job))

  (given, fastest) = (run(Job { ..job, duration: seconds(job) }), run(job))
  expect given.fingerprint() == fastest.fingerprint() and given.stretches == fastest.stretches
}
