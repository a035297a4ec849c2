// The starting speed: on its own, then with a clearance, and then with a duration.
//
// ideal.tests compares the fastest start with the best that's possible, and repeats.tests shows
// that a repeat doesn't change it.

import ../calls {
  Outputs, fastest_start, longest_duration, run, seconds, with_any_start, with_duration, with_start,
}
import ../expectations {
  expect_heading, expect_limits_between_samples, expect_rules, expect_start_and_end,
}
import ../helpers { Job, any_job, arm_job, distance, joint, line_job, small_job, unit_job }
import ../request { Refusal }

test "the fastest start that a refusal names is accepted, and anything more changes nothing" (
  seed: u32,
) {
  job = small_job(seed)
  fastest = fastest_start(job)
  var outputs = run(Job { ..job, start_speed: fastest })
  before = copy outputs
  expect outputs.fill(Job { ..job, start_speed: fastest * 1.000001 + 1e-12 }) fails :start_too_fast(
    _
  )
  expect outputs == before
}

test "a start that's barely over the fastest, or too slow to square, is accepted" {
  job = unit_job(2, [0.0, 0.0, 3.0, 4.0])
  start_speed = each(fastest_start(job) * (1.0 + 0.99e-8), 1e-149, 1e-160, 1e-170, 5e-324)
  expect run(Job { ..job, start_speed }) succeeds
}

test "a moving start is directed at the first waypoint that isn't a repeat" (seed: u32) {
  job = with_any_start(small_job(seed), seed)
  expect_heading(job, run(job))
}

test "a stop at the first waypoint rules out a moving start" {
  expect fastest_start(Job { ..unit_job(1, [0.0, 0.0, 1.0]), stops: [each(0, 1)] }) == 0.0
}

test "a start along a tiny step is refused if the arm couldn't turn within the allowance" {
  // From 0.064 rad/s, joint 1 needs more than 0.0002 rad to brake.
  job = arm_job([0.0, 0.0, 0.0, 0.0001, 2.0, 0.0])
  expect run(Job { ..job, start_speed: 0.064 }) fails :start_too_fast(_)
  expect run(Job { ..job, start_speed: 0.04 }).velocities[..2] == [0.0, 0.04]
}

test "a start at full speed is accepted when a tiny step is far enough ahead" {
  job = arm_job([0.0, 0.0, 2.0, 0.0, 2.0, each(0.05, 1e-4, 1e-7)])
  expect run(Job { ..job, start_speed: 2.0 }) succeeds
}

// The curve allows 1.545 rad/s.
test "a start that a joint with little acceleration can brake from isn't refused" {
  var job = arm_job([0.0, 0.0, 1.2, 0.3, 1.8, 0.7, 0.3, -1.7])
  job.limits = [joint(3.0, 30.0), joint(3.0, 0.1)]
  expect run(Job { ..job, start_speed: 1.52 }) succeeds
}

// README.md warns of this.
test "replanning from the middle of a bend may be refused at the arm's own speed" {
  Outputs { positions, velocities, .. } = run(arm_job([0.0, 0.0, 1.0, 0.0, 1.0, 1.0]))
  start_speed = distance([0.0, 0.0], velocities.chunk(620, 2))
  rest = arm_job(positions[2 * 620..])
  expect start_speed.is_near(1.58, 0.005) and fastest_start(rest).is_near(1.32, 0.005)
}

test "a clearance gives a start along a tiny step room to turn" {
  job = Job { ..arm_job([0.0, 0.0, 0.0, 0.0001, 2.0, 0.0]), clearance: 0.01 }
  velocities = run(Job { ..job, start_speed: 0.1 }).velocities
  expect velocities[0] == 0.0 and velocities[1].is_near(0.1, 1e-15)
  expect run(Job { ..job, start_speed: 0.5 }) fails :start_too_fast(fastest_start(job))
  expect_rules(with_start(job, each(0.1 / fastest_start(job), 1.0)))
}

test "a moving start along waypoints that are in line is the straight move, however short" {
  length = each(2.0, 0.002)
  straight = arm_job([0.0, 0.0, length, 0.0])
  var job = Job { ..arm_job([]), clearance: 0.1 }
  for share in [0.0, 0.0, 0.001, 0.4, 0.9, 0.999, 1.0, 1.0] {
    job.waypoints.extend([share * length, 0.0])
  }

  start_speed = fastest_start(straight)
  expect fastest_start(job).is_near(start_speed, 1e-9)
  expect seconds(Job { ..job, start_speed })
    .is_near(seconds(Job { ..straight, start_speed }), 0.0011)
}

test "a moving start into a smooth bend keeps most of the speed that it has with no clearance" {
  var job = arm_job([])
  for i in 0..=300 {
    job.waypoints.extend([0.2 * (F64(i) / 100.0).sin(), 0.2 * (F64(i) / 100.0).cos()])
  }

  expect fastest_start(Job { ..job, clearance: each(1e-4, 1e-3, 1e-2) }) >= 0.8 * fastest_start(job)
}

// README.md warns of this.
test "a wider clearance can lower the fastest start" {
  job = arm_job([0.0, 0.0, 0.02, 0.0, 0.22, 0.02, 0.32, 0.06])
  expect run(Job { ..job, clearance: 0.02, start_speed: 2.0 }) succeeds
  expect fastest_start(Job { ..job, clearance: 0.04 }).is_near(1.43, 0.005)
}

test "a start isn't refused where a weak joint that's nearly still has to get going" {
  var job = Job { ..arm_job([0.0, 0.0, 0.0005, 0.2, 2.0, 2.0]), clearance: 0.05 }
  job.limits = [joint(2.0, 0.5), joint(1.0, 500.0)]
  expect run(Job { ..job, start_speed: 1.1 }) fails :start_too_fast(fastest_start(job))
  expect 0.99 <= fastest_start(job) <= 1.00001

  job.start_speed = each(0.8, 0.99)
  expect_start_and_end(job, run(job))

  // In a millisecond, the weak joint's room under its limit is less than the rounding of its angle.
  job.period = 0.005
  expect_limits_between_samples(job, run(job))
}

test "a start isn't refused where a joint with a hundredth of the acceleration has to get going" {
  var job = Job { ..arm_job([0.0, 0.0, 0.0001, 0.05, 2.0, 2.0]), clearance: 0.02 }
  job.limits = [joint(2.0, 1.0), joint(1.0, 100.0)]
  expect run(Job { ..job, start_speed: 0.428 }) succeeds
}

test "a start of up to 99% of the fastest meets any longer duration, and keeps every rule" (
  seed: u32,
) {
  set_time_limit(120s)
  job = with_start(any_job(seed), [1e-6, 0.1, 0.5, 0.9, 0.99][seed % 5])
  expect_rules(with_duration(job, seed))
}

test "from the fastest start, a duration is met, or else the longest that a refusal names is" (
  seed: u32,
) {
  set_time_limit(120s)
  job = with_duration(with_start(any_job(seed), [1.0, 1.0, 0.99999][seed % 3]), seed)
  expect_rules(Job { ..job, duration: longest_duration(job) })
}

test "a moving start keeps its speed, sheds it, and then spreads the time over the rest" {
  velocities = run(Job { ..line_job(20.0), start_speed: 2.0 }).velocities
  expect velocities.size == 20001 and velocities[0].is_near(2.0, 1e-8)

  // Braking takes 0.2 s and 0.2 rad. At full speed, the rest would take 1 s.
  expect velocities[250..16000].all(velocity => velocity.is_near(2.0 / 19.8, 0.001))
  expect velocities[16000..20000].all(velocity => velocity > 0.0)
}

test "a slowed moving start may brake, and then speed up again" {
  velocities = run(Job { ..line_job(4.1), start_speed: 0.5 }).velocities
  expect velocities.size == 4101
  expect (velocities[..2000].min() else 0.0).is_near(0.199, 0.002)
  expect velocities[2050].is_near(0.559, 0.002)
}

// README.md warns of this.
test "a slowed moving start may all but arrive, and then creep" {
  positions = run(Job { ..line_job(10.0), waypoints: [0.0, 0.2], start_speed: 1.99 }).positions
  expect positions.size == 10001 and 0.99 * 0.2 <= positions[200] < positions[9999] < 0.2
}

// The fastest start is a hair under 2 rad/s, and braking from it takes all of the first 0.2 rad.
fn braking_job(duration: F64) -> Job fails Refusal {
  with_start(Job { ..line_job(duration), waypoints: [0.0, 0.2] }, 1.0)
}

test "a start that has to brake all the way can't take longer, and that changes nothing" {
  var outputs = run(braking_job(0.201))
  before = copy outputs
  most = seconds(braking_job(0.201))
  expect outputs.fill(braking_job(each(0.202, 1.0))) fails :duration_too_long(most)
  expect outputs == before
}

test "a start that has to brake hard can take longer with a little more room, or a later leg" {
  expect_rules(Job { ..braking_job(5.0), waypoints: [0.0, 0.201] })

  job = Job { ..braking_job(5.0), waypoints: [0.0, 0.2, 1.0], stops: [1] }
  expect_rules(job)
  expect run(job).velocities.find(0.0) == 201
}

test "a start that's too fast is refused as that, whatever the duration" {
  expect run(Job { ..braking_job(each(0.01, 9.0)), start_speed: 2.1 }) fails :start_too_fast(_)
}

test "a start that's too slow to square can be given a duration" {
  expect run(Job { ..line_job(2.4), start_speed: each(1e-149, 1e-160, 1e-170, 5e-324) }) succeeds
}
