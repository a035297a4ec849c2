// A waypoint that's given twice in a row counts as one.

import random
import ../calls { fastest_start, longest_duration, run, seconds, with_any_start }
import ../expectations { expect_legs_followed }
import ../helpers { Job, any_job, arm_job, line_job, wavy_job }
import ../stretches { Stretch }

// Gives one of a job's waypoints twice. The second copy is moved by `shift` in its last joint.
fn with_repeat(take job: Job, number: Size, shift: F64 = 0.0) -> Job {
  after = (number + 1) * job.limits.size
  var repeat = copy job.waypoint(number)
  if shift != 0.0 { repeat[repeat.size - 1] += shift }
  job.waypoints = job.waypoints[..after] + repeat + job.waypoints[after..]
  job.stops = job.stops.map(stop => if stop > number { stop + 1 } else { stop })
  job
}

// Numbers some stretches as if the waypoint after `number` hadn't been given.
fn stretches_without(stretches: [Stretch], number: Size) -> List<Stretch> {
  stretches.map(each => Stretch {
    ..each,
    from_waypoint: each.from_waypoint - Int(each.from_waypoint > number),
    to_waypoint: each.to_waypoint - Int(each.to_waypoint > number),
  })
}

test "a repeat changes nothing but waypoint numbers, wherever it is and whichever copy is a stop" (
  seed: u32,
) {
  set_time_limit(120s)
  drawn = if each(false, true) { any_job(seed) } else { wavy_job(seed) }
  var rng = random.new(seed ^ 0x7777), once = with_any_start(drawn, seed)
  number = rng.below(once.waypoint_count())
  if number > 0 and once.start_speed == 0.0 and rng.below(3) == 0 { once.stops.push(number) }
  if rng.below(3) == 0 { once.duration = seconds(once) + 0.1 }
  once.duration = longest_duration(once)

  var twice = with_repeat(once, number)
  for edit stop in twice.stops {
    if stop == number { stop += rng.below(2) }
  }

  if once.stops.has(number) and rng.below(2) == 0 { twice.stops.extend([number, number + 1]) }
  expect run(twice).fingerprint() == run(once).fingerprint()
  expect fastest_start(twice) == fastest_start(once)
  expect stretches_without(run(twice).stretches, number) == run(once).stretches
}

test "a waypoint that's given twice within a clearance doesn't slow the arm" {
  waypoints = [0.0, 0.0, 0.2, 0.02, 0.4, 0.05, 0.4, 0.04, 0.5, 0.05, 0.7, 0.03]
  once = Job { ..arm_job(waypoints), clearance: 0.02 }
  twice = with_repeat(once, 3)
  expect seconds(twice).is_near(0.551, 0.00551)
  expect run(twice).fingerprint() == run(once).fingerprint()
  expect run(Job { ..twice, duration: 0.6 }).positions.size == 2 * 601
  expect run(twice).stretches.last()?.to_waypoint == 6
  expect seconds(with_repeat(once, 3, 5e-10)).is_near(seconds(once), once.period)
}

test "a waypoint that's given twice within a clearance doesn't lower the fastest start" {
  once = Job { ..arm_job([0.0, 0.0, 0.01, 0.0, 0.11, -0.01, 1.11, -0.51]), clearance: 0.05 }
  twice = with_repeat(once, 1)
  expect run(Job { ..twice, start_speed: 1.5 }).fingerprint()
    == run(Job { ..once, start_speed: 1.5 }).fingerprint()
  expect run(Job { ..twice, start_speed: 3.0 }) fails :start_too_fast(fastest_start(once))
  expect fastest_start(twice).is_near(2.0, 0.02)
}

test "a last waypoint that's given twice doesn't slow a moving start" {
  once = Job { ..arm_job([0.0, 0.0, 0.1, 0.01, 0.13, 0.04]), clearance: 0.05, start_speed: 0.5 }
  expect seconds(with_repeat(once, 2)).is_near(0.190, 0.002)
  expect run(with_repeat(once, 2)).fingerprint() == run(once).fingerprint()
}

test "a near repeat moves no sample, and the reported deviation covers it" (seed: u32) {
  once = with_any_start(wavy_job(seed), seed)
  number = Size(seed / 3) % (once.waypoint_count() - 1)
  twice = with_repeat(once, number, each(-9.9e-10, 1e-16))
  expect run(twice).positions == run(once).positions
  expect run(twice).max_deviation.is_near(run(once).max_deviation, 1e-9)
  expect_legs_followed(twice, run(twice))
}

test "the reported deviation covers a near repeat on a straight move, which has no other" {
  job = with_repeat(Job { ..arm_job([0.0, 0.0, 1.0, 0.0]), clearance: 1e-6 }, each(0, 1), 9.9e-10)
  expect_legs_followed(job, run(job))
}

test "a repeat that has been through a float halts the arm, unless there's a clearance" {
  job = Job { ..line_job(none), waypoints: [0.0, 0.7, 0.699999988079071, 2.0] }
  expect run(job).positions.size == 1402
  expect run(Job { ..job, clearance: 1e-6 }).positions.size == 1202
}
