// How far the arm strays from the straight lines with no clearance, and what it reports of that.

import ../calls { Outputs, hash_of, outputs_for, room_for, run, seconds, with_any_start }
import ../expectations { expect_between, expect_near_lines }
import ../helpers { Job, arm_job, planner_job, random_job, small_job, uneven_job, unit_job }
import ../request { Counts }

test "no joint strays beyond its leg's allowance, or beyond the deviation that's reported" (
  seed: u32,
) {
  job = Job { ..with_any_start(small_job(seed), seed), period: 0.005 }
  expect_near_lines(job, run(job))
}

test "a corner is rounded by the deviation that's reported, unless there's a stop at it" {
  job = unit_job(2, [0.0, 0.0, 1.0, 0.0, 1.0, 1.0])
  var outputs = outputs_for(job, Counts { samples: 500, stretches: 20 })
  expect outputs.fill(job).max_deviation == 0.125
  expect outputs.fill(Job { ..job, stops: [1] }).max_deviation == 0.0
}

test "a corner that's rounded by less than its offset isn't tightened" {
  job = arm_job([0.0, 0.0, 1.0, 0.0, 1.0, 1.0])
  expect room_for(job).samples == 1241 and run(job).max_deviation == 0.125
}

test "the deviation that's reported is the widest corner's, whichever leg that's on" {
  wide = each(0..3)
  var job = arm_job([0.0, 0.0])
  for leg in 0..3 {
    (size, start) = (if leg == wide { 1.0 } else { 0.5 }, copy job.waypoint(2 * leg))
    job.waypoints.extend([start[0] + size, start[1], start[0] + size, start[1] + size])
    job.stops.push(2 * leg + 2)
  }

  expect run(job).max_deviation == 0.125
}

test "a wide corner before a stop doesn't let the arm stray after it" {
  job = Job { ..arm_job([0.0, 0.0, 1.0, 0.0, 1.0, 1.0, 1.0001, 1.0, 1.0, 3.0]), stops: [2] }
  positions = run(job).positions
  stop = positions.chunks(2).list().find_where(arm => arm == [1.0, 1.0]) else panic("it stops")
  expect_between(positions[2 * stop..], 0, 0.9999, 1.0002)
  expect run(job).max_deviation == 0.125
}

// README.md warns of this.
test "a wide corner lets a tiny step on the same leg swing the arm" {
  positions = run(arm_job([0.0, 0.0, 0.0, 1e-6, 2.0, 0.0, 4.0, 0.0, 4.0, 2.0])).positions
  swing = positions.chunks(2).filter(arm => arm[0] < 2.0).map(arm => arm[1]).max() else 0.0
  expect swing.is_near(0.36, 0.005)
}

test "a tiny step before a long move doesn't swing the arm off it" {
  job = arm_job([0.0, 0.0, 0.0, 0.0001, 2.0, 0.0])
  expect_between(run(job).positions, 1, -0.0001, 0.0002)
  expect run(job).max_deviation <= 0.0001 + 1e-9
  expect seconds(job) <= 1.27
}

test "a tiny step between two long moves doesn't swing the arm off them" {
  job = arm_job([0.0, 0.0, 1.0, 0.0, 1.0, 1e-7, 2.0, 0.0])
  expect_between(run(job).positions, 1, -1e-7, 2e-7)
  expect seconds(job) <= 1.48
}

test "a short approach after a long move doesn't first send the arm the other way" {
  job = arm_job([0.0, 0.0, 2.0, 0.0, 2.0, 0.05])
  Outputs { positions, stretches, .. } = run(job)
  expect_between(positions, 1, -0.05, 0.1)
  expect seconds(job) <= 1.41
  expect stretches.all(each => 0 <= each.from_waypoint < each.to_waypoint <= 2)
}

test "backing off at the end of a move overshoots by no more than it backs off" {
  job = arm_job([0.0, 0.0, 2.0, 0.0, 1.99, 0.0])
  expect_between(run(job).positions, 0, -0.01, 2.01)
  expect run(job).max_deviation <= 0.01 + 1e-9
  expect seconds(job) <= 1.33
}

// A planner has checked these curves for collisions, so a change to the timing mustn't move them.
test "a path with no repeats keeps its curve and its reported deviation, bit for bit" {
  var numbers = List<F64>()
  for number in 0..60 {
    seed = u32(number)
    for drawn in [random_job(seed), uneven_job(seed), planner_job(seed, 15)] {
      var job = Job { ..drawn.with_clearance(seed), waypoints: [], stops: [] }
      for angles in drawn.waypoints.chunks(job.limits.size) {
        if job.waypoints.last_items(angles.size) != angles { job.waypoints.extend(angles) }
      }

      if seed % 3 == 0 { job.clearance = none }
      if job.waypoint_count() == 1 { continue }

      numbers.push(run(job).max_deviation)
      for span in job.curve(is_moving: seed % 2 == 0).spans {
        numbers.extend([span.length, span.deviation])
        for each in span.cubics {
          numbers.extend([each.angle, each.slope, each.bend, each.twist])
        }
      }
    }
  }

  expect hash_of(numbers) == 11364146066699702215
}
