// The arm follows the path within a clearance, and makes use of it. start.tests has moving starts.

import random
import ../calls { Outputs, run, run_at_any_scale, seconds, with_any_start }
import ../expectations { expect_between, expect_rules }
import ../helpers {
  Job, arm_job, blend, corner_job, joint, line_job, planner_job, random_job, uneven_job, wild_job,
}

test "the arm follows the path within a clearance, and keeps its limits, ends and stops" (
  seed: u32,
) {
  set_time_limit(120s)
  job = each(random_job(seed), uneven_job(seed), planner_job(seed, 15))
  expect_rules(with_any_start(job.with_clearance(seed), seed))
}

test "within a clearance, a real arm keeps every rule over hundreds of a planner's waypoints" {
  set_time_limit(120s)
  seed = u32(each(0..12))
  expect_rules(with_any_start(planner_job(seed, 300).with_clearance(seed), seed))
}

test "no clearance is too tight for a path from rest, whatever its size and its limits" (
  seed: u32,
) {
  set_time_limit(120s)
  job = wild_job(seed).with_clearance(seed)
  expect run_at_any_scale(Job { ..job, clearance: each(job.clearance, 1e-6) }) succeeds
}

test "a bad clearance is refused, and changes nothing" {
  var outputs = run(corner_job(0.1))
  before = copy outputs
  bad = each(0.0, -0.0, -1.0, 1e-7, 0.999999e-6, F64.infinity(), F64.nan())
  expect outputs.fill(corner_job(bad)) fails :bad_clearance
  expect outputs == before
}

test "the tightest clearance takes no longer than a stop, and the widest is accepted too" {
  job = corner_job(each(1e-6, F64.max_value()))
  expect seconds(job) <= 1.42
  expect_rules(job)
}

test "a clearance keeps the arm from swinging wide before a corner" {
  job = Job { ..arm_job([0.0, 0.0, 2.0, 0.0, 2.0, 2.0, 2.01, 2.0]), clearance: 0.01 }
  expect_between(run(job).positions, 1, -0.01, 2.01)
  expect seconds(job) <= 2.43
  expect_rules(job)
}

test "a clearance is used to cut a corner, unless there's a stop at it" {
  expect seconds(corner_job(0.1)) <= 1.22
  expect_rules(Job { ..corner_job(0.1), stops: each([], [1]) })

  job = Job { ..corner_job(0.1), stops: [1] }
  Outputs { positions, velocities, .. } = run(job)
  stop = positions.chunks(2).list().find_where(arm => arm == [1.0, 0.0]) else panic("it stops")
  expect velocities.chunk(stop, 2) == [0.0, 0.0] and seconds(job) <= 1.42
}

test "where the path doubles back, so does the arm" {
  job = Job { ..arm_job([0.0, 1.0, 0.5, 2.0]), limits: [joint(2.0, 10.0)], clearance: 0.1 }
  Outputs { positions, velocities, .. } = run(job)
  peak = velocities.find_where(velocity => velocity < 0.0) else panic("it turns back")
  expect 0.9 <= (positions[..=peak].max() else 0.0) <= 1.1
  expect 0.4 <= (positions[peak..].min() else 0.0) <= 0.6
  expect positions.last() == 2.0
  expect_rules(job)
}

test "a zigzag that's well inside the clearance is one straight move" {
  var job = Job { ..arm_job([]), clearance: 0.001 }
  for i in 0..=2000 { job.waypoints.extend([F64(i) / 1000.0, F64(i % 2) * 0.0001]) }

  stretches = run(job).stretches
  expect seconds(job) <= 1.213 and run(job).max_deviation.is_near(0.0001, 1e-6)
  expect stretches[0].from_waypoint == 0 and stretches[stretches.size - 1].to_waypoint == 2000
  expect_rules(job)
}

// Seven joints on a smooth path, with their angles rounded to three places.
fn rounded_job(clearance: F64) -> Job {
  waypoints = List.filled_by(7000, at => {
    ((2.0 * F64(at / 7) / 999.0 + F64(at % 7)).sin() * 1000.0).round() / 1000.0
  })

  Job { ..arm_job(waypoints), limits: List.filled(7, joint(2.0, 10.0)), clearance }
}

test "a clearance smooths away the rounding of a smooth path" {
  expect seconds(rounded_job(0.005)) <= 1.25
  expect_rules(rounded_job(0.005))
}

// The waypoints are scattered around points that go along the line, so they often double back.
test "a leg that's within half the clearance of a line takes as long as that straight move" (
  seed: u32,
) {
  var rng = random.new(seed), job = random_job(seed)
  clearance = F64(10).pow(-6.0 * rng.float())
  (start, end) = (copy job.waypoint(0), copy job.waypoint(1))
  (job.waypoints, job.stops, job.period) = (start + end, [], 0.001)
  straight = seconds(job)

  (job.waypoints, job.clearance) = (start, clearance)
  for share in List.filled_by(rng.below(30), _ => F64(rng.below(9)) / 8.0).sorted() {
    for angle in blend(start, end, share) {
      job.waypoints.push(angle + clearance * F64(rng.below(3) - 1) / 2.0)
    }
  }

  job.waypoints.extend(end)
  expect seconds(job) == straight
}

test "a leg that comes back without leaving the clearance is a period of standing still" {
  job = Job { ..arm_job([1.0, 2.0, 1.05, 2.0, 1.0, 1.95, 1.0, 2.0]), clearance: 0.1 }
  Outputs { positions, velocities, stretches, .. } = run(job)
  expect positions == [1.0, 2.0, 1.0, 2.0] and velocities == [0.0; 4]
  expect stretches.map(each => (each.from_waypoint, each.to_waypoint, each.end_time))
    == [(0, 3, 0.001)]
  expect run(job).max_deviation.is_near(0.05, 0.001)
}

test "a loop between two stops that's inside the clearance stands still, within one stretch" {
  job = Job { ..arm_job([0.0, 0.0, 1.0, 0.0, 1.0, 0.05, 1.0, 0.0, 2.0, 0.0]), clearance: 0.1 }
  Outputs { positions, stretches, .. } = run(Job { ..job, stops: [1, 3] })
  expect positions[2 * 701..2 * 703] == [1.0, 0.0, 1.0, 0.0]
  expect stretches.map(each => (each.from_waypoint, each.to_waypoint))
    == [(0, 1), (0, 1), (0, 4), (3, 4), (3, 4)]
}

test "a tap that fits inside the clearance is only made if there's a stop at its far end" {
  job = Job { ..line_job(none), waypoints: [0.0, 0.009, 0.0], clearance: 0.01 }
  Outputs { positions, velocities, .. } = run(Job { ..job, stops: [1] })
  expect positions.size == 123 and positions[61] == 0.009 and velocities[61] == 0.0
  expect run(job).positions.size == 2
}
