// Requests for the tests to share.

import random
import ./request { JointLimits, Request }

// A request that owns its arrays.
pub data Job {
  waypoints: List<F64>,
  limits: List<JointLimits>,
  stops: List<Int> = [],
  period: F64 = 0.01,
  start_speed: F64 = 0.0,
}

pub fn Job.request(self) -> Request {
  Request {
    waypoints: @waypoints,
    limits: @limits,
    stops: @stops,
    period: @period,
    start_speed: @start_speed,
  }
}

pub fn Job.waypoint_count(self) -> Int { @waypoints.size / @limits.size }

pub fn Job.waypoint(self, number: Int) -> [F64] { @waypoints.chunk(number, @limits.size) }

pub fn joint(max_speed: F64, max_acceleration: F64) -> JointLimits {
  JointLimits { max_speed, max_acceleration }
}

// A job whose joints all have limits of 1.
pub fn unit_job(joint_count: Size, waypoints: [F64]) -> Job {
  Job { waypoints, limits: List.filled(joint_count, joint(1.0, 1.0)) }
}

// A few unevenly spaced waypoints, with repeats, stops and joints that stand still.
pub fn random_job(seed: u32) -> Job {
  var rng = random.new(seed)
  joint_count = 1 + rng.below(3)
  limits =
    List.filled_by(joint_count, _ => joint(0.5 + 3.0 * rng.float(), 1.0 + 20.0 * rng.float()))
  var job = Job { waypoints: List.filled_by(joint_count, _ => rng.float()), limits, period: 0.02 }
  for number in 1..2 + rng.below(5) {
    reach = [0.0, 0.02, 0.5, 1.0, 1.0, 2.0][rng.below(6)]
    for _ in 0..joint_count {
      change = if rng.below(5) == 0 { 0.0 } else { reach * (2.0 * rng.float() - 1.0) }
      job.waypoints.push(job.waypoints[job.waypoints.size - joint_count] + change)
    }

    if rng.below(5) == 0 { job.stops.push(number) }
  }

  job
}
