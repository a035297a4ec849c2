// The terms in which `time_path` makes its claims. They speak only of the request and the outputs,
// and share nothing with the code that they judge.

import ./request { JointLimits, Request }
import ./stretches { Stretch }

// Says that a joint can make a move in one period, within its limits, given its velocities at both
// ends. `at` is the index in the outputs at which it arrives.
pub spec fn is_in_reach(
  request: Request,
  at: Int,
  moved: F64,
  leaving: F64,
  arriving: F64,
) -> Bool {
  opaque

  (joints, period) = (request.limits.size, request.period)
  if not 0 < joints <= at { return false }
  JointLimits { max_speed, max_acceleration } = request.limits[at % joints]

  // Waypoints within 1e-9 rad count as one. The rest is for the rounding of angles and of times.
  largest_angle = request.waypoints.map(angle => angle.abs()).max() else 0.0
  travel = (leaving.abs() + arriving.abs()) * period * F64(at / joints)
  slack = 1e-9 + 1e-12 * (largest_angle + travel)

  drift = max_acceleration * period * period / 2.0
  moved.abs() <= max_speed * period + slack
    and (moved - leaving * period).abs() <= drift + slack
    and (moved - arriving * period).abs() <= drift + slack
}

// Says that the vector of joint velocities is as long as the starting speed, to within 2 parts in
// 1e8. A speed under 1e-150 may count as zero.
pub spec fn has_speed(velocities: [F64], speed: F64) -> Bool {
  (squares(velocities).sqrt() - speed).abs() <= 2e-8 * speed + 1e-150
}

pub spec fn squares(numbers: [F64]) -> F64 {
  last = numbers.last() else return 0.0
  squares(numbers[..numbers.size - 1]) + last * last
}

// Returns the numbers of one waypoint or one sample.
pub spec fn row(numbers: [F64], joints: Int, number: Int) -> [F64] {
  is_there = 0 <= number * joints <= (number + 1) * joints <= numbers.size
  if is_there { numbers[number * joints..(number + 1) * joints] } else { [] }
}

// Says that two waypoints count as one. The extra 1% is for rounding.
pub spec fn is_repeat(waypoints: [F64], joints: Int, one: Int, other: Int) -> Bool {
  opaque

  (from, to) = (row(waypoints, joints, one), row(waypoints, joints, other))
  one == other
    or (from.size == to.size == joints
      and every joint in 0..joints { (to[joint] - from[joint]).abs() <= 1.01e-9 })
}

// Says that a sample is exactly at a waypoint, with every joint at rest.
pub spec fn rests_at(
  request: Request,
  positions: [F64],
  velocities: [F64],
  sample: Int,
  waypoint: Int,
) -> Bool {
  joints = request.limits.size
  (angles, at) = (row(request.waypoints, joints, waypoint), sample * joints)
  angles.size == joints
    and 0 <= at <= min(positions.size, velocities.size) - joints
    and every joint, angle in angles {
      identical(positions[at + joint], angle) and velocities[at + joint] == 0.0
    }
}

// Says that stretches lead from time 0 and waypoint 0 to waypoint `end`. Each starts when the one
// before it ends, and their waypoints are in order, with none left out.
pub spec fn lead_to(stretches: [Stretch], end: Int) -> Bool {
  first = stretches.first() else return end == 0
  first.start_time == 0.0
    and first.from_waypoint == 0
    and stretches[stretches.size - 1].to_waypoint == end
    and (every stretch in stretches { 0 <= stretch.from_waypoint < stretch.to_waypoint <= end })
    and every i in 1..stretches.size {
      (before, after) = (stretches[i - 1], stretches[i])
      identical(after.start_time, before.end_time)
        and before.from_waypoint <= after.from_waypoint <= before.to_waypoint <= after.to_waypoint
    }
}
