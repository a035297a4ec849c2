// The terms in which `time_path_with` makes its claims. They speak only of the request and the
// outputs, and share nothing with the code that they judge.

import ./request { JointLimits, Request }
import ./stretches { Stretch }
import ./tracking { Place }

// Says that a joint can make a move in one period, within its limits, given its velocities at both
// ends. `at` is the index in the outputs at which it arrives.
pub spec fn is_in_reach(
  request: Request,
  at: Int,
  moved: F64,
  leaving: F64,
  arriving: F64,
) -> Bool {
  opaque

  (joints, period) = (request.limits.size, request.period)
  if not 0 < joints <= at { return false }
  JointLimits { max_speed, max_acceleration } = request.limits[at % joints]

  // Waypoints within 1e-9 rad count as one. The rest is for the rounding of angles and of times.
  largest_angle = request.waypoints.map(angle => angle.abs()).max() else 0.0
  travel = (leaving.abs() + arriving.abs()) * period * F64(at / joints)
  slack = 1e-9 + 1e-12 * (largest_angle + travel)

  drift = max_acceleration * period * period / 2.0
  moved.abs() <= max_speed * period + slack
    and (moved - leaving * period).abs() <= drift + slack
    and (moved - arriving * period).abs() <= drift + slack
}

// Says that the vector of joint velocities is as long as the starting speed, to within 2 parts in
// 1e8. A speed under 1e-150 may count as zero.
pub spec fn has_speed(velocities: [F64], speed: F64) -> Bool {
  (squares(velocities).sqrt() - speed).abs() <= 2e-8 * speed + 1e-150
}

pub spec fn squares(numbers: [F64]) -> F64 {
  last = numbers.last() else return 0.0
  squares(numbers[..numbers.size - 1]) + last * last
}

// Returns the numbers of one waypoint or one sample.
pub spec fn row(numbers: [F64], joints: Int, number: Int) -> [F64] {
  is_there = 0 <= number * joints <= (number + 1) * joints <= numbers.size
  if is_there { numbers[number * joints..(number + 1) * joints] } else { [] }
}

// Says that two waypoints count as one. The extra 1% is for rounding.
pub spec fn is_repeat(waypoints: [F64], joints: Int, one: Int, other: Int) -> Bool {
  opaque

  (from, to) = (row(waypoints, joints, one), row(waypoints, joints, other))
  one == other
    or (from.size == to.size == joints
      and every joint in 0..joints { (to[joint] - from[joint]).abs() <= 1.01e-9 })
}

// Says that a sample is exactly at a waypoint, with every joint at rest.
pub spec fn rests_at(
  request: Request,
  positions: [F64],
  velocities: [F64],
  sample: Int,
  waypoint: Int,
) -> Bool {
  joints = request.limits.size
  (angles, at) = (row(request.waypoints, joints, waypoint), sample * joints)
  angles.size == joints
    and 0 <= at <= min(positions.size, velocities.size) - joints
    and every joint, angle in angles {
      identical(positions[at + joint], angle) and velocities[at + joint] == 0.0
    }
}

// Says that stretches lead from time 0 and waypoint 0 to waypoint `end`. Each starts when the one
// before it ends, and their waypoints are in order, with none left out.
pub spec fn lead_to(stretches: [Stretch], end: Int) -> Bool {
  first = stretches.first() else return end == 0
  first.start_time == 0.0
    and first.from_waypoint == 0
    and stretches[stretches.size - 1].to_waypoint == end
    and (every stretch in stretches { 0 <= stretch.from_waypoint < stretch.to_waypoint <= end })
    and every i in 1..stretches.size {
      (before, after) = (stretches[i - 1], stretches[i])
      identical(after.start_time, before.end_time)
        and before.from_waypoint <= after.from_waypoint <= before.to_waypoint <= after.to_waypoint
    }
}

// Says that samples follow the whole path in order, within `reach` and a little for rounding.
pub spec fn follows_path(request: Request, positions: [F64], reach: F64) -> Bool {
  slack = 1e-9 + 1e-14 * (request.waypoints.map(angle => angle.abs()).max() else 0.0)
  (any places: [Place] { keeps_to(request, positions, places, reach + slack) })
    and any visits: [Int] { passes_by(request, positions, visits, reach + slack) }
}

// Says that each sample is within `reach` of its place, and that those never go backward.
pub spec fn keeps_to(request: Request, positions: [F64], places: [Place], reach: F64) -> Bool {
  places.size == positions.size / max(request.limits.size, 1)
    and (every sample, place in places { is_near(request, positions, sample, place, reach) })
    and every i in 1..places.size { is_onward(places[i - 1], places[i]) }
}

pub spec fn is_onward(before: Place, after: Place) -> Bool {
  before.waypoint < after.waypoint
    or (before.waypoint == after.waypoint and before.share <= after.share)
}

// Says that a place is on the path, and that no joint of a sample is further than `reach` from it.
pub spec fn is_near(
  request: Request,
  positions: [F64],
  sample: Int,
  place: Place,
  reach: F64,
) -> Bool {
  joints = request.limits.size
  next = min(place.waypoint + 1, request.waypoints.size / max(joints, 1) - 1)
  (from, to) =
    (row(request.waypoints, joints, place.waypoint), row(request.waypoints, joints, next))
  arm = row(positions, joints, sample)
  arm.size == from.size == to.size == joints
    and 0.0 <= place.share <= 1.0
    and every joint in 0..joints {
      (arm[joint] - (from[joint] + place.share * (to[joint] - from[joint]))).abs() <= reach
    }
}

// Says that the arm passes each waypoint at that waypoint's sample, and that those are in order.
pub spec fn passes_by(request: Request, positions: [F64], visits: [Int], reach: F64) -> Bool {
  visits.size == request.waypoints.size / max(request.limits.size, 1)
    and (every waypoint, sample in visits {
      is_passing(request, positions, sample, waypoint, reach)
    })
    and every i in 1..visits.size { visits[i - 1] <= visits[i] }
}

// The arm may be nearest to a waypoint between two samples, so this allows for a period's travel.
pub spec fn is_passing(
  request: Request,
  positions: [F64],
  sample: Int,
  waypoint: Int,
  reach: F64,
) -> Bool {
  joints = request.limits.size
  (arm, angles) = (row(positions, joints, sample), row(request.waypoints, joints, waypoint))
  arm.size == angles.size == joints and every joint, limits in request.limits {
    (arm[joint] - angles[joint]).abs() <= reach + limits.max_speed * request.period
  }
}
