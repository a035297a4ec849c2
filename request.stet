// What the planner asks for, and the reasons that a request can be refused.

import ./rules

// Speeds are in radians per second, and accelerations in radians per second squared. Each limit
// applies in both directions.
pub data JointLimits { max_speed: F64, max_acceleration: F64 }

// Joints and waypoints are numbered from 0. What's optional is passed beside the request, since a C
// caller that was written before a new field would leave it unset.
pub data Request {
  // The joint angles in radians, one waypoint after another.
  waypoints: [F64],
  // One for each joint.
  limits: [JointLimits],
  // The numbers of the waypoints at which the arm has to be at rest, in any order.
  stops: [Int],
  // The seconds from one sample to the next.
  period: F64,
  // The length of the vector of joint velocities at the first waypoint.
  start_speed: F64,
}

// A sample takes one number for each joint, in each of the three arrays.
pub data Counts { samples: Size, stretches: Size }

pub type Refusal =
  | no_joints
  | no_waypoints
  | incomplete_waypoint
  // The joint whose limit isn't positive and finite.
  | bad_limit(Int)
  // The waypoint that has an angle which isn't finite.
  | bad_waypoint(Int)
  // The stop that isn't the number of a waypoint.
  | bad_stop(Int)
  | bad_period
  | bad_start_speed
  // The arm couldn't keep within its limits from that starting speed. This is the fastest that it
  // could.
  | start_too_fast(F64)
  // The numbers are so large or small that the timing can't be worked out in double precision,
  // or the samples times the joints would be over 100,000,000.
  | out_of_range
  // The outputs are too small. They need room for this much.
  | no_room(Counts)
  // The last check found a sample that's wrong. That takes a bug in the library.
  | failed_check
  // The clearance isn't finite, or is under 1e-6 rad.
  | bad_clearance
  // The duration isn't positive and finite.
  | bad_duration
  // The motion can't be that quick. These are the seconds that it takes with no duration.
  | duration_too_short(F64)
  // The arm has to brake all the way from its starting speed. These are the most seconds that it
  // could take.
  | duration_too_long(F64)

Refusal is Shown {
  fn text(self) -> Text {
    match self {
      :no_joints => "there are no joint limits"
      :no_waypoints => "there are no waypoints"
      :incomplete_waypoint => "the last waypoint doesn't have an angle for every joint"
      :bad_limit(joint) => "the limits of joint {joint} have to be positive and finite"
      :bad_waypoint(waypoint) => "waypoint {waypoint} has an angle that isn't finite"
      :bad_stop(stop) => "there is no waypoint {stop} to stop at"
      :bad_period => "the period has to be positive and finite"
      :bad_start_speed => "the starting speed has to be finite, and can't be negative"
      :start_too_fast(fastest) => "the starting speed can be at most {fastest}"
      :out_of_range => "the numbers are too large or too small to work with"
      :no_room(needed) =>
        "the outputs need {needed.samples} samples and {needed.stretches} stretches"
      :failed_check => "the timing failed its own check"
      :bad_clearance => "the clearance has to be finite, and at least 1e-6 rad"
      :bad_duration => "the duration has to be positive and finite"
      :duration_too_short(least) => "the duration is too short: the motion takes at least {least} s"
      :duration_too_long(most) =>
        "the duration is too long: from that starting speed, the motion takes at most {most} s"
    }
  }
}

// A request that makes sense, with its angles divided into waypoints.
pub type Route {
  pub readonly angles: [F64],
  pub readonly joint_count: Size,
  pub readonly waypoint_count: Size,
  pub readonly stops: [Int],
  // How many radians each joint may stray from the straight lines, if the planner said.
  pub readonly clearance: F64?,
}
  claim @joint_count > 0 and @waypoint_count > 0 and @angles.size == @waypoint_count * @joint_count
  claim every stop in @stops { 0 <= stop < @waypoint_count }

const min_clearance = 1e-6

// Judges every input of a call. A route doesn't depend on the duration, so that isn't kept.
pub fn Route.of_request(request: Request, clearance: F64? = none, duration: F64? = none) -> Route
    fails Refusal {
  claim if succeeds {
    identical(result.angles, request.waypoints)
      and result.joint_count == request.limits.size
      and result.stops == request.stops
      and identical(result.clearance, clearance)
  }

  Request { waypoints: angles, limits, stops, period, start_speed } = request
  if limits.is_empty() { fail :no_joints }
  if angles.is_empty() { fail :no_waypoints }
  if angles.size % limits.size != 0 { fail :incomplete_waypoint }
  waypoint_count = angles.size / limits.size

  if limits.find_where(joint => not joint.is_usable()) is some(joint) { fail :bad_limit(joint) }
  if angles.find_where(angle => not angle.is_finite()) is some(at) {
    fail :bad_waypoint(at / limits.size)
  }

  if stops.first_where(stop => not 0 <= stop < waypoint_count) is some(stop) {
    fail :bad_stop(stop)
  }

  if not is_positive(period) { fail :bad_period }
  if not (start_speed == 0.0 or is_positive(start_speed)) { fail :bad_start_speed }
  if clearance is some(given) and not (given.is_finite() and given >= min_clearance) {
    fail :bad_clearance
  }

  if duration is some(seconds) and not is_positive(seconds) { fail :bad_duration }

  Route { angles, joint_count: limits.size, waypoint_count, stops, clearance }
}

// Returns the angle of each joint at a waypoint.
pub fn Route.waypoint(self, number: Size) -> [F64] {
  require number < @waypoint_count

  @angles[number * @joint_count..(number + 1) * @joint_count]
}

pub spec fn Route.is_repeat(self, one: Int, other: Int) -> Bool {
  rules.is_repeat(@angles, @joint_count, one, other)
}

fn JointLimits.is_usable(self) -> Bool {
  is_positive(@max_speed) and is_positive(@max_acceleration)
}

fn is_positive(number: F64) -> Bool { number.is_finite() and number > 0.0 }
