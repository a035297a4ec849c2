const unit = JointLimits { max_speed: 1.0, max_acceleration: 1.0 }
const two_joints: List<JointLimits> = [unit, unit]
const three_waypoints: List<F64> = [0.0, 0.1, 1.0, 1.1, 2.0, 2.1]

fn good() -> Request {
  Request {
    waypoints: three_waypoints,
    limits: two_joints,
    stops: [],
    period: 0.01,
    start_speed: 0.0,
  }
}

test "the angles are divided into waypoints" {
  route = Route.of_request(good())
  expect route.waypoint_count == 3 and route.joint_count == 2
  expect route.waypoint(0) == [0.0, 0.1] and route.waypoint(2) == [2.0, 2.1]
}

test "a path needs joints, and whole waypoints" {
  expect Route.of_request(Request { ..good(), limits: [] }) fails :no_joints
  expect Route.of_request(Request { ..good(), waypoints: [] }) fails :no_waypoints
  expect Route.of_request(Request {
    ..good(),
    waypoints: [0.0, 0.0, 1.0],
  }) fails :incomplete_waypoint
}

test "an angle that isn't finite is refused by its waypoint" {
  waypoints = [0.0, 0.0, 1.0, each(F64.nan(), F64.infinity(), -F64.infinity())]
  expect Route.of_request(Request { ..good(), waypoints }) fails :bad_waypoint(1)
}

test "limits and the period have to be positive and finite" {
  bad = each(0.0, -1.0, F64.nan(), F64.infinity())
  limits = [
    unit,
    each(JointLimits { ..unit, max_speed: bad }, JointLimits { ..unit, max_acceleration: bad }),
  ]
  expect Route.of_request(Request { ..good(), limits }) fails :bad_limit(1)
  expect Route.of_request(Request { ..good(), period: bad }) fails :bad_period
}

test "the starting speed can't be negative, or not finite" {
  start_speed = each(-1e-9, F64.nan(), F64.infinity())
  expect Route.of_request(Request { ..good(), start_speed }) fails :bad_start_speed
}

test "a duration has to be positive and finite" {
  expect Route.of_request(good(), duration: 5e-324) succeeds
  bad = each(0.0, -1.0, F64.nan(), F64.infinity())
  expect Route.of_request(good(), duration: bad) fails :bad_duration
}

test "a stop has to be at a waypoint, and may be repeated or out of order" {
  expect Route.of_request(Request { ..good(), stops: [2, 0, 2] }) succeeds
  stop = each(-1, 3, Int.max_value())
  expect Route.of_request(Request { ..good(), stops: [1, stop] }) fails :bad_stop(stop)
}
