import random
import ./demand { Demand }
import ./helpers { Job, joint, planner_job, random_job, small_job, uneven_job, unit_job }
import ./span { Cubic }

fn timed(job: Job) -> List<TimedSpan> { time_leg(job.curve(), job.limits, job.start_speed) }

// The plain version, which shares only the curve. It tests the limits at single points of an even
// grid, in terms of the acceleration along the curve, and finds each greatest pace by bisection.
data Point { cubics: List<Cubic>, at: F64, width: F64 }

// Returns the range of paces that can be reached at the next point, which may be empty.
fn next_paces(point: Point, limits: [JointLimits], pace: F64) -> (F64, F64) {
  var low = 0.0, high = 1e6
  for j, cubic in point.cubics {
    (slope, pull) = (cubic.slope_at(point.at), cubic.bend_at(point.at) * pace)
    if slope.abs() * pace.sqrt() > limits[j].max_speed { return (1.0, 0.0) }
    one = pace + 2.0 * point.width * (limits[j].max_acceleration - pull) / slope
    other = pace + 2.0 * point.width * (-limits[j].max_acceleration - pull) / slope
    (low, high) = (max(low, min(one, other)), min(high, max(one, other)))
  }

  (low, high)
}

fn plain_points(job: Job, points_per_span: Size) -> List<Point> {
  job.curve().spans.flat_map(span => {
    width = span.length / F64(points_per_span)
    List.filled_by(points_per_span, i => Point {
      cubics: span.cubics,
      at: (F64(i) + 0.5) * width,
      width,
    })
  })
}

fn plain_ceilings(job: Job, points: [Point]) -> List<F64> {
  var ceilings = List.filled(points.size + 1, 0.0)
  for i, point in reverse points {
    var too_fast = 1e4
    for _ in 0..80 {
      pace = (ceilings[i] + too_fast) / 2.0
      (low, high) = next_paces(point, job.limits, pace)
      if low <= min(high, ceilings[i + 1]) { ceilings[i] = pace } else { too_fast = pace }
    }
  }

  ceilings
}

fn plain_seconds(job: Job, points_per_span: Size) -> F64 {
  points = plain_points(job, points_per_span)
  ceilings = plain_ceilings(job, points)
  var pace = 0.0, total = 0.0
  for i, point in points {
    next = min(ceilings[i + 1], next_paces(point, job.limits, pace).1)
    total += 2.0 * point.width / (pace.sqrt() + next.sqrt())
    pace = next
  }

  total
}

fn expect_plain_time(job: Job, points_per_span: Size) {
  plain = plain_seconds(job, points_per_span)
  expect Job { ..job, stops: [] }.moving_seconds().is_near(plain, 0.01 * plain)
}

test "a short straight move speeds up for half its length, and then brakes" {
  expect unit_job(1, [0.0, 0.25]).moving_seconds().is_near(1.0, 1e-6)
}

test "a long straight move cruises, at the limits of two different joints" {
  job = Job { waypoints: [0.0, 0.0, 4.0, -2.0], limits: [joint(1.0, 100.0), joint(100.0, 0.5)] }
  expect job.moving_seconds().is_near(5.0, 1e-4)
}

test "one joint takes as long as the textbook says, wherever its waypoints are" {
  expect unit_job(1, [0.0, 0.1, 0.2, 2.5, 3.0]).moving_seconds().is_near(4.0, 1e-4)

  // It's at rest where it turns around, so this is two moves of 4 seconds.
  expect 8.0 <= unit_job(1, [0.0, 3.0, 0.0]).moving_seconds() <= 8.08
}

test "a moving start saves the time to get up to speed" {
  expect Job { ..unit_job(1, [0.0, 3.0]), start_speed: 1.0 }.moving_seconds().is_near(3.5, 1e-4)
}

test "a start is refused if it's over a speed limit, or too fast to brake from" {
  expect timed(Job { ..unit_job(1, [0.0, 3.0]), start_speed: 1.000001 }) fails :start_too_fast(_)
  expect timed(Job { ..unit_job(1, [0.0, 0.125]), start_speed: 0.500001 }) fails :start_too_fast(_)
  expect timed(Job { ..unit_job(1, [0.0, 0.125]), start_speed: 0.5 }) succeeds
  expect timed(Job { ..unit_job(1, [0.0]), start_speed: 1e-300 }) fails :start_too_fast(_)
}

test "the limits hold over every step, and the pace never jumps" (seed: u32) {
  job = small_job(seed)
  var pace = 0.0
  for each in timed(job) {
    for step in each.steps {
      expect step.entry == pace
      pace = step.exit
      for j, cubic in each.span.cubics {
        demand = Demand.over(cubic, step.from, step.width)
        expect demand.peak_speed(step.entry, step.exit) <= job.limits[j].max_speed
        expect demand.peak_acceleration(step.entry, step.exit) <= job.limits[j].max_acceleration
      }
    }
  }

  expect pace == 0.0
}

test "a leg takes as long as in the plain version, within 1%" {
  expect_plain_time(random_job(u32(each(0..20))), 1000)
}

test "a leg with tiny steps in it takes as long as in the plain version" {
  expect_plain_time(uneven_job(u32(each(0..20))), 1000)
}

test "a dense path with noise on it takes as long as in the plain version" {
  var rng = random.new(1), job = unit_job(2, [])
  for i in 0..60 {
    job.waypoints.extend([
      F64(i) / 50.0 + 1e-4 * rng.float(),
      (F64(i) / 50.0).sin() + 1e-4 * rng.float(),
    ])
  }

  expect_plain_time(job, 200)
}

test "a real arm on a planner's path takes as long as in the plain version" {
  set_time_limit(120s)
  expect_plain_time(each(planner_job(u32(each(0..12)), 15), planner_job(12, 200)), 400)
}

test "the fastest start on a curve is the plain version's, within 1%" {
  set_time_limit(120s)
  job = each(random_job(u32(each(0..20))), planner_job(u32(each(0..6)), 15))
  plain = plain_ceilings(job, plain_points(job, 1000))[0].sqrt()
  expect timed(Job { ..job, start_speed: 0.99 * plain }) succeeds
  expect timed(Job { ..job, start_speed: 1.01 * plain + 1e-9 }) fails :start_too_fast(_)
}
