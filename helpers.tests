// Requests for the tests to share.

import random
import ./curve { Curve }
import ./request { JointLimits, Refusal, Request, Route }
import ./schedule { Schedule }
import ./step { leg_seconds }
import ./waypoints { Distinct }

// A request that owns its arrays.
pub data Job {
  waypoints: List<F64>,
  limits: List<JointLimits>,
  stops: List<Int> = [],
  period: F64 = 0.01,
  start_speed: F64 = 0.0,
  clearance: F64? = none,
  duration: F64? = none,
}

pub fn Job.request(self) -> Request {
  Request {
    waypoints: @waypoints,
    limits: @limits,
    stops: @stops,
    period: @period,
    start_speed: @start_speed,
  }
}

pub fn Job.route(self) -> Route fails Refusal { Route.of_request(@request(), @clearance) }

// Returns the whole path as one leg.
pub fn Job.distinct(self) -> Distinct { Distinct.of_leg(@route(), 0, @waypoint_count() - 1) }

// Returns the curve that the whole path would have if it were one leg.
pub fn Job.curve(self, is_moving: Bool = false) -> Curve {
  Curve.of_leg(@route(), 0, @waypoint_count() - 1, is_moving)
}

pub fn Job.schedule(self) -> Schedule fails Refusal {
  fastest = Schedule.of_route(@route(), @request())
  if @duration is some(duration) { fastest.slowed_to(duration, @request()) } else { fastest }
}

// Returns the time that the legs take at full speed, without their waits.
pub fn Job.moving_seconds(self) -> F64 fails Refusal {
  Job { ..self, period: 1e300 }.schedule().legs.sum(leg => leg_seconds(leg.spans))
}

pub fn Job.waypoint_count(self) -> Int { @waypoints.size / @limits.size }

pub fn Job.waypoint(self, number: Int) -> [F64] { @waypoints.chunk(number, @limits.size) }

pub fn joint(max_speed: F64, max_acceleration: F64) -> JointLimits {
  JointLimits { max_speed, max_acceleration }
}

// A job whose joints all have limits of 1.
pub fn unit_job(joint_count: Size, waypoints: [F64]) -> Job {
  Job { waypoints, limits: List.filled(joint_count, joint(1.0, 1.0)) }
}

// Two joints, with limits of 2 rad/s and 10 rad/s^2, and a sample every millisecond.
pub fn arm_job(waypoints: [F64]) -> Job {
  Job { waypoints, limits: [joint(2.0, 10.0), joint(2.0, 10.0)], period: 0.001 }
}

pub fn corner_job(clearance: F64) -> Job {
  Job { ..arm_job([0.0, 0.0, 1.0, 0.0, 1.0, 1.0]), clearance }
}

// One joint goes from 0 to 2, which takes 1.201 s at its fastest.
pub fn line_job(duration: F64?) -> Job {
  Job { ..arm_job([0.0, 2.0]), limits: [joint(2.0, 10.0)], duration }
}

// A few unevenly spaced waypoints, with repeats, stops and joints that stand still.
pub fn random_job(seed: u32) -> Job {
  var rng = random.new(seed)
  joint_count = 1 + rng.below(3)
  limits =
    List.filled_by(joint_count, _ => joint(0.5 + 3.0 * rng.float(), 1.0 + 20.0 * rng.float()))
  var job = Job { waypoints: List.filled_by(joint_count, _ => rng.float()), limits, period: 0.02 }
  for number in 1..2 + rng.below(5) {
    reach = [0.0, 0.02, 0.5, 1.0, 1.0, 2.0][rng.below(6)]
    for _ in 0..joint_count {
      change = if rng.below(5) == 0 { 0.0 } else { reach * (2.0 * rng.float() - 1.0) }
      job.waypoints.push(job.waypoints[job.waypoints.size - joint_count] + change)
    }

    if rng.below(5) == 0 { job.stops.push(number) }
  }

  job
}

// Long moves among steps as short as 3e-9 rad. Each one sets off anew, carries on, veers, backs off
// or repeats the waypoint, and some end in a stop.
pub fn uneven_job(seed: u32) -> Job {
  var rng = random.new(seed)
  joint_count = 1 + rng.below(3)
  limits =
    List.filled_by(joint_count, _ => joint(0.5 + 3.0 * rng.float(), 1.0 + 20.0 * rng.float()))
  var job = Job { waypoints: List.filled_by(joint_count, _ => rng.float()), limits, period: 0.02 }
  var heading = List.filled_by(joint_count, _ => rng.float() - 0.5)
  for number in 1..3 + rng.below(5) {
    (keep, stir) = [(0.0, 1.0), (1.0, 0.0), (1.0, 0.01), (-1.0, 0.0)][rng.below(4)]
    heading = heading.map(part => keep * part + stir * (rng.float() - 0.5))
    size = heading.sum(part => part * part).sqrt()
    tiny = 0.3 * F64(10).pow(-8.0 * rng.float())
    length = [0.0, tiny, tiny, tiny, 0.3, 1.0, 2.0][rng.below(7)]
    for part in heading {
      job.waypoints.push(job.waypoints[job.waypoints.size - joint_count] + length * part / size)
    }

    if rng.below(6) == 0 { job.stops.push(number) }
  }

  job
}

// A job of each of those two kinds.
pub fn small_job(seed: u32) -> Job { each(random_job(seed), uneven_job(seed)) }

// A small job, with or without a clearance.
pub fn any_job(seed: u32) -> Job {
  if seed / 3 % 2 == 0 { small_job(seed) } else { small_job(seed).with_clearance(seed) }
}

// A small job whose limits and angles are of any size.
pub fn wild_job(seed: u32) -> Job {
  var rng = random.new(seed), job = small_job(seed)
  for edit limits in job.limits {
    limits = joint(F64(10).powi(rng.below(25) - 12), F64(10).powi(rng.below(25) - 12))
  }

  scale = F64(10).powi(rng.below(17) - 8)
  job.waypoints = job.waypoints.map(angle => angle * scale)
  job
}

// What a planner gives a real arm: six or seven joints, and a path that drifts or wanders in steps
// of very different lengths. Its angles are rounded, as a file or an encoder would leave them, so
// the shortest steps become repeats and staircases.
pub fn planner_job(seed: u32, waypoint_count: Size) -> Job {
  var rng = random.new(seed)
  joint_count = 6 + rng.below(2)
  limits =
    List.filled_by(joint_count, _ => joint(0.5 + 3.0 * rng.float(), 1.0 + 20.0 * rng.float()))
  grid = [1e-2, 1e-3, 1e-4, 1e-6][rng.below(4)]
  stir = [0.0, 0.02, 0.2, 1.0][rng.below(4)]
  longest = [0.003, 0.03, 0.1][rng.below(3)]

  var job = Job { waypoints: [], limits, period: 0.004 }
  var angles = List.filled_by(joint_count, _ => 6.0 * rng.float() - 3.0)
  var heading = List.filled_by(joint_count, _ => rng.float() - 0.5)
  for number in 0..waypoint_count {
    job.waypoints.extend(angles.map(angle => (angle / grid).round() * grid))
    if rng.below(50) == 0 { job.stops.push(number) }

    heading = heading.map(part => part + stir * (rng.float() - 0.5))
    size = heading.sum(part => part * part).sqrt()
    length = longest * F64(10).pow(-2.0 * rng.float())
    heading = heading.map(part => part / size)
    for j, part in heading { angles[j] += length * part }
  }

  job
}

// Two or three joints whose limits are up to 3,000 times apart. Each line moves one joint or all of
// them, and may be cut into even parts. In half of the jobs, a slow joint's moves are short too.
pub fn lopsided_job(seed: u32) -> Job {
  var rng = random.new(seed)
  joint_count = 2 + rng.below(2)
  limits = List.filled_by(joint_count, _ => {
    joint(3.0 * [1.0, 1.0, 0.03, 0.001][rng.below(4)], 30.0 * [1.0, 0.3, 0.01, 3e-4][rng.below(4)])
  })

  is_scaled = rng.below(2) == 0
  var job = Job { waypoints: List.filled(joint_count, 0.0), limits }
  for _ in 0..2 + rng.below(2) {
    (mover, parts) = (rng.below(2 * joint_count), [1, 1, 8][rng.below(3)])
    changes = List.filled_by(joint_count, j => {
      reach = if is_scaled { limits[j].max_speed / 3.0 } else { 1.0 }
      if mover == j or mover >= joint_count { reach * (4.0 * rng.float() - 2.0) } else { 0.0 }
    })

    for _ in 0..parts {
      for change in changes {
        job.waypoints.push(job.waypoints[job.waypoints.size - joint_count] + change / F64(parts))
      }
    }
  }

  job
}

// Two joints on scattered waypoints. One has so little acceleration that it brakes for most of the
// way.
pub fn weak_job(seed: u32) -> Job {
  var rng = random.new(seed)
  limits = [joint(3.0, 30.0), joint(3.0, [0.3, 0.1, 0.03, 0.01][rng.below(4)])]
  Job { waypoints: List.filled_by(2 * (3 + rng.below(3)), _ => 2.0 * rng.float()), limits }
}

// A strong joint and one with up to 3,000 times less acceleration, on a path with one corner. The
// weak one barely moves on one side of that, so the arm's speed has to change steeply in it. The
// corner is either wide and sharp, or tight and shallow.
pub fn grazing_job(seed: u32) -> Job {
  var rng = random.new(seed)
  (slight, steep, clearance) = if rng.below(2) == 0 {
    (between(edit rng, 5e-4, 3e-3), between(edit rng, 0.3, 2.0), between(edit rng, 2e-3, 0.05))
  } else {
    (between(edit rng, 6e-3, 0.025), between(edit rng, 0.12, 0.3), between(edit rng, 1e-4, 6e-4))
  }

  (near, far) = (between(edit rng, 0.01, 0.1), between(edit rng, 0.3, 1.5))
  (first, second) = if rng.below(2) == 0 { (slight, steep) } else { (steep, slight) }
  strong = joint(between(edit rng, 1.0, 2.5), between(edit rng, 200.0, 900.0))
  Job {
    waypoints: [0.0, 0.0, near, first * near, near + far, first * near + second * far],
    limits: [strong, joint(between(edit rng, 2.0, 5.0), between(edit rng, 0.3, 0.6))],
    clearance,
  }
}

// Draws a number whose logarithm is evenly spread.
fn between(edit rng: random.Rng, low: F64, high: F64) -> F64 { low * (high / low).pow(rng.float()) }

// Two joints on a short path, whose bends are about the size of its clearance. So it's a close call
// which waypoints a line can skip.
pub fn wavy_job(seed: u32) -> Job {
  var rng = random.new(seed)
  var job = Job { waypoints: [0.0, 0.0], limits: List.filled(2, joint(2.0, 10.0)), clearance: 0.02 }
  for number in 1..3 + rng.below(8) {
    job.waypoints.extend([job.waypoint(number - 1)[0] + 0.1 * rng.float(), 0.03 * rng.float()])
  }

  job
}

// Gives a job a clearance from 1e-6 to 3 rad. Some are round numbers, which tie with rounded
// angles.
pub fn Job.with_clearance(self, seed: u32) -> Job {
  var rng = random.new(seed ^ 0x5555)
  round = [1e-6, 1e-4, 0.001, 0.002, 0.01, 0.02][rng.below(6)]
  clearance = if rng.below(4) == 0 { round } else { 3.0 * F64(3e6).pow(-rng.float().powi(2)) }
  Job { ..self, clearance }
}

pub fn distance(from: [F64], to: [F64]) -> F64 {
  List.filled_by(from.size, j => (to[j] - from[j]).powi(2)).sum().sqrt()
}

// The plain version of how far the arm may stray, which shares nothing with the library.
pub data PlainLeg { waypoints: List<List<F64>> }

// Returns the legs on which the arm moves, without their repeated waypoints.
pub fn Job.legs(self) -> List<PlainLeg> {
  var legs = List<PlainLeg>(), waypoints = List<List<F64>>()
  for number in 0..@waypoint_count() {
    waypoints.push(copy @waypoint(number))
    if @stops.has(number) or number == @waypoint_count() - 1 {
      waypoints.dedup()
      if waypoints.size > 1 { legs.push(PlainLeg { waypoints }) }
      waypoints = [copy @waypoint(number)]
    }
  }

  legs
}

pub fn PlainLeg.allowance(self) -> F64 {
  var greatest = 0.0
  for i in 1..@waypoints.size - 1 {
    greatest = max(greatest, segment_distance(@waypoints[i], @waypoints[i - 1], @waypoints[i + 1]))
  }

  greatest + 1e-9
}

// Closes in on the segment's nearest point, by dropping a third of what's left each time.
fn segment_distance(point: [F64], from: [F64], to: [F64]) -> F64 {
  var low = copy from, high = copy to
  for _ in 0..100 {
    (one, other) = (blend(low, high, 1.0 / 3.0), blend(low, high, 2.0 / 3.0))
    if distance(point, one) < distance(point, other) { high = other } else { low = one }
  }

  distance(point, low)
}

pub fn blend(from: [F64], to: [F64], share: F64) -> List<F64> {
  List.filled_by(from.size, j => from[j] + share * (to[j] - from[j]))
}

// Says whether there's a point on the leg's straight lines from which no joint of `arm` is further
// than `reach`, give or take rounding.
pub fn PlainLeg.is_within(self, arm: [F64], reach: F64) -> Bool {
  for i in 1..@waypoints.size {
    // The shares of this line at which every joint so far is near enough.
    var low = 0.0, high = 1.0
    for j, angle in arm {
      (from, to) = (@waypoints[i - 1][j], @waypoints[i][j])
      one = (angle - (reach + 1e-13) - from) / (to - from)
      other = (angle + (reach + 1e-13) - from) / (to - from)
      (low, high) = (max(low, min(one, other)), min(high, max(one, other)))
    }

    if low <= high { return true }
  }

  false
}

// Says whether a point can go along the leg's lines, never backward, and stay within `reach` of an
// arm that goes straight from each of its places to the next. This is Alt and Godau's test of the
// Frechet distance, which tries every pace.
pub fn PlainLeg.is_followed(self, places: [List<F64>], reach: F64) -> Bool {
  // The least share of each line at which the point could be, when the arm is at its latest place.
  var shares = List<F64?>.filled(@waypoints.size - 1, none)
  shares[0] = least_share(places[0], @waypoints[0], @waypoints[0], 0.0, reach)
  for i in 1..places.size {
    // The least share of the arm's move at which the point could pass on to the next line.
    var passing: F64? = none
    for line, edit share in shares {
      if share is none and passing is none { continue }

      (from, to) = (@waypoints[line], @waypoints[line + 1])
      line_low = if passing is none { share else 0.0 } else { 0.0 }
      move_low = if share is none { passing else 0.0 } else { 0.0 }
      share = least_share(places[i], from, to, line_low, reach)
      passing = least_share(to, places[i - 1], places[i], move_low, reach)
    }
  }

  end = @waypoints[@waypoints.size - 1]
  shares[shares.size - 1] is not none
    and least_share(places[places.size - 1], end, end, 0.0, reach) is not none
}

// Returns the least share of a line, from `least` up, at which it's within `reach` of a point.
fn least_share(point: [F64], from: [F64], to: [F64], least: F64, reach: F64) -> F64? {
  var low = least, high = 1.0
  for j, angle in point {
    one = (angle - (reach + 1e-13) - from[j]) / (to[j] - from[j])
    other = (angle + (reach + 1e-13) - from[j]) / (to[j] - from[j])
    (low, high) = (max(low, min(one, other)), min(high, max(one, other)))
  }

  if low <= high { low } else { none }
}

test "the plain test of following minds the order, the ends, and what lies between two places" {
  leg = PlainLeg { waypoints: [[0.0], [1.0], [0.5], [2.0]] }
  expect leg.is_followed([[0.0], [0.9], [0.6], [2.0]], 0.1)
  expect not leg.is_followed([[0.0], [0.89], [0.6], [2.0]], 0.1)
  expect not leg.is_followed([[0.0], [1.0], [0.5], [1.0], [0.5], [2.0]], 0.1)
  expect not leg.is_followed([[0.0], [1.0], [0.5], [1.8]], 0.1)
  expect leg.is_followed([[0.0], [2.0]], 0.25) and not leg.is_followed([[0.0], [2.0]], 0.24)
}
