import random
import ./calls {
  Outputs, fastest_start, hash_of, longest_duration, outputs_for, room_for, run, run_at_any_scale,
  seconds, untouched, untouched_stretch, with_any_start, with_start,
}
import ./expectations {
  expect_heading, expect_legs_followed, expect_limits_between_samples, expect_near_lines,
  expect_rules, expect_start_and_end, expect_waypoints_and_stops,
}
import ./helpers {
  Job, any_job, arm_job, blend, corner_job, distance, joint, line_job, planner_job, random_job,
  small_job, uneven_job, unit_job, wavy_job, wild_job,
}
import ./request { JointLimits }

test "the positions alone show that the limits hold, between the samples too" (seed: u32) {
  job = with_any_start(small_job(seed), seed)
  expect_limits_between_samples(job, run(job))
}

test "stops that are each a near repeat of the last don't add up to a jump" {
  var job = Job { ..unit_job(1, []), limits: [joint(1e-6, 1.0)] }
  for number in 0..100 {
    job.waypoints.push(F64(number) * 9e-10)
    job.stops.push(number)
  }

  job.waypoints.push(1e-6)
  expect_limits_between_samples(job, run(job))
}

test "the accelerations add up to the velocities" {
  job = Job { ..unit_job(2, [0.0, 0.0, 1.0, 0.2, 1.2, 1.0, 0.0, 1.5]), period: 0.001 }
  Outputs { velocities, accelerations, .. } = run(job)
  var sums = [0.0, 0.0]
  for at, velocity in velocities {
    expect sums[at % 2].is_near(velocity, 0.01)
    sums[at % 2] += accelerations[at] * job.period
  }
}

test "the motion goes from the first waypoint at the starting speed to rest at the last" (
  seed: u32,
) {
  job = with_any_start(small_job(seed), seed)
  expect_start_and_end(job, run(job))
}

test "the arm passes each waypoint in order, and rests at each stop" (seed: u32) {
  job = with_any_start(small_job(seed), seed)
  expect_waypoints_and_stops(job, run(job))
}

test "the fastest start that a refusal names is accepted, and anything more changes nothing" (
  seed: u32,
) {
  job = small_job(seed)
  fastest = fastest_start(job)
  var outputs = run(Job { ..job, start_speed: fastest })
  before = copy outputs
  expect outputs.fill(Job { ..job, start_speed: fastest * 1.000001 + 1e-12 }) fails :start_too_fast(
    _
  )
  expect outputs == before
}

test "a start that's barely over the fastest, or too slow to square, is accepted" {
  job = unit_job(2, [0.0, 0.0, 3.0, 4.0])
  start_speed = each(fastest_start(job) * (1.0 + 0.99e-8), 1e-149, 1e-160, 1e-170, 5e-324)
  expect run(Job { ..job, start_speed }) succeeds
}

test "a moving start is directed at the first waypoint that isn't a repeat" (seed: u32) {
  job = with_any_start(small_job(seed), seed)
  expect_heading(job, run(job))
}

test "a stop at the first waypoint rules out a moving start" {
  expect fastest_start(Job { ..unit_job(1, [0.0, 0.0, 1.0]), stops: [each(0, 1)] }) == 0.0
}

test "if any one output is too small, none is changed" {
  job = unit_job(2, [0.0, 0.0, 1.0, 1.0])
  counts = room_for(job)
  var outputs = outputs_for(job, counts)
  match each(0..4) {
    0 => outputs.positions.remove_range(0, 1)
    1 => outputs.velocities.remove_range(0, 1)
    2 => outputs.accelerations.remove_range(0, 1)
    else => outputs.stretches.remove_range(0, 1)
  }

  before = copy outputs
  expect outputs.fill(job) fails :no_room(counts)
  expect outputs == before
}

test "room to spare is left as it was" {
  job = unit_job(1, [0.0, 1.0])
  var outputs = outputs_for(job, Counts { samples: 300, stretches: 2 })
  expect outputs.fill(job).counts == Counts { samples: 202, stretches: 1 }
  expect outputs.stretches[0].end_time == 201.0 * job.period
    and outputs.stretches[1] == untouched_stretch
  expect outputs.positions[201..] == [1.0] + List.filled(98, untouched)
}

test "a last waypoint that's a near repeat of a stop is reached, however slow the arm is" {
  job = Job { waypoints: [0.0, 1e-8, 1.09e-8], limits: [joint(1e-8, 1e-7)], stops: [1] }
  expect run(job).positions.last() == 1.09e-8
}

test describe {
  :bad_stop(9)             => "there is no waypoint 9 to stop at"
  :start_too_fast(0.5)     => "the starting speed can be at most 0.5"
  :bad_clearance           => "the clearance has to be finite, and at least 1e-6 rad"
  :bad_duration            => "the duration has to be positive and finite"
  :duration_too_short(1.5) => "the duration is too short: the motion takes at least 1.5 s"
}

test "the acceleration doesn't chatter while one joint cruises through a bend" {
  var job = Job { waypoints: [], limits: [joint(1.0, 3.0), joint(9.0, 4.0)], period: 0.001 }
  for number in 0..=40 {
    job.waypoints.extend([F64(number) / 20.0, (F64(number) / 20.0).powi(2)])
  }

  Outputs { accelerations, stretches, .. } = run(job)
  expect stretches.map(each => (each.joint, each.is_speed_limit))
    == [(0, false), (0, true), (1, false)]
  for sample in 400..1400 {
    expect accelerations[2 * sample].is_near(0.0, 0.05)
    expect accelerations[2 * sample + 1].is_near(2.0, 0.1)
  }
}

test "a corner is rounded by the deviation that's reported, unless there's a stop at it" {
  job = unit_job(2, [0.0, 0.0, 1.0, 0.0, 1.0, 1.0])
  var outputs = outputs_for(job, Counts { samples: 500, stretches: 20 })
  expect outputs.fill(job).max_deviation == 0.125
  expect outputs.fill(Job { ..job, stops: [1] }).max_deviation == 0.0
}

test "limits of wildly different sizes are kept, on paths of any size" (seed: u32) {
  set_time_limit(120s)
  expect run_at_any_scale(wild_job(seed)) succeeds
}

test "the largest number can stand for no limit" {
  limits = [
    each(joint(F64.max_value(), 1.0), joint(1.0, F64.max_value())),
    joint(F64.max_value(), F64.max_value()),
  ]
  clearance: F64? = each(none, 1e-6, 0.1)
  expect run(Job { waypoints: [0.0, 0.0, 1.0, 0.5, 2.0, 0.0], limits, clearance }) succeeds
}

test "numbers whose squares don't fit in a float are out of range" {
  job = each(
    unit_job(1, [-1e200, 1e200]),
    Job { waypoints: [0.0, 1.0], limits: [joint(8e-160, 1.0)], period: 1e157 },
    Job { waypoints: [0.0, 9.0], limits: [joint(1e308, 1e308)] },
  )

  expect run(job) fails :out_of_range
  expect run(Job { ..job, clearance: 0.1 }) fails :out_of_range
}

test "an acceleration that overflows is out of range, and not a bug in the library" {
  limits = [joint(F64.max_value(), F64.max_value())]
  waypoints = [0.0, -0.0003, 0.0, -1.8e-6]
  expect run_at_any_scale(Job { waypoints, limits }) fails :out_of_range
}

test "no joint strays beyond its leg's allowance, or beyond the deviation that's reported" (
  seed: u32,
) {
  job = Job { ..with_any_start(small_job(seed), seed), period: 0.005 }
  expect_near_lines(job, run(job))
}

test "a real arm keeps those rules on a planner's path" (seed: u32) {
  set_time_limit(120s)
  expect_rules(with_any_start(planner_job(seed, 15), seed))
}

test "it does on a path of hundreds of waypoints, too" {
  set_time_limit(120s)
  seed = u32(each(0..6))
  expect_rules(with_any_start(planner_job(seed, 300), seed))
}

// Expects one of two joints to stay between two angles, with 1e-9 rad to spare.
fn expect_between(positions: [F64], joint_number: Int, low: F64, high: F64) {
  for arm in positions.chunks(2) { expect low - 1e-9 <= arm[joint_number] <= high + 1e-9 }
}

test "a tiny step before a long move doesn't swing the arm off it" {
  job = arm_job([0.0, 0.0, 0.0, 0.0001, 2.0, 0.0])
  expect_between(run(job).positions, 1, -0.0001, 0.0002)
  expect run(job).max_deviation <= 0.0001 + 1e-9
  expect seconds(job) <= 1.27
}

test "a tiny step between two long moves doesn't swing the arm off them" {
  job = arm_job([0.0, 0.0, 1.0, 0.0, 1.0, 1e-7, 2.0, 0.0])
  expect_between(run(job).positions, 1, -1e-7, 2e-7)
  expect seconds(job) <= 1.48
}

test "a short approach after a long move doesn't first send the arm the other way" {
  job = arm_job([0.0, 0.0, 2.0, 0.0, 2.0, 0.05])
  Outputs { positions, stretches, .. } = run(job)
  expect_between(positions, 1, -0.05, 0.1)
  expect seconds(job) <= 1.41
  expect stretches.all(each => 0 <= each.from_waypoint < each.to_waypoint <= 2)
}

test "backing off at the end of a move overshoots by no more than it backs off" {
  job = arm_job([0.0, 0.0, 2.0, 0.0, 1.99, 0.0])
  expect_between(run(job).positions, 0, -0.01, 2.01)
  expect run(job).max_deviation <= 0.01 + 1e-9
  expect seconds(job) <= 1.33
}

test "a wide corner before a stop doesn't let the arm stray after it" {
  job = Job { ..arm_job([0.0, 0.0, 1.0, 0.0, 1.0, 1.0, 1.0001, 1.0, 1.0, 3.0]), stops: [2] }
  positions = run(job).positions
  stop = positions.chunks(2).list().find_where(arm => arm == [1.0, 1.0]) else panic("it stops")
  expect_between(positions[2 * stop..], 0, 0.9999, 1.0002)
  expect run(job).max_deviation == 0.125
}

test "the deviation that's reported is the widest corner's, whichever leg that's on" {
  wide = each(0..3)
  var job = arm_job([0.0, 0.0])
  for leg in 0..3 {
    (size, start) = (if leg == wide { 1.0 } else { 0.5 }, copy job.waypoint(2 * leg))
    job.waypoints.extend([start[0] + size, start[1], start[0] + size, start[1] + size])
    job.stops.push(2 * leg + 2)
  }

  expect run(job).max_deviation == 0.125
}

test "a start along a tiny step is refused if the arm couldn't turn within the allowance" {
  // From 0.064 rad/s, joint 1 needs more than 0.0002 rad to brake.
  job = arm_job([0.0, 0.0, 0.0, 0.0001, 2.0, 0.0])
  expect run(Job { ..job, start_speed: 0.064 }) fails :start_too_fast(_)
  expect run(Job { ..job, start_speed: 0.04 }).velocities[..2] == [0.0, 0.04]
}

test "a start at full speed is accepted when a tiny step is far enough ahead" {
  job = arm_job([0.0, 0.0, 2.0, 0.0, 2.0, each(0.05, 1e-4, 1e-7)])
  expect run(Job { ..job, start_speed: 2.0 }) succeeds
}

test "a corner that's rounded by less than its offset isn't tightened" {
  job = arm_job([0.0, 0.0, 1.0, 0.0, 1.0, 1.0])
  expect room_for(job).samples == 1241 and run(job).max_deviation == 0.125
}

test "uneven waypoints that are in line are one straight move" {
  job = arm_job([0.0, 0.0, 0.001, 0.0, 1.5, 0.0, 2.0, 0.0])
  expect room_for(job).samples == 1202
  expect run(job).positions.chunks(2).all(arm => arm[1] == 0.0)
}

// With a stop at the corner, the textbook gives 1.967 + 2.005 s. Without one, the curve allows
// 3.975.
test "a slow joint's short move at either end of a fast joint's long one isn't drawn out" {
  var points = List.filled_by(501, i => [F64(i) / 100.0, 0.0])
  points.append(List.filled_by(10, i => [5.0, F64(i + 1) / 100.0]))
  if each(false, true) { points.reverse() }

  var job = Job { ..arm_job([]), limits: [joint(3.0, 10.0), joint(0.05, 10.0)] }
  for point in points { job.waypoints.extend(point) }
  expect seconds(job) <= 1.01 * 3.975
}

// The curve allows 9.594 s.
test "a joint with little acceleration isn't held back where it nearly stands still" {
  job = arm_job([0.0, 0.0, 0.2, 1.05, 1.45, 0.73, 2.3, -1.9])
  expect seconds(Job { ..job, limits: [joint(3.0, 0.1), joint(3.0, 30.0)] }) <= 1.01 * 9.594
}

// The curve allows 1.545 rad/s.
test "a start that a joint with little acceleration can brake from isn't refused" {
  var job = arm_job([0.0, 0.0, 1.2, 0.3, 1.8, 0.7, 0.3, -1.7])
  job.limits = [joint(3.0, 30.0), joint(3.0, 0.1)]
  expect run(Job { ..job, start_speed: 1.52 }) succeeds
}

test "a clearance keeps the arm from swinging wide before a corner" {
  job = Job { ..arm_job([0.0, 0.0, 2.0, 0.0, 2.0, 2.0, 2.01, 2.0]), clearance: 0.01 }
  expect_between(run(job).positions, 1, -0.01, 2.01)
  expect seconds(job) <= 2.43
  expect_rules(job)
}

test "a clearance is used to cut a corner, unless there's a stop at it" {
  expect seconds(corner_job(0.1)) <= 1.22
  expect_rules(Job { ..corner_job(0.1), stops: each([], [1]) })

  job = Job { ..corner_job(0.1), stops: [1] }
  Outputs { positions, velocities, .. } = run(job)
  stop = positions.chunks(2).list().find_where(arm => arm == [1.0, 0.0]) else panic("it stops")
  expect velocities.chunk(stop, 2) == [0.0, 0.0] and seconds(job) <= 1.42
}

test "where the path doubles back, so does the arm" {
  job = Job { ..arm_job([0.0, 1.0, 0.5, 2.0]), limits: [joint(2.0, 10.0)], clearance: 0.1 }
  Outputs { positions, velocities, .. } = run(job)
  peak = velocities.find_where(velocity => velocity < 0.0) else panic("it turns back")
  expect 0.9 <= (positions[..=peak].max() else 0.0) <= 1.1
  expect 0.4 <= (positions[peak..].min() else 0.0) <= 0.6
  expect positions.last() == 2.0
  expect_rules(job)
}

test "a bad clearance is refused, and changes nothing" {
  var outputs = run(corner_job(0.1))
  before = copy outputs
  bad = each(0.0, -0.0, -1.0, 1e-7, 0.999999e-6, F64.infinity(), F64.nan())
  expect outputs.fill(corner_job(bad)) fails :bad_clearance
  expect outputs == before
}

test "the tightest clearance takes no longer than a stop, and the widest is accepted too" {
  job = corner_job(each(1e-6, F64.max_value()))
  expect seconds(job) <= 1.42
  expect_rules(job)
}

test "a zigzag that's well inside the clearance is one straight move" {
  var job = Job { ..arm_job([]), clearance: 0.001 }
  for i in 0..=2000 { job.waypoints.extend([F64(i) / 1000.0, F64(i % 2) * 0.0001]) }

  stretches = run(job).stretches
  expect seconds(job) <= 1.213 and run(job).max_deviation.is_near(0.0001, 1e-6)
  expect stretches[0].from_waypoint == 0 and stretches[stretches.size - 1].to_waypoint == 2000
  expect_rules(job)
}

// Seven joints on a smooth path, with their angles rounded to three places.
fn rounded_job(clearance: F64) -> Job {
  waypoints = List.filled_by(7000, at => {
    ((2.0 * F64(at / 7) / 999.0 + F64(at % 7)).sin() * 1000.0).round() / 1000.0
  })

  Job { ..arm_job(waypoints), limits: List.filled(7, joint(2.0, 10.0)), clearance }
}

test "a clearance smooths away the rounding of a smooth path" {
  expect seconds(rounded_job(0.005)) <= 1.25
  expect_rules(rounded_job(0.005))
}

// The waypoints are scattered around points that go along the line, so they often double back.
test "a leg that's within half the clearance of a line takes as long as that straight move" (
  seed: u32,
) {
  var rng = random.new(seed), job = random_job(seed)
  clearance = F64(10).pow(-6.0 * rng.float())
  (start, end) = (copy job.waypoint(0), copy job.waypoint(1))
  (job.waypoints, job.stops, job.period) = (start + end, [], 0.001)
  straight = seconds(job)

  (job.waypoints, job.clearance) = (start, clearance)
  for share in List.filled_by(rng.below(30), _ => F64(rng.below(9)) / 8.0).sorted() {
    for angle in blend(start, end, share) {
      job.waypoints.push(angle + clearance * F64(rng.below(3) - 1) / 2.0)
    }
  }

  job.waypoints.extend(end)
  expect seconds(job) == straight
}

test "a leg that comes back without leaving the clearance is a period of standing still" {
  job = Job { ..arm_job([1.0, 2.0, 1.05, 2.0, 1.0, 1.95, 1.0, 2.0]), clearance: 0.1 }
  Outputs { positions, velocities, stretches, .. } = run(job)
  expect positions == [1.0, 2.0, 1.0, 2.0] and velocities == [0.0; 4]
  expect stretches.map(each => (each.from_waypoint, each.to_waypoint, each.end_time))
    == [(0, 3, 0.001)]
  expect run(job).max_deviation.is_near(0.05, 0.001)
}

test "so is one between two stops, and the stretches carry on through it" {
  job = Job { ..arm_job([0.0, 0.0, 1.0, 0.0, 1.0, 0.05, 1.0, 0.0, 2.0, 0.0]), clearance: 0.1 }
  Outputs { positions, stretches, .. } = run(Job { ..job, stops: [1, 3] })
  expect positions[2 * 701..2 * 703] == [1.0, 0.0, 1.0, 0.0]
  expect stretches.map(each => (each.from_waypoint, each.to_waypoint))
    == [(0, 1), (0, 1), (0, 4), (3, 4), (3, 4)]
}

test "a clearance gives a start along a tiny step room to turn" {
  job = Job { ..arm_job([0.0, 0.0, 0.0, 0.0001, 2.0, 0.0]), clearance: 0.01 }
  velocities = run(Job { ..job, start_speed: 0.1 }).velocities
  expect velocities[0] == 0.0 and velocities[1].is_near(0.1, 1e-15)
  expect run(Job { ..job, start_speed: 0.5 }) fails :start_too_fast(fastest_start(job))
  expect_rules(with_start(job, each(0.1 / fastest_start(job), 1.0)))
}

test "a moving start along waypoints that are in line is the straight move, however short" {
  length = each(2.0, 0.002)
  straight = arm_job([0.0, 0.0, length, 0.0])
  var job = Job { ..arm_job([]), clearance: 0.1 }
  for share in [0.0, 0.0, 0.001, 0.4, 0.9, 0.999, 1.0, 1.0] {
    job.waypoints.extend([share * length, 0.0])
  }

  start_speed = fastest_start(straight)
  expect fastest_start(job).is_near(start_speed, 1e-9)
  expect seconds(Job { ..job, start_speed })
    .is_near(seconds(Job { ..straight, start_speed }), 0.0011)
}

test "a moving start into a smooth bend keeps most of the speed that it has with no clearance" {
  var job = arm_job([])
  for i in 0..=300 {
    job.waypoints.extend([0.2 * (F64(i) / 100.0).sin(), 0.2 * (F64(i) / 100.0).cos()])
  }

  expect fastest_start(Job { ..job, clearance: each(1e-4, 1e-3, 1e-2) }) >= 0.8 * fastest_start(job)
}

test "the arm follows the path within a clearance, and keeps its limits, ends and stops" (
  seed: u32,
) {
  set_time_limit(120s)
  job = each(random_job(seed), uneven_job(seed), planner_job(seed, 15))
  expect_rules(with_any_start(job.with_clearance(seed), seed))
}

test "it does on hundreds of a planner's waypoints, too" {
  set_time_limit(120s)
  seed = u32(each(0..12))
  expect_rules(with_any_start(planner_job(seed, 300).with_clearance(seed), seed))
}

test "no clearance is too tight for a path from rest, whatever its size and its limits" (
  seed: u32,
) {
  set_time_limit(120s)
  job = wild_job(seed).with_clearance(seed)
  expect run_at_any_scale(Job { ..job, clearance: each(job.clearance, 1e-6) }) succeeds
}

// A planner has checked these curves for collisions, so a change to the timing mustn't move them.
test "a path with no repeats keeps its curve and its reported deviation, bit for bit" {
  var numbers = List<F64>()
  for number in 0..60 {
    seed = u32(number)
    for drawn in [random_job(seed), uneven_job(seed), planner_job(seed, 15)] {
      var job = Job { ..drawn.with_clearance(seed), waypoints: [], stops: [] }
      for angles in drawn.waypoints.chunks(job.limits.size) {
        if job.waypoints.last_items(angles.size) != angles { job.waypoints.extend(angles) }
      }

      if seed % 3 == 0 { job.clearance = none }
      if job.waypoint_count() == 1 { continue }

      numbers.push(run(job).max_deviation)
      for span in job.curve(is_moving: seed % 2 == 0) {
        numbers.extend([span.length, span.max_deviation()])
        for each in span.cubics {
          numbers.extend([each.angle, each.slope, each.bend, each.twist])
        }
      }
    }
  }

  expect hash_of(numbers) == 11364146066699702215
}

fn Outputs.fill_by_older_call(edit self, job: Job) -> Summary fails Refusal {
  request = job.request()
  if job.clearance is some(clearance) {
    time_path_within(
      request,
      clearance,
      edit @positions,
      edit @velocities,
      edit @accelerations,
      edit @stretches,
    )
  } else {
    time_path(request, edit @positions, edit @velocities, edit @accelerations, edit @stretches)
  }
}

test "the older calls give the same answers" (seed: u32) {
  job = each(random_job(seed), random_job(seed).with_clearance(seed))
  var outputs = outputs_for(job, room_for(job)), older = outputs_for(job, room_for(job))
  expect older.fill_by_older_call(job) == outputs.fill(job)
  expect older == outputs
}

fn peak(numbers: [F64]) -> F64 { numbers.map(number => number.abs()).max() else 0.0 }

test "twice the time takes half the speed and a quarter of the acceleration" {
  Outputs { positions, velocities, accelerations, .. } = run(line_job(2.4))
  expect positions.size == 2401
  expect peak(velocities).is_near(1.0, 0.01) and peak(accelerations).is_near(2.5, 0.025)
  expect positions[1200].is_near(1.0, 0.005) and positions.last() == 2.0
}

test "a duration is taken to the nearest whole number of periods" {
  expect run(line_job(2.4004)).positions.size == 2401
  expect run(line_job(2.4006)).positions.size == 2402
  expect run(line_job(1.2006)).positions.size == 1202
  expect run(Job { ..line_job(2.25), period: 0.5 }).positions.size == 6
}

test "a duration that's too short is refused with the fastest time, and changes nothing" {
  var outputs = run(line_job(2.4))
  before = copy outputs
  least = seconds(line_job(none))
  expect least.is_near(1.201, 1e-15)
  expect outputs.fill(line_job(each(1.0, 1.2004, 5e-324))) fails :duration_too_short(least)
  expect outputs == before
  expect run(line_job(1.201)).positions.size == 1202
}

test "the time that such a refusal names gives the same answer as no duration" (seed: u32) {
  job = with_any_start(small_job(seed), seed)
  too_short = Job { ..job, duration: seconds(job) - 0.6 * job.period }
  expect run(too_short) fails :duration_too_short(seconds(job))

  (given, fastest) = (run(Job { ..job, duration: seconds(job) }), run(job))
  expect given.fingerprint() == fastest.fingerprint() and given.stretches == fastest.stretches
}

test "a very long duration is all spent moving" {
  velocities = run(line_job(600.0)).velocities
  expect velocities.size == 600001 and peak(velocities).is_near(0.004, 0.00004)
  expect velocities[1..600000].all(velocity => velocity > 0.0)
}

test "the stretches of a slowed move name the limit that would restrict it at full speed" {
  Outputs { positions, velocities, stretches, .. } =
    run(Job { ..arm_job([0.0, 0.0, 0.05, 0.1]), duration: 2.0 })
  expect distance(positions.chunk(1000, 2), [0.025, 0.05]) <= 0.001
  expect peak(velocities.chunks(2).map(arm => arm[1])).is_near(0.1, 0.001)
  expect stretches.all(each => each.joint == 1 and not each.is_speed_limit)
  expect stretches.last()?.end_time == 2.0
}

test "a duration keeps to the curve that a clearance gives" {
  job = Job { ..corner_job(0.1), duration: 4.496 }
  (fast, slow) = (run(corner_job(0.1)).positions, run(job).positions)
  expect fast.size == 2 * 1125 and slow.size == 2 * 4497
  for at, position in fast { expect slow[at / 2 * 8 + at % 2].is_near(position, 0.003) }
  expect run(job).max_deviation == run(corner_job(0.1)).max_deviation
}

test "a path that goes nowhere stands still for its duration" {
  job = Job { ..arm_job([0.5, 0.5]), duration: 0.1 }
  Outputs { positions, velocities, stretches, .. } = run(job)
  expect positions == List.filled(202, 0.5) and velocities == List.filled(202, 0.0)
  expect stretches.is_empty()
  expect run(Job { ..job, duration: 0.0004 }) fails :duration_too_short(job.period)
}

test "a leg that stands still only gets extra time if no leg moves" {
  job = Job { ..line_job(3.0), waypoints: [0.0, 1.0, 1.05, 1.0], stops: [1], clearance: 0.1 }
  expect run(job).velocities.last_items(3).map(velocity => velocity > 0.0) == [true, false, false]

  Outputs { positions, stretches, .. } = run(Job { ..job, waypoints: [1.0, 1.0, 1.05, 1.0] })
  expect positions == List.filled(3001, 1.0) and stretches.last()?.end_time == 3.0
}

test "a bad duration is refused, and changes nothing" {
  var outputs = run(line_job(2.4))
  before = copy outputs
  bad = each(0.0, -0.0, -1.0, F64.infinity(), F64.nan())
  expect outputs.fill(line_job(bad)) fails :bad_duration
  expect outputs == before
}

test "a duration that's too long to count, or too slow to square, is out of range" {
  expect run(line_job(each(1e12, F64.max_value()))) fails :out_of_range
  expect run(Job { ..line_job(1e200), period: 1e198 }) fails :out_of_range
}

// Gives a job a duration, from its fastest time to ten times that. Many are only a little longer.
fn with_duration(job: Job, seed: u32) -> Job fails Refusal {
  var rng = random.new(seed ^ 0x3333)
  Job { ..job, duration: seconds(job) * (1.0 + 9.0 * rng.float().powi(4)) }
}

test "a slowed arm arrives on time, and keeps its limits, its path, its ends and its stops" (
  seed: u32,
) {
  set_time_limit(120s)
  expect_rules(with_duration(any_job(seed), seed))
}

test "so does one that's moving, for any duration unless it starts within 1% of the fastest" (
  seed: u32,
) {
  set_time_limit(120s)
  job = with_start(any_job(seed), [1e-6, 0.1, 0.5, 0.9, 0.99][seed % 5])
  expect_rules(with_duration(job, seed))
}

test "from the fastest start, a duration is met, or else the longest that a refusal names is" (
  seed: u32,
) {
  set_time_limit(120s)
  job = with_duration(with_start(any_job(seed), [1.0, 1.0, 0.99999][seed % 3]), seed)
  expect_rules(Job { ..job, duration: longest_duration(job) })
}

test "a real arm keeps those rules with a duration, too" {
  set_time_limit(120s)
  seed = u32(each(0..12))
  drawn = planner_job(seed, 100)
  job = with_any_start(if seed < 6 { drawn } else { drawn.with_clearance(seed) }, seed, most: 0.98)
  expect_rules(with_duration(job, seed))
}

// A leg's wait is spread over it, so the film may be behind by that much of a fast period.
test "from rest, three times the duration is the same film at a third of the speed" (seed: u32) {
  job = Job { ..small_job(seed), period: 0.005 }
  (fast, slow) = (run(job), run(Job { ..job, duration: 3.0 * seconds(job) }))
  joints = job.limits.size
  for at, position in fast.positions {
    JointLimits { max_speed, max_acceleration } = job.limits[at % joints]
    later = at / joints * 3 * joints + at % joints
    expect slow.positions[later].is_near(position, max_speed * job.period)
    expect (3.0 * slow.velocities[later]).is_near(
      fast.velocities[at],
      2.0 * max_acceleration * job.period,
    )
  }
}

test "a duration changes when the stretches are, and nothing else about them" (seed: u32) {
  job = with_duration(with_any_start(any_job(seed), seed, most: 0.98), seed)
  untimed = run(Job { ..job, duration: none }).stretches
    .map(each => Stretch { ..each, start_time: 0.0, end_time: 0.0 })
  expect run(job).stretches.map(each => Stretch { ..each, start_time: 0.0, end_time: 0.0 })
    == untimed
}

test "a moving start keeps its speed, sheds it, and then spreads the time over the rest" {
  velocities = run(Job { ..line_job(20.0), start_speed: 2.0 }).velocities
  expect velocities.size == 20001 and velocities[0].is_near(2.0, 1e-8)

  // Braking takes 0.2 s and 0.2 rad. At full speed, the rest would take 1 s.
  expect velocities[250..16000].all(velocity => velocity.is_near(2.0 / 19.8, 0.001))
  expect velocities[16000..20000].all(velocity => velocity > 0.0)
}

// The fastest start is a hair under 2 rad/s, and braking from it takes all of the first 0.2 rad.
fn braking_job(duration: F64) -> Job fails Refusal {
  with_start(Job { ..line_job(duration), waypoints: [0.0, 0.2] }, 1.0)
}

test "a start that has to brake all the way can't take longer, and that changes nothing" {
  var outputs = run(braking_job(0.201))
  before = copy outputs
  most = seconds(braking_job(0.201))
  expect outputs.fill(braking_job(each(0.202, 1.0))) fails :duration_too_long(most)
  expect outputs == before
  expect describe(:duration_too_long(0.5))
    == "the duration is too long: from that starting speed, the motion takes at most 0.5 s"
}

test "it can with a little more room, or a leg after it to take the time" {
  expect_rules(Job { ..braking_job(5.0), waypoints: [0.0, 0.201] })

  job = Job { ..braking_job(5.0), waypoints: [0.0, 0.2, 1.0], stops: [1] }
  expect_rules(job)
  expect run(job).velocities.find(0.0) == 201
}

test "a start that's too fast is refused as that, whatever the duration" {
  expect run(Job { ..braking_job(each(0.01, 9.0)), start_speed: 2.1 }) fails :start_too_fast(_)
}

test "a start that's too slow to square can be slowed too" {
  expect run(Job { ..line_job(2.4), start_speed: each(1e-149, 1e-160, 1e-170, 5e-324) }) succeeds
}

// Gives one of a job's waypoints twice. The second copy is moved by `shift` in its last joint.
fn with_repeat(take job: Job, number: Size, shift: F64 = 0.0) -> Job {
  after = (number + 1) * job.limits.size
  var repeat = copy job.waypoint(number)
  if shift != 0.0 { repeat[repeat.size - 1] += shift }
  job.waypoints = job.waypoints[..after] + repeat + job.waypoints[after..]
  job.stops = job.stops.map(stop => if stop > number { stop + 1 } else { stop })
  job
}

test "a waypoint that's given twice within a clearance doesn't slow the arm" {
  waypoints = [0.0, 0.0, 0.2, 0.02, 0.4, 0.05, 0.4, 0.04, 0.5, 0.05, 0.7, 0.03]
  once = Job { ..arm_job(waypoints), clearance: 0.02 }
  twice = with_repeat(once, 3)
  expect seconds(twice).is_near(0.551, 0.00551)
  expect run(twice).fingerprint() == run(once).fingerprint()
  expect run(Job { ..twice, duration: 0.6 }).positions.size == 2 * 601
  expect run(twice).stretches.last()?.to_waypoint == 6
  expect seconds(with_repeat(once, 3, 5e-10)).is_near(seconds(once), once.period)
}

test "nor does it lower the fastest start" {
  once = Job { ..arm_job([0.0, 0.0, 0.01, 0.0, 0.11, -0.01, 1.11, -0.51]), clearance: 0.05 }
  twice = with_repeat(once, 1)
  expect run(Job { ..twice, start_speed: 1.5 }).fingerprint()
    == run(Job { ..once, start_speed: 1.5 }).fingerprint()
  expect run(Job { ..twice, start_speed: 3.0 }) fails :start_too_fast(fastest_start(once))
  expect fastest_start(twice).is_near(2.0, 0.02)
}

test "nor does a last waypoint that's given twice slow a moving start" {
  once = Job { ..arm_job([0.0, 0.0, 0.1, 0.01, 0.13, 0.04]), clearance: 0.05, start_speed: 0.5 }
  expect seconds(with_repeat(once, 2)).is_near(0.190, 0.002)
  expect run(with_repeat(once, 2)).fingerprint() == run(once).fingerprint()
}

test "a repeat changes nothing but waypoint numbers, wherever it is and whichever copy is a stop" (
  seed: u32,
) {
  set_time_limit(120s)
  drawn = if each(false, true) { any_job(seed) } else { wavy_job(seed) }
  var rng = random.new(seed ^ 0x7777), once = with_any_start(drawn, seed)
  number = rng.below(once.waypoint_count())
  if number > 0 and once.start_speed == 0.0 and rng.below(3) == 0 { once.stops.push(number) }
  if rng.below(3) == 0 { once.duration = seconds(once) + 0.1 }
  once.duration = longest_duration(once)

  var twice = with_repeat(once, number)
  for edit stop in twice.stops {
    if stop == number { stop += rng.below(2) }
  }

  if once.stops.has(number) and rng.below(2) == 0 { twice.stops.extend([number, number + 1]) }
  expect run(twice).fingerprint() == run(once).fingerprint()
  expect fastest_start(twice) == fastest_start(once)
  expect stretches_without(run(twice).stretches, number) == run(once).stretches
}

// Numbers some stretches as if the waypoint after `number` hadn't been given.
fn stretches_without(stretches: [Stretch], number: Size) -> List<Stretch> {
  stretches.map(each => Stretch {
    ..each,
    from_waypoint: each.from_waypoint - Int(each.from_waypoint > number),
    to_waypoint: each.to_waypoint - Int(each.to_waypoint > number),
  })
}

test "a near repeat counts as one too, and the reported deviation still covers it" (seed: u32) {
  once = with_any_start(wavy_job(seed), seed)
  number = Size(seed / 3) % (once.waypoint_count() - 1)
  twice = with_repeat(once, number, each(-9.9e-10, 1e-16))
  expect run(twice).positions == run(once).positions
  expect run(twice).max_deviation.is_near(run(once).max_deviation, 1e-9)
  expect_legs_followed(twice, run(twice))
}

test "it does on a straight move, which has no other deviation" {
  job = with_repeat(Job { ..arm_job([0.0, 0.0, 1.0, 0.0]), clearance: 1e-6 }, each(0, 1), 9.9e-10)
  expect_legs_followed(job, run(job))
}

test "a start isn't refused where a weak joint that's nearly still has to get going" {
  var job = Job { ..arm_job([0.0, 0.0, 0.0005, 0.2, 2.0, 2.0]), clearance: 0.05 }
  job.limits = [joint(2.0, 0.5), joint(1.0, 500.0)]
  expect run(Job { ..job, start_speed: 1.1 }) fails :start_too_fast(fastest_start(job))
  expect 0.99 <= fastest_start(job) <= 1.00001

  job.start_speed = each(0.8, 0.99)
  expect_start_and_end(job, run(job))

  // In a millisecond, the weak joint's room under its limit is less than the rounding of its angle.
  job.period = 0.005
  expect_limits_between_samples(job, run(job))
}

test "nor is one with limits that are only 100 times apart" {
  var job = Job { ..arm_job([0.0, 0.0, 0.0001, 0.05, 2.0, 2.0]), clearance: 0.02 }
  job.limits = [joint(2.0, 1.0), joint(1.0, 100.0)]
  expect run(Job { ..job, start_speed: 0.428 }) succeeds
}

test "a weak joint that slows down in a tight corner doesn't hold back the rest of the move" {
  (acceleration, most) = each((300.0, 0.765), (30.0, 0.830), (10.0, 0.859))
  var job = Job { ..arm_job([0.0, 0.0, 0.02, 0.003, 1.0, 0.03]), clearance: 0.0002 }
  job.limits = [joint(2.0, acceleration), joint(5.0, 0.3)]
  expect seconds(job) <= most
  if most < 0.8 {
    expect run(Job { ..job, duration: 0.8 }).positions.size == 2 * 801
  }
}

test "a duration or a period in the wrong unit is out of range, and changes nothing" {
  var outputs = run(line_job(2.4))
  before = copy outputs
  job = each(line_job(2.4e9), Job { ..line_job(none), period: 1e-12 })
  expect outputs.fill(job) fails :out_of_range
  expect outputs == before
}

test "room is asked for up to 100,000,000 numbers in each output, and no more" {
  expect room_for(line_job(99_999.999)).samples == 100_000_000
  expect room_for(line_job(100_000.0)) fails :out_of_range

  still = arm_job([0.5, 0.5])
  expect room_for(Job { ..still, duration: 49_999.999 }).samples == 50_000_000
  expect room_for(Job { ..still, duration: 50_000.0 }) fails :out_of_range
}

test "a fastest time that's out of range is never named, even to a duration that would fit" {
  job = Job { ..arm_job([0.0, 0.0, 2.0, 0.0]), period: 2e-8, duration: each(none, 0.5) }
  expect room_for(job) fails :out_of_range
}
