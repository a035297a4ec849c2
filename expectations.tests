// The rules that an answer has to keep, judged by its outputs alone.

import ./calls { Outputs, run }
import ./helpers { Job, distance }
import ./request { JointLimits }

// Runs a job, and expects its answer to keep every rule that applies to it.
pub fn expect_rules(job: Job) {
  outputs = run(job)
  expect_limits_between_samples(job, outputs)
  expect_start_and_end(job, outputs)
  expect_heading(job, outputs)
  if job.duration is some(duration) {
    periods = outputs.positions.size / job.limits.size - 1
    expect (F64(periods) * job.period).is_near(duration, job.period / 2.0 + 1e-12)
    expect outputs.max_deviation == run(Job { ..job, duration: none }).max_deviation
  }

  // These also find a wait of a period or more, since a leg ends at the first sample that's at
  // rest. An arm that stands still for a duration is meant to wait.
  if job.clearance is some(clearance) {
    expect outputs.max_deviation <= clearance
    is_moving = outputs.velocities.any(velocity => velocity != 0.0)
    if is_moving or job.duration is none { expect_legs_followed(job, outputs) }
  } else {
    expect_waypoints_and_stops(job, outputs)
    expect_near_lines(job, outputs)
  }
}

pub fn expect_limits_between_samples(job: Job, outputs: Outputs) {
  (joints, period) = (job.limits.size, job.period)
  Outputs { positions, velocities, .. } = outputs
  for at in joints..positions.size {
    JointLimits { max_speed, max_acceleration } = job.limits[at % joints]
    moved = positions[at] - positions[at - joints]
    expect moved.abs() <= max_speed * period
    expect (velocities[at] - velocities[at - joints]).abs() <= max_acceleration * period
    expect (moved - velocities[at - joints] * period).abs()
      <= max_acceleration * period * period / 2.0
    if positions.get(at + joints) is some(next) {
      expect (next - positions[at] - moved).abs() <= max_acceleration * period * period
    }
  }
}

pub fn expect_start_and_end(job: Job, outputs: Outputs) {
  joints = job.limits.size
  Outputs { positions, velocities, accelerations, .. } = outputs
  still = List.filled(joints, 0.0)
  expect positions.first_items(joints) == job.waypoints.first_items(joints)
  expect distance(still, velocities.first_items(joints)).is_near(job.start_speed, 1e-12)
  expect positions.last_items(joints) == job.waypoints.last_items(joints)
  expect velocities.last_items(joints) == still and accelerations.last_items(joints) == still
}

pub fn expect_heading(job: Job, outputs: Outputs) {
  leg = job.legs().first() else return
  (from, to) = (leg.waypoints[0], leg.waypoints[1])
  for j, velocity in outputs.velocities.first_items(job.limits.size) {
    expect velocity.is_near(job.start_speed * (to[j] - from[j]) / distance(from, to), 1e-12)
  }
}

pub fn expect_waypoints_and_stops(job: Job, outputs: Outputs) {
  joints = job.limits.size
  Outputs { positions, velocities, .. } = outputs
  reach = job.limits.sum(each => each.max_speed.powi(2)).sqrt() * job.period / 2.0
  var sample = 0
  for number in 0..job.waypoint_count() {
    loop {
      expect sample * joints < positions.size
      away = distance(positions.chunk(sample, joints), job.waypoint(number))
      is_still = velocities.chunk(sample, joints).all(velocity => velocity == 0.0)
      if (if job.stops.has(number) { away == 0.0 and is_still } else { away <= reach }) { break }
      sample += 1
    }
  }
}

pub fn expect_near_lines(job: Job, outputs: Outputs) {
  (joints, legs) = (job.limits.size, job.legs())
  Outputs { positions, velocities, max_deviation: reported, .. } = outputs
  var sample = 0
  for leg in legs {
    reach = min(leg.allowance(), reported)
    loop {
      expect leg.is_within(positions.chunk(sample, joints), reach)
      sample += 1
      if velocities.chunk(sample, joints).all(velocity => velocity == 0.0) { break }
    }
  }

  expect legs.is_empty() or (sample + 1) * joints == positions.size
  expect reported <= (legs.map(leg => leg.allowance()).max() else 0.0)
}

// Each leg lasts until the next sample with no velocity, which has to be exactly at its end.
pub fn expect_legs_followed(job: Job, outputs: Outputs) {
  (joints, legs, reported) = (job.limits.size, job.legs(), outputs.max_deviation)

  // Between two samples, the arm may be this far from the straight line that joins them.
  sag = (job.limits.map(each => each.max_acceleration).max() else 0.0) * job.period.powi(2) / 8.0
  var sample = 0
  for leg in legs {
    var places: List<List<F64>> = [copy outputs.positions.chunk(sample, joints)]
    loop {
      sample += 1
      places.push(copy outputs.positions.chunk(sample, joints))
      expect leg.is_within(places[places.size - 1], reported)
      if outputs.velocities.chunk(sample, joints).all(velocity => velocity == 0.0) { break }
    }

    expect places.last() == leg.waypoints.last()
    expect leg.is_followed(places, reported + sag)
  }

  expect legs.is_empty() or (sample + 1) * joints == outputs.positions.size
}

// Expects one of two joints to stay between two angles, with 1e-9 rad to spare.
pub fn expect_between(positions: [F64], joint_number: Int, low: F64, high: F64) {
  for arm in positions.chunks(2) { expect low - 1e-9 <= arm[joint_number] <= high + 1e-9 }
}
