// The motion isn't needlessly slow, on paths where that's hard. ideal.tests tries drawn ones.

import ../calls { room_for, run, seconds }
import ../helpers { Job, arm_job, joint }

test "uneven waypoints that are in line are one straight move" {
  job = arm_job([0.0, 0.0, 0.001, 0.0, 1.5, 0.0, 2.0, 0.0])
  expect room_for(job).samples == 1202
  expect run(job).positions.chunks(2).all(arm => arm[1] == 0.0)
}

// With a stop at the corner, the textbook gives 1.967 + 2.005 s. Without one, the curve allows
// 3.975.
test "a slow joint's short move at either end of a fast joint's long one isn't drawn out" {
  var points = List.filled_by(501, i => [F64(i) / 100.0, 0.0])
  points.append(List.filled_by(10, i => [5.0, F64(i + 1) / 100.0]))
  if each(false, true) { points.reverse() }

  var job = Job { ..arm_job([]), limits: [joint(3.0, 10.0), joint(0.05, 10.0)] }
  for point in points { job.waypoints.extend(point) }
  expect seconds(job) <= 1.01 * 3.975
}

// The curve allows 9.594 s.
test "a joint with little acceleration isn't held back where it nearly stands still" {
  job = arm_job([0.0, 0.0, 0.2, 1.05, 1.45, 0.73, 2.3, -1.9])
  expect seconds(Job { ..job, limits: [joint(3.0, 0.1), joint(3.0, 30.0)] }) <= 1.01 * 9.594
}

test "a weak joint that slows down in a tight corner doesn't hold back the rest of the move" {
  (acceleration, most) = each((300.0, 0.765), (30.0, 0.830), (10.0, 0.859))
  var job = Job { ..arm_job([0.0, 0.0, 0.02, 0.003, 1.0, 0.03]), clearance: 0.0002 }
  job.limits = [joint(2.0, acceleration), joint(5.0, 0.3)]
  expect seconds(job) <= most
  if most < 0.8 {
    expect run(Job { ..job, duration: 0.8 }).positions.size == 2 * 801
  }
}
