import ./helpers { Job, joint, unit_job }
import ./passes { time_steps }
import ./step { leg_seconds }

// A leg with a million steps isn't halved again, so its first steps have to be good enough.
test "the lines between hundreds of tight corners are well timed by their first steps" {
  var job = Job { ..unit_job(2, []), limits: List.filled(2, joint(1.0, 100.0)), clearance: 1e-6 }
  for i in 0..=300 { job.waypoints.extend([F64((i + 1) / 2), F64(i / 2)]) }

  var leg = divide(job.curve(), job.limits)
  time_steps(edit leg, job.limits, 0.0, :safe)
  expect leg_seconds(leg) <= 1.01 * 300.0 * 1.01
}
