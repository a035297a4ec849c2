import ./helpers { Job, planner_job, random_job, uneven_job, unit_job }

// A job of each kind, with a clearance and no stops.
fn job_with_clearance(seed: u32) -> Job {
  job = each(random_job(seed), uneven_job(seed), planner_job(seed, 30))
  Job { ..job.with_clearance(seed), stops: [] }
}

test "a corner is cut by nearly all of the clearance, in both joints" {
  job = Job { ..unit_job(2, [0.0, 0.0, 1.0, 0.0, 1.0, 1.0]), clearance: 0.1 }
  [_, _, second, _] =
    job.curve(is_moving: each(false, true)).spans else panic("two lines and two halves")
  expect second.cubics[0].angle.is_near(0.901, 1e-12)
  expect second.cubics[1].angle.is_near(0.099, 1e-12)
}

test "the curve has no jump in its angles or its slopes" (seed: u32) {
  spans = job_with_clearance(seed).curve(is_moving: each(false, true)).spans
  for i in 1..spans.size {
    for joint, cubic in spans[i - 1].cubics {
      expect cubic.angle_at(spans[i - 1].length).is_near(spans[i].cubics[joint].angle, 1e-14)
      expect cubic.slope_at(spans[i - 1].length).is_near(spans[i].cubics[joint].slope, 1e-14)
    }
  }
}

// Unlike the samples, these places close in on a corner however tightly it's cut. The curve is
// within 1/256 of its deviation from the straight lines between them.
test "all of the curve follows the path in order, within its deviation" (seed: u32) {
  job = job_with_clearance(seed)
  leg = job.legs().first() else return
  spans = job.curve(is_moving: each(false, true)).spans
  places = spans.flat_map(span => {
    List.filled_by(9, i => span.cubics.map(cubic => cubic.angle_at(span.length * F64(i) / 8.0)))
  })

  deviation = spans.map(span => span.deviation).max() else 0.0
  expect leg.is_followed(places, deviation * (1.0 + 1.0 / 256.0))
  expect job.clearance is some(clearance) and deviation <= clearance
}
