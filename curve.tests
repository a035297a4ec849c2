import ./helpers { Job, random_job, unit_job }

fn fit_whole(job: Job) -> List<Span> {
  fit(Route.of_request(job.request()), 0, job.waypoint_count() - 1)
}

fn joined_waypoints(job: Job) -> List<(Size, Size)> {
  fit_whole(job).map(span => (span.from_waypoint, span.to_waypoint))
}

test "stops divide the path into legs, whatever their order" {
  job = Job { ..unit_job(1, [0.0, 1.0, 2.0, 3.0, 4.0]), stops: [3, 1, 3, 4] }
  expect leg_ends(Route.of_request(job.request())) == [(0, 1), (1, 3), (3, 4)]
}

test "two waypoints are joined by a straight line" {
  [span] = fit_whole(unit_job(2, [1.0, 1.0, 4.0, -3.0])) else panic("one span")
  expect span.length == 5.0
  expect span.cubics[0] == Cubic { angle: 1.0, slope: 0.6, bend: 0.0, twist: 0.0 }
  expect span.cubics[1] == Cubic { angle: 1.0, slope: -0.8, bend: 0.0, twist: 0.0 }
}

test "the curve leaves and arrives along the straight lines" {
  [first, last] = fit_whole(unit_job(2, [0.0, 0.0, 1.0, 0.0, 1.0, 1.0])) else panic("two spans")
  expect first.cubics.map(cubic => cubic.slope_at(0.0)) == [1.0, 0.0]
  expect first.cubics.map(cubic => cubic.slope_at(1.0)) == [0.5, 0.5]
  expect last.cubics.map(cubic => cubic.slope_at(1.0)) == [0.0, 1.0]
}

test "the curve meets its waypoints, with no jump in slope or bend" (seed: u32) {
  job = random_job(seed)
  spans = fit_whole(job)
  for i, span in spans {
    for joint, cubic in span.cubics {
      expect cubic.angle_at(0.0) == job.waypoint(span.from_waypoint)[joint]
      expect cubic.angle_at(span.length).is_near(job.waypoint(span.to_waypoint)[joint], 1e-12)
      next = spans.get(i + 1) else continue
      expect cubic.slope_at(span.length).is_near(next.cubics[joint].slope_at(0.0), 1e-12)
      expect cubic.bend_at(span.length).is_near(next.cubics[joint].bend_at(0.0), 1e-6)
    }
  }
}

test "a repeated waypoint is passed once, even if rounding has moved it" {
  expect joined_waypoints(unit_job(1, [0.0, 0.0, 1.0, 1.0 - 1e-15, 2.0])) == [(0, 2), (2, 4)]
  expect joined_waypoints(unit_job(1, [0.0, 1.0 + 1e-15, 1.0, 1.0])) == [(0, 3)]
  expect joined_waypoints(unit_job(1, [1.0, 1.0 + 1e-15, 1.0])) == []
  expect joined_waypoints(unit_job(1, [1.0])) == []
}

test "the deviation is never understated, and is at most 2.6 times the real one" (seed: u32) {
  job = random_job(seed)
  for span in fit_whole(job) {
    var measured = 0.0
    for joint, cubic in span.cubics {
      (from, to) = (job.waypoint(span.from_waypoint)[joint], job.waypoint(span.to_waypoint)[joint])
      for point in 0..=100 {
        share = F64(point) / 100.0
        measured =
          max(measured, (cubic.angle_at(share * span.length) - (from + share * (to - from))).abs())
      }
    }

    expect measured - 1e-12 <= span.max_deviation() <= 2.6 * measured + 1e-12
  }
}
