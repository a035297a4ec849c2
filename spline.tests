import ./helpers { Job, blend, random_job, small_job, unit_job }

fn fit_whole(job: Job) -> List<Span> { fit(job.distinct()) }

fn joined_waypoints(job: Job) -> List<(Size, Size)> {
  fit_whole(job).map(span => (span.from_waypoint, span.to_waypoint))
}

// Returns the two points of the straight lines that each span should join, going by its length.
fn ends_on_lines(job: Job, spans: [Span]) -> List<(List<F64>, List<F64>)> {
  var ends = List<(List<F64>, List<F64>)>()
  for parts in spans.chunks_by(span => span.from_waypoint) {
    (from, to) = (job.waypoint(parts[0].from_waypoint), job.waypoint(parts[0].to_waypoint))
    var start = copy from, covered = 0.0
    for i, part in parts {
      expect part.to_waypoint == parts[0].to_waypoint
      covered += part.length
      share = covered / helpers.distance(from, to)
      end = if i == parts.size - 1 { copy to } else { blend(from, to, share) }
      ends.push((start, end))
      start = end
    }
  }

  ends
}

test "two waypoints are joined by a straight line" {
  [span] = fit_whole(unit_job(2, [1.0, 1.0, 4.0, -3.0])) else panic("one span")
  expect span.length == 5.0
  expect span.cubics[0] == Cubic { angle: 1.0, slope: 0.6, bend: 0.0, twist: 0.0 }
  expect span.cubics[1] == Cubic { angle: 1.0, slope: -0.8, bend: 0.0, twist: 0.0 }
}

test "the curve leaves and arrives along the straight lines" {
  [first, last] = fit_whole(unit_job(2, [0.0, 0.0, 1.0, 0.0, 1.0, 1.0])) else panic("two spans")
  expect first.cubics.map(cubic => cubic.slope_at(0.0)) == [1.0, 0.0]
  expect first.cubics.map(cubic => cubic.slope_at(1.0)) == [0.5, 0.5]
  expect last.cubics.map(cubic => cubic.slope_at(1.0)) == [0.0, 1.0]
}

test "the curve meets its waypoints, with no jump in slope or bend" (seed: u32) {
  job = random_job(seed)
  spans = fit_whole(job)
  for i, (_, end) in ends_on_lines(job, spans) {
    span = spans[i]
    is_first_part = i == 0 or spans[i - 1].from_waypoint != span.from_waypoint
    for joint, cubic in span.cubics {
      if is_first_part {
        expect cubic.angle_at(0.0) == job.waypoint(span.from_waypoint)[joint]
      }

      expect cubic.angle_at(span.length).is_near(end[joint], 1e-12)
      next = spans.get(i + 1) else continue
      expect cubic.angle_at(span.length).is_near(next.cubics[joint].angle_at(0.0), 1e-12)
      expect cubic.slope_at(span.length).is_near(next.cubics[joint].slope_at(0.0), 1e-12)
      expect cubic.bend_at(span.length).is_near(next.cubics[joint].bend_at(0.0), 1e-6)
    }
  }
}

test "a repeated waypoint is passed once, even if rounding has moved it" {
  expect joined_waypoints(unit_job(1, [0.0, 0.0, 1.0, 1.0 - 1e-15, 2.0])) == [(0, 2), (2, 4)]
  expect joined_waypoints(unit_job(1, [0.0, 1.0 + 1e-15, 1.0, 1.0])) == [(0, 3)]
  expect joined_waypoints(unit_job(1, [1.0, 1.0 + 1e-15, 1.0])) == []
  expect joined_waypoints(unit_job(1, [1.0])) == []
}

test "the deviation is never understated, and is at most 2.6 times the real one" (seed: u32) {
  job = small_job(seed)
  spans = fit_whole(job)
  for i, (start, end) in ends_on_lines(job, spans) {
    span = spans[i]
    var measured = 0.0
    for joint, cubic in span.cubics {
      (from, to) = (start[joint], end[joint])
      for point in 0..=100 {
        share = F64(point) / 100.0
        measured =
          max(measured, (cubic.angle_at(share * span.length) - (from + share * (to - from))).abs())
      }
    }

    expect measured - 1e-12 <= span.deviation <= 2.6 * measured + 1e-12
  }
}

test "the allowance is the plain version's" (seed: u32) {
  job = Job { ..small_job(seed), stops: [] }
  lines = job.distinct().lines()
  for leg in job.legs() { expect allowance(lines).is_near(leg.allowance(), 1e-13) }
}

test "a spline through the waypoints alone is kept, if it's within the allowance" (seed: u32) {
  job = Job { ..small_job(seed), stops: [] }
  spans = smoothed(job.distinct().lines(), job.limits.size)
  for leg in job.legs() {
    expect (fit_whole(job) == spans) == spans.all(span => span.deviation <= leg.allowance())
  }
}

test "a near repeat of a corner doesn't hide its offset" {
  spans = fit_whole(unit_job(2, [0.0, 0.0, 1.0, 0.0, 1.0, 1e-10, 1.0, 1.0]))
  expect spans.map(span => span.deviation) == [0.125, 0.125]
}

test "an offset is found even if the square of its segment's length would overflow" {
  job = unit_job(2, [0.0, 0.0, 1.2e154, 0.0, 1.2e154, 1.2e154])
  expect allowance(job.distinct().lines()).is_near(1.2e154 * F64(0.5).sqrt(), 1e140)
}

// A turn shrinks to 0.27 of itself from one span to the next, so it's down to rounding after 25.
test "lines twice as long take at most 25 more spans, even where rounding is over the allowance" {
  scale = each(1.0, 1e8, 1e20)
  spans = fit_whole(unit_job(2, [0.0, 0.0, 0.0, 1e-7, 0.3 * scale, 0.0, scale, 0.0]))
  expect F64(spans.size) <= 25.0 * (scale / 1e-7).log2()
  expect spans.all(span => span.deviation <= 1e-7 + 1e-9)
}

// Each long line here is just within the allowance until the one before it is halved, so halving
// only those that are over it would take a fit for each of hundreds.
test "spans that are near the allowance are halved along with one that's over it" {
  var job = unit_job(2, []), along = 0.0
  for number in 0..3000 {
    job.waypoints.extend([along, 0.1 * along * along])
    along += [8.4e-4, 2e-4, 2e-4][number % 3]
  }

  allowed = job.legs()[0].allowance()
  expect fit_whole(job).all(span => span.deviation <= 0.8 * allowed)
}
