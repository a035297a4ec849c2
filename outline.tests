import ./helpers { Job, unit_job }

fn ends_of(job: Job, reach: F64) -> List<(Size, Size)> {
  from_rest(job.distinct(), reach).map(line => (line.from_waypoint, line.to_waypoint))
}

test "waypoints are left out along a line, and kept at a corner" {
  job = unit_job(2, [0.0, 0.0, 1.0, 0.01, 2.0, 0.0, 2.01, 1.0, 2.0, 2.0])
  expect ends_of(job, 0.1) == [(0, 2), (2, 4)]
  expect ends_of(job, 0.01) == [(0, 1), (1, 2), (2, 3), (3, 4)]
}

test "a line doesn't follow a path that backs up along it by more than twice the reach" {
  job = unit_job(1, [0.0, 1.0, 0.5, 2.0])
  expect ends_of(job, 0.251) == [(0, 3)]
  expect ends_of(job, 0.249) == [(0, 1), (1, 2), (2, 3)]
}

test "a line doesn't follow a path that goes past either of its ends" {
  expect ends_of(unit_job(1, [0.0, each(-0.2, 1.2), 1.0]), 0.1) == [(0, 1), (1, 2)]
}

test "a small loop at the end of a leg gets no line of its own, and still counts as a deviation" {
  job = unit_job(2, [0.0, 0.0, 1.0, 0.0, 1.0, 0.04, 1.0, 0.0])
  var lines = from_rest(unit_job(2, job.waypoints[..4]).distinct(), 0.1)
  add_lines(edit lines, job.distinct(), job.waypoint(1), 1, 0.05)
  [line] = lines else panic("one line")
  expect line.to_waypoint == 3 and 0.04 <= line.deviation <= 0.041
}
