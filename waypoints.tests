import ./helpers { Job, unit_job }

test "stops divide the path into legs, whatever their order" {
  job = Job { ..unit_job(1, [0.0, 1.0, 2.0, 3.0, 4.0]), stops: [3, 1, 3, 4] }
  expect leg_ends(job.route()) == [(0, 1), (1, 3), (3, 4)]
}

test "a stop at a repeat gets no leg, until near repeats have added up to a move" {
  job = Job { ..unit_job(1, [0.0, 0.0, 1.0, 1.0, 2.0, 2.0]), stops: [0, 1, 2, 3, 4] }
  expect leg_ends(job.route()) == [(0, 2), (2, 4)]
  creep = Job { ..job, waypoints: [0.0, 6e-10, 12e-10, 18e-10, 24e-10, 30e-10] }
  expect leg_ends(creep.route()) == [(0, 2), (2, 4)]
}

test "a move that comes back to the same stop is a leg" {
  expect leg_ends(unit_job(1, [0.0, 1.0, 0.0]).route()) == [(0, 2)]
}
