// Compares the library with the ideal, which is the best that any motion along its curve could do.
//
// This solver only uses what's true of every motion: no joint is over a limit at any point, and the
// square of a joint's speed changes by at most twice its acceleration limit times the angle that it
// turns through. crossing.stet rests on that same fact, and treats a joint that turns around in the
// same way. They share no code, and this has a fine, even grid in place of the library's steps. So
// it finds a slip there or in the refining, but not a mistake in the fact. crossing.tests tries
// that on real motions.
//
// The plain solver in leg.tests doesn't use it. But that holds the acceleration steady over a step,
// as the library does, so it shares the library's errors where the limits are far apart.

import ./calls { fastest_start, with_any_start, with_start }
import ./helpers { Job, grazing_job, lopsided_job, random_job, weak_job }
import ./span { Span }

// One joint over one cell of an even grid. At each end, the square of its speed is the pace times
// `start` or `end`, and the two can differ by `change`.
data CellJoint { start: F64, end: F64, change: F64 }

data Cell { width: F64, joints: List<CellJoint>, entry_cap: F64, exit_cap: F64 }

const cells_per_span = 1000

fn cells_of(job: Job) -> List<Cell> {
  var cells = List<Cell>()
  for span in job.curve(is_moving: job.start_speed > 0.0).spans {
    width = span.length / F64(cells_per_span)
    for i in 0..cells_per_span { cells.push(cell_at(job, span, F64(i) * width, width)) }
  }

  cells
}

// Returns the greatest pace at which the joints can all be within their limits at one point.
fn cap_at(job: Job, span: Span, at: F64) -> F64 {
  var cap = F64.infinity()
  for j, one in span.cubics {
    cap = min(cap, (job.limits[j].max_speed / one.slope_at(at)).powi(2))

    // Two joints have to agree on the acceleration along the curve.
    for k, other in span.cubics[..j] {
      conflict = one.bend_at(at) * other.slope_at(at) - other.bend_at(at) * one.slope_at(at)
      room = job.limits[j].max_acceleration * other.slope_at(at).abs()
        + job.limits[k].max_acceleration * one.slope_at(at).abs()
      if conflict != 0.0 { cap = min(cap, room / conflict.abs()) }
    }
  }

  cap
}

fn cell_at(job: Job, span: Span, from: F64, width: F64) -> Cell {
  (entry_cap, exit_cap) = (cap_at(job, span, from), cap_at(job, span, from + width))
  var cell = Cell { width, joints: [], entry_cap, exit_cap }
  for j, cubic in span.cubics {
    limits = job.limits[j]
    (start, end) = (cubic.slope_at(from), cubic.slope_at(from + width))
    if start * end > 0.0 {
      change = limits.max_acceleration * (start + end).abs() * width
      cell.joints.push(CellJoint { start: start * start, end: end * end, change })
    } else {
      // The joint turns around, so it has to come to rest inside the cell.
      cap = limits.max_acceleration * width / (end - start).abs()
      (cell.entry_cap, cell.exit_cap) = (min(cell.entry_cap, cap), min(cell.exit_cap, cap))
    }
  }

  cell
}

// Returns the greatest pace at which the arm could enter each cell, and still end at rest.
fn ceilings_of(cells: [Cell]) -> List<F64> {
  var ceilings = List.filled(cells.size + 1, 0.0)
  for i, cell in reverse cells {
    exit = min(ceilings[i + 1], cell.exit_cap)
    var entry = cell.entry_cap
    for each in cell.joints {
      entry = min(entry, (each.end * exit + each.change) / each.start)
    }

    (ceilings[i], ceilings[i + 1]) = (entry, exit)
  }

  ceilings
}

fn ideal_seconds(job: Job) -> F64 {
  cells = cells_of(job)
  ceilings = ceilings_of(cells)
  var pace = job.start_speed.powi(2), total = 0.0
  for i, cell in cells {
    var next = ceilings[i + 1]
    for each in cell.joints {
      next = min(next, (each.start * pace + each.change) / each.end)
    }

    total += 2.0 * cell.width / (pace.sqrt() + next.sqrt())
    pace = next
  }

  total
}

// A job with no stops, whose limits may be alike or far apart.
fn job_with_any_limits(seed: u32) -> Job {
  each(lopsided_job(seed), weak_job(seed), Job { ..random_job(seed), stops: [] })
}

fn expect_ideal_time(job: Job) {
  ideal = ideal_seconds(job)
  expect job.moving_seconds().is_near(ideal, 0.01 * ideal)
}

test "the motion takes the ideal time, within 1%, however far apart the limits are" (seed: u32) {
  set_time_limit(120s)
  expect_ideal_time(job_with_any_limits(seed))
}

fn expect_ideal_start(job: Job) {
  fastest = fastest_start(job)
  ideal = ceilings_of(cells_of(Job { ..job, start_speed: fastest }))[0].sqrt()
  expect fastest.is_near(ideal, 0.01 * ideal)
  expect_ideal_time(with_start(job, each(0.01, 0.5, 1.0)))
}

test "the fastest start is the ideal one, and so is the time from a moving start" (seed: u32) {
  set_time_limit(120s)
  expect_ideal_start(job_with_any_limits(seed))
}

test "the fastest start is the ideal one where two joints conflict at the very first point" {
  expect_ideal_start(weak_job(9))
}

test "the time and the fastest start are the ideal ones within a clearance" (seed: u32) {
  set_time_limit(120s)
  job = job_with_any_limits(seed).with_clearance(seed)
  if job.legs().is_empty() { return }
  if seed % 2 == 0 { expect_ideal_time(job) } else { expect_ideal_start(job) }
}

test "the time is the ideal one where the first halvings of a tight corner gain little" {
  seed = u32(each(732, 1357, 2741))
  expect_ideal_time(weak_job(seed).with_clearance(seed))
}

test "the time and the fastest start are ideal where a weak joint grazes a corner" (seed: u32) {
  set_time_limit(120s)
  expect_ideal_time(grazing_job(seed))
  expect_ideal_start(grazing_job(seed))
}

// This needs no solver. The curve doesn't depend on the limits, so a higher one can only help.
test "raising a limit never costs more than 1% of the time, or of the fastest start" (seed: u32) {
  set_time_limit(120s)
  drawn = each(grazing_job(seed), weak_job(seed), lopsided_job(seed).with_clearance(seed))
  job = with_any_start(drawn, seed, most: 0.98)

  var raised = copy job
  edit limits = raised.limits[Int(seed / 3) % job.limits.size]
  if each(false, true) { limits.max_speed *= 2.0 } else { limits.max_acceleration *= 10.0 }
  expect fastest_start(raised) >= 0.99 * fastest_start(job)
  expect raised.moving_seconds() <= 1.01 * job.moving_seconds()
}
