// Calls the library as a planner would, for the tests to share.

import ./helpers { Job }
import ./pathtiming { Summary, time_path_with }
import ./request { Counts, Refusal }
import ./stretches { Stretch }

pub const untouched = 777.0

pub const untouched_stretch = Stretch {
  start_time: 7.0,
  end_time: 7.0,
  from_waypoint: 7,
  to_waypoint: 7,
  joint: 7,
  is_speed_limit: true,
}

pub data Outputs {
  positions: List<F64>,
  velocities: List<F64>,
  accelerations: List<F64>,
  stretches: List<Stretch>,
  // This is the one that was reported, if the outputs came from `run`.
  max_deviation: F64 = untouched,
}

pub fn outputs_for(job: Job, counts: Counts) -> Outputs {
  numbers = List.filled(counts.samples * job.limits.size, untouched)
  stretches = List.filled(counts.stretches, untouched_stretch)
  Outputs { positions: numbers, velocities: numbers, accelerations: numbers, stretches }
}

pub fn Outputs.fill(edit self, job: Job) -> Summary fails Refusal {
  time_path_with(
    job.request(),
    job.clearance,
    job.duration,
    edit @positions,
    edit @velocities,
    edit @accelerations,
    edit @stretches,
  )
}

pub fn room_for(job: Job) -> Counts fails Refusal {
  var empty = outputs_for(job, Counts { samples: 0, stretches: 0 })
  _ = empty.fill(job) catch :no_room(needed) { return needed }
  panic("there's always a sample")
}

// Returns all of a job's answer.
pub fn run(job: Job) -> Outputs fails Refusal {
  counts = room_for(job)
  var outputs = outputs_for(job, counts)
  summary = outputs.fill(job)
  expect summary.counts == counts
  outputs.max_deviation = summary.max_deviation
  outputs
}

pub fn fastest_start(job: Job) -> F64 fails Refusal {
  _ = room_for(Job { ..job, start_speed: 1e100 }) catch :start_too_fast(fastest) { return fastest }
  panic("that start is too fast for any job")
}

// Boils down every bit of the samples and the reported deviation, and leaves out the stretches.
pub fn Outputs.fingerprint(self) -> u64 {
  hash_of(@positions + @velocities + @accelerations + [@max_deviation])
}

pub fn hash_of(numbers: [F64]) -> u64 {
  var hash: u64 = 0
  for number in numbers {
    hash = ((hash ^ (hash >> 32)) +% number.bits()) *% 0x100000001b3
  }

  hash
}
