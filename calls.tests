// Calls the library as a planner would, for the tests to share.

import random
import ./helpers { Job }
import ./pathtiming { Summary, time_path_with }
import ./request { Counts, Refusal }
import ./stretches { Stretch }

pub const untouched = 777.0

pub const untouched_stretch = Stretch {
  start_time: 7.0,
  end_time: 7.0,
  from_waypoint: 7,
  to_waypoint: 7,
  joint: 7,
  is_speed_limit: true,
}

pub data Outputs {
  positions: List<F64>,
  velocities: List<F64>,
  accelerations: List<F64>,
  stretches: List<Stretch>,
  // This is the one that was reported, if the outputs came from `run`.
  max_deviation: F64 = untouched,
}

pub fn outputs_for(job: Job, counts: Counts) -> Outputs {
  numbers = List.filled(counts.samples * job.limits.size, untouched)
  stretches = List.filled(counts.stretches, untouched_stretch)
  Outputs { positions: numbers, velocities: numbers, accelerations: numbers, stretches }
}

pub fn Outputs.fill(edit self, job: Job) -> Summary fails Refusal {
  time_path_with(
    job.request(),
    job.clearance,
    job.duration,
    edit @positions,
    edit @velocities,
    edit @accelerations,
    edit @stretches,
  )
}

pub fn room_for(job: Job) -> Counts fails Refusal {
  var empty = outputs_for(job, Counts { samples: 0, stretches: 0 })
  _ = empty.fill(job) catch :no_room(needed) { return needed }
  panic("there's always a sample")
}

// Returns all of a job's answer.
pub fn run(job: Job) -> Outputs fails Refusal {
  counts = room_for(job)
  var outputs = outputs_for(job, counts)
  summary = outputs.fill(job)
  expect summary.counts == counts
  outputs.max_deviation = summary.max_deviation
  outputs
}

// Times a job at a period that gives it a few hundred samples, however long it takes.
pub fn run_at_any_scale(job: Job) -> Outputs fails Refusal {
  run(Job { ..job, period: max(job.moving_seconds() / 300.0, 1e-300) })
}

// Returns the time of the last sample.
pub fn seconds(job: Job) -> F64 fails Refusal { F64(room_for(job).samples - 1) * job.period }

pub fn fastest_start(job: Job) -> F64 fails Refusal {
  _ = room_for(Job { ..job, start_speed: 1e100 }) catch :start_too_fast(fastest) { return fastest }
  panic("that start is too fast for any job")
}

// Starts a job at a share of its fastest start, which may be zero.
pub fn with_start(job: Job, share: F64) -> Job fails Refusal {
  Job { ..job, start_speed: fastest_start(job) * share }
}

// Starts a job at rest, at `most` of its fastest start, or halfway between.
pub fn with_any_start(job: Job, seed: u32, most: F64 = 1.0) -> Job fails Refusal {
  with_start(job, most * F64(seed % 3) / 2.0)
}

// Gives a job a duration, from its fastest time to ten times that. Many are only a little longer.
pub fn with_duration(job: Job, seed: u32) -> Job fails Refusal {
  var rng = random.new(seed ^ 0x3333)
  Job { ..job, duration: seconds(job) * (1.0 + 9.0 * rng.float().powi(4)) }
}

// Returns the job's duration, or the longest that's accepted if it's too long.
pub fn longest_duration(job: Job) -> F64? fails Refusal {
  _ = room_for(job) catch :duration_too_long(most) { return most }
  job.duration
}

// Boils down every bit of the samples and the reported deviation, and leaves out the stretches.
pub fn Outputs.fingerprint(self) -> u64 {
  hash_of(@positions + @velocities + @accelerations + [@max_deviation])
}

pub fn hash_of(numbers: [F64]) -> u64 {
  var hash: u64 = 0
  for number in numbers {
    hash = ((hash ^ (hash >> 32)) +% number.bits()) *% 0x100000001b3
  }

  hash
}
