// The exports, the room in their outputs and the order of their refusals. The tests of the motion
// are in tests/, by subject.

import ./calls { Outputs, outputs_for, room_for, run, untouched, untouched_stretch }
import ./helpers { Job, line_job, random_job, unit_job }

test "if any one output is too small, none is changed" {
  job = unit_job(2, [0.0, 0.0, 1.0, 1.0])
  counts = room_for(job)
  var outputs = outputs_for(job, counts)
  match each(0..4) {
    0 => outputs.positions.remove_range(0, 1)
    1 => outputs.velocities.remove_range(0, 1)
    2 => outputs.accelerations.remove_range(0, 1)
    else => outputs.stretches.remove_range(0, 1)
  }

  before = copy outputs
  expect outputs.fill(job) fails :no_room(counts)
  expect outputs == before
}

test "room to spare is left as it was" {
  job = unit_job(1, [0.0, 1.0])
  var outputs = outputs_for(job, Counts { samples: 300, stretches: 2 })
  expect outputs.fill(job).counts == Counts { samples: 202, stretches: 1 }
  expect outputs.stretches[0].end_time == 201.0 * job.period
    and outputs.stretches[1] == untouched_stretch
  expect outputs.positions[201..] == [1.0] + List.filled(98, untouched)
}

test "a request with several faults is refused for each in turn, as they're mended" {
  var job = Job { ..line_job(0.0), period: 0.0, clearance: 0.0, start_speed: 3.0 }
  expect run(job) fails :bad_period
  job.period = 0.001
  expect run(job) fails :bad_clearance
  job.clearance = 0.01
  expect run(job) fails :bad_duration
  job.duration = 0.5
  expect run(job) fails :start_too_fast(_)
  job.start_speed = 0.0
  expect run(job) fails :duration_too_short(1201.0 * job.period)
}

test describe {
  :bad_stop(9)             => "there is no waypoint 9 to stop at"
  :start_too_fast(0.5)     => "the starting speed can be at most 0.5"
  :bad_clearance           => "the clearance has to be finite, and at least 1e-6 rad"
  :bad_duration            => "the duration has to be positive and finite"
  :duration_too_short(1.5) => "the duration is too short: the motion takes at least 1.5 s"
}

expect describe(:duration_too_long(0.5))
  == "the duration is too long: from that starting speed, the motion takes at most 0.5 s"

fn Outputs.fill_by_older_call(edit self, job: Job) -> Summary fails Refusal {
  request = job.request()
  if job.clearance is some(clearance) {
    time_path_within(
      request,
      clearance,
      edit @positions,
      edit @velocities,
      edit @accelerations,
      edit @stretches,
    )
  } else {
    time_path(request, edit @positions, edit @velocities, edit @accelerations, edit @stretches)
  }
}

test "the older calls give the same answers" (seed: u32) {
  job = each(random_job(seed), random_job(seed).with_clearance(seed))
  var outputs = outputs_for(job, room_for(job)), older = outputs_for(job, room_for(job))
  expect older.fill_by_older_call(job) == outputs.fill(job)
  expect older == outputs
}
