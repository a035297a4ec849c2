// A motion can't need over 100,000,000 numbers in an output.

import ../calls { room_for, run }
import ../helpers { Job, arm_job, line_job }

test "room is asked for up to 100,000,000 numbers in each output, and no more" {
  expect room_for(line_job(99_999.999)).samples == 100_000_000
  expect room_for(line_job(100_000.0)) fails :out_of_range

  still = arm_job([0.5, 0.5])
  expect room_for(Job { ..still, duration: 49_999.999 }).samples == 50_000_000
  expect room_for(Job { ..still, duration: 50_000.0 }) fails :out_of_range
}

test "a duration or a period in the wrong unit is out of range, and changes nothing" {
  var outputs = run(line_job(2.4))
  before = copy outputs
  job = each(line_job(2.4e9), Job { ..line_job(none), period: 1e-12 })
  expect outputs.fill(job) fails :out_of_range
  expect outputs == before
}

test "a fastest time that's out of range is never named, even to a duration that would fit" {
  job = Job { ..arm_job([0.0, 0.0, 2.0, 0.0]), period: 2e-8, duration: each(none, 0.5) }
  expect room_for(job) fails :out_of_range
}

test "a duration that's too long for its start is out of range if it also has too many samples" {
  job = Job { ..arm_job([0.0, 0.0, 0.2, 0.0]), start_speed: 2.0 }
  expect run(Job { ..job, duration: 40_000.0 }) fails :duration_too_long(201.0 * job.period)
  expect run(Job { ..job, duration: 60_000.0 }) fails :out_of_range
}

test "a duration that's too long to count, or too slow to square, is out of range" {
  expect run(line_job(each(1e12, F64.max_value()))) fails :out_of_range
  expect run(Job { ..line_job(1e200), period: 1e198 }) fails :out_of_range
}
