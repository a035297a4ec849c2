import ./helpers { Job, small_job, unit_job }

fn states_of(job: Job) -> List<State> {
  schedule = job.schedule()
  states = sample(schedule, job.route(), job.period)
  expect states.size == schedule.sample_count() * job.limits.size
  states
}

fn at_rest(position: F64) -> State { State { position, velocity: 0.0, acceleration: 0.0 } }

// At this length, the trapezoid's corners fall between two steps, so nothing is lost at them.
test "a straight move is sampled as the textbook's trapezoid" {
  states = states_of(Job { ..unit_job(1, [0.0, 3.2]), period: 0.33 })
  expect states.size == 14 and states[13] == at_rest(3.2)
  for tick, state in states[..13] {
    time = F64(tick) * 0.33
    (position, velocity, acceleration) = if time < 1.0 {
      (time * time / 2.0, time, 1.0)
    } else if time < 3.2 {
      (time - 0.5, 1.0, 0.0)
    } else {
      (3.2 - (4.2 - time).powi(2) / 2.0, 4.2 - time, -1.0)
    }

    expect state.position.is_near(position, 1e-7) and state.velocity.is_near(velocity, 1e-7)
    expect state.acceleration.is_near(acceleration, 1e-7)
  }
}

test "the arm waits at a stop for the next tick" {
  // Each move takes 2 seconds, which is under 7 periods.
  states = states_of(Job { ..unit_job(1, [0.0, 1.0, 2.0]), stops: [1], period: 0.3 })
  expect states.size == 15 and states[7].position == 1.0 and states[7].velocity == 0.0
}

test "the arm never waits for as long as a period, or leaves before it has arrived" (seed: u32) {
  job = small_job(seed)
  for leg in job.schedule().legs {
    seconds = leg.spans.sum(timed => timed.steps.sum(step => step.duration()))
    expect -1e-12 < F64(leg.periods) * job.period - seconds < job.period + 1e-12
  }
}

test "only the first leg has a moving start, which is toward the next waypoint" {
  job = Job {
    ..unit_job(2, [0.0, 0.0, 3.0, -4.0, 3.0, 0.0, 0.0, 0.0]),
    stops: [2],
    start_speed: 0.5,
  }

  states = states_of(job)
  expect states[0].velocity == 0.3 and states[1].velocity == -0.4
  expect states.chunks(2)
    .any(arm => arm.map(joint => (joint.position, joint.velocity)) == [(3.0, 0.0), (0.0, 0.0)])
}

test "a path that goes nowhere, or takes less than a period, has just its two ends" {
  expect states_of(unit_job(1, [4.0])) == [at_rest(4.0), at_rest(4.0)]
  expect states_of(unit_job(1, [0.0, 1e-12])) == [at_rest(0.0), at_rest(1e-12)]
  states = states_of(Job { ..unit_job(1, [0.0, 1.0]), period: 1e300 })
  expect states.map(state => state.position) == [0.0, 1.0]
}

test "the ends are exact when there are stops at near repeats of them" {
  states = states_of(Job { ..unit_job(1, [0.0, 1e-12, 1.0, 1.0 + 1e-12]), stops: [1, 2] })
  expect states[0].position == 0.0 and states.last() == at_rest(1.0 + 1e-12)
}

test "stops at near repeats are made at the first of them, bit for bit" {
  job = Job { ..unit_job(1, [1.0, -0.0, 1e-12, -1.0]), stops: [2, 1], period: 0.3 }
  stop = states_of(job)[7]
  expect (stop.position.bits(), stop.velocity) == (F64(-0.0).bits(), 0.0)
}

test "a period that divides the duration, to within rounding, loses no sample" {
  job = unit_job(1, [0.0, 1.0])
  [leg] = job.schedule().legs else panic("one leg")
  seconds = leg.spans[0].steps.sum(step => step.duration())
  expect states_of(Job { ..job, period: seconds / F64(each(1..120)) }).last() == at_rest(1.0)
}

test "too many samples are out of range" {
  expect states_of(Job { ..unit_job(1, [0.0, 1.0]), period: 1e-300 }) fails :out_of_range

  // At the longer period, each of these legs would fit alone.
  job = Job { ..unit_job(1, [0.0, 1.0, 2.0]), stops: [1], period: each(2e-14, 3e-8) }
  expect job.schedule() fails :out_of_range
}
