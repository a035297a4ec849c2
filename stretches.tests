import ./calls { with_any_start }
import ./helpers { Job, PlainLeg, joint, planner_job, random_job, small_job, uneven_job, unit_job }
import ./sampling
import ./step { Motion }

fn stretches_of(job: Job) -> List<Stretch> { find(job.schedule(), job.limits, job.period) }

fn summary_of(job: Job) -> Text {
  stretches_of(job)
    .map(
      each => "{each.joint}{if each.is_speed_limit { "s" } else { "a" }} {each.from_waypoint}-{each.to_waypoint}"
    )
    .join(", ")
}

test "a straight move is held back by one joint's acceleration and another's speed" {
  job = Job { waypoints: [0.0, 0.0, 4.0, -2.0], limits: [joint(1.0, 100.0), joint(100.0, 0.5)] }
  expect summary_of(job) == "1a 0-1, 0s 0-1, 1a 0-1"
  cruise = stretches_of(job)[1]
  expect cruise.start_time.is_near(1.0, 0.01) and cruise.end_time.is_near(4.0, 0.01)
}

test "a move that never reaches top speed is one stretch, wherever its peak falls" {
  expect summary_of(Job { ..unit_job(1, [0.0, 0.5]), start_speed: F64(each(0..10)) / 21.0 })
    == "0a 0-1"
}

test "a stretch says which waypoints it lies between" {
  job = Job { ..unit_job(2, [0.0, 0.0, 1.0, 0.0, 2.0, 0.0, 3.0, 0.0, 3.0, 0.5]), stops: [3] }
  expect summary_of(job) == "0a 0-1, 0s 0-3, 0a 2-3, 1a 3-4"
}

test "joints that are tied don't take turns" {
  job = Job {
    waypoints: [0.0, 0.0, 0.1, 0.3, 1.3, 3.9, 2.0, 6.0],
    limits: [joint(0.7, 1.1), joint(2.1, 3.3)],
  }

  expect stretches_of(job).map(each => each.is_speed_limit) == [false, true, false]
}

test "a path that goes nowhere has no stretches" {
  expect summary_of(unit_job(1, [1.0, 1.0])) == ""
}

test "the stretches cover the whole motion, in order" (seed: u32) {
  expect_covered(small_job(seed))
}

fn expect_covered(job: Job) {
  var time = 0.0
  for stretch in stretches_of(job) {
    expect stretch.start_time == time and stretch.end_time > time
    expect 0 <= stretch.from_waypoint < stretch.to_waypoint < job.waypoint_count()
    time = stretch.end_time
  }

  // A path that goes nowhere has a period, but no stretch.
  schedule = job.schedule()
  expect time == if schedule.legs.is_empty() { 0.0 } else { F64(schedule.periods) * job.period }
}

test "all through a stretch, the arm is between the waypoints that it names" (seed: u32) {
  expect_between_waypoints(small_job(seed))
}

fn expect_between_waypoints(job: Job) {
  schedule = job.schedule()
  states = sampling.sample(schedule, job.route(), job.period)
  deviation = schedule.max_deviation()
  var sample = 0
  for stretch in stretches_of(job) {
    var part = PlainLeg { waypoints: [] }
    for number in stretch.from_waypoint..=stretch.to_waypoint {
      part.waypoints.push(copy job.waypoint(number))
    }

    while F64(sample) * job.period < stretch.end_time {
      arm = states.chunk(sample, job.limits.size).map(state => state.position)
      expect part.is_within(arm, deviation)
      sample += 1
    }
  }
}

// Returns each sample's span, and the motions at the two ends of the step that it falls in.
fn steps_of_samples(job: Job) -> List<(Span, [Motion; 2])> {
  var found = List<(Span, [Motion; 2])>()
  for leg in job.schedule().legs {
    var time = 0.0, tick = 0
    for timed in leg.spans {
      for step in timed.steps {
        time += step.duration()
        while tick < leg.periods and F64(tick) * job.period <= time {
          found.push((timed.span, [step.motion_at(0.0), step.motion_at(1.0)]))
          tick += 1
        }
      }
    }
  }

  found
}

// A step is held to its worst point, so a joint may reach its limit at just one end of it. The
// steps at a change of limit are only partly at it, so a few samples fall short even so.
fn expect_named_joint_at_limit(take job: Job) {
  job.period = 0.001
  states = sampling.sample(job.schedule(), job.route(), job.period)
  steps = steps_of_samples(job)
  var samples = 0, short = 0
  for stretch in stretches_of(job) {
    limits = job.limits[stretch.joint]
    while F64(samples) * job.period < stretch.end_time {
      state = states[samples * job.limits.size + stretch.joint]
      var speed = state.velocity.abs(), acceleration = state.acceleration.abs()
      cubic = steps[samples].0.cubics[stretch.joint]
      for end in steps[samples].1 {
        (slope, bend) = (cubic.slope_at(end.distance), cubic.bend_at(end.distance))
        speed = max(speed, slope.abs() * end.speed)
        acceleration =
          max(acceleration, (slope * end.acceleration + bend * end.speed.powi(2)).abs())
      }

      usage = if stretch.is_speed_limit {
        speed / limits.max_speed
      } else {
        acceleration / limits.max_acceleration
      }

      samples += 1
      if usage < 0.95 { short += 1 }
    }
  }

  // Even a motion of a few samples may have one in the step where it starts to brake.
  expect short <= (samples * 3).ceil_div(100)
}

test "at 97% of the samples, the named joint comes within 5% of its limit in that step" (
  seed: u32,
) {
  expect_named_joint_at_limit(small_job(seed))
}

test "the named joint is at its limit where each step changes its acceleration by a tenth of that" {
  expect_named_joint_at_limit(uneven_job(1562393449))
}

test "the named joint is at its limit where a long span ends in a hairpin" {
  expect_named_joint_at_limit(random_job(6915748))
}

// Returns how near the named joint is to its limit at each sample, going only by what a caller
// gets.
fn usages_of(take job: Job) -> List<F64> {
  job.period = 0.001
  schedule = job.schedule()
  states = sampling.sample(schedule, job.route(), job.period)
  var usages = List<F64>()
  for stretch in find(schedule, job.limits, job.period) {
    limits = job.limits[stretch.joint]
    while F64(usages.size) * job.period < stretch.end_time {
      state = states[usages.size * job.limits.size + stretch.joint]
      usages.push(
        if stretch.is_speed_limit {
          state.velocity.abs() / limits.max_speed
        } else {
          state.acceleration.abs() / limits.max_acceleration
        }
      )
    }
  }

  usages
}

// These are the tightest whole percentages that 1.2 million drawn jobs all met.
fn expect_samples_at_limit(job: Job) {
  usages = usages_of(job)
  expect usages.count(usage => usage < 0.95) <= (usages.size * 7).ceil_div(100)
  expect usages.count(usage => usage < 0.9) <= (usages.size * 3).ceil_div(100)
}

test "the named joint is within 5% of its limit at 93% of the samples, and within 10% at 97%" (
  seed: u32,
) {
  expect_samples_at_limit(small_job(seed))
}

test "the named joint is near its limit at enough samples, on the worst jobs that were drawn" {
  expect_samples_at_limit(each(random_job(4397), uneven_job(18752), uneven_job(1562393449)))
}

test "a real arm's stretches cover its motion and name its joints, over hundreds of waypoints" {
  set_time_limit(120s)
  expect_stretch_rules(planner_job(u32(each(0..6)), 200))
}

fn expect_stretch_rules(job: Job) {
  expect_covered(job)
  expect_between_waypoints(job)
  expect_named_joint_at_limit(job)
  expect_samples_at_limit(job)
}

test "within a clearance, the stretches cover the motion and name its joints" (seed: u32) {
  set_time_limit(120s)
  expect_stretch_rules(small_job(seed).with_clearance(seed))
}

test "within a clearance, a real arm's stretches cover its motion and name its joints" {
  set_time_limit(120s)
  seed = u32(each(0..12))
  expect_stretch_rules(planner_job(seed, 200).with_clearance(seed))
}

test "the stretches of a slowed motion cover it, and keep step with the arm" (seed: u32) {
  drawn = each(random_job(seed), uneven_job(seed), random_job(seed).with_clearance(seed))
  var job = with_any_start(drawn, seed, most: 0.98)
  job.duration = F64(job.schedule().sample_count()) * job.period * (1.0 + F64(seed % 7) / 3.0)
  if job.legs().is_empty() { return }

  expect_covered(job)
  expect_between_waypoints(job)
}

test "a slowed move's cruise begins and ends where it does in the samples" {
  job = Job { ..unit_job(1, [0.0, 4.0]), duration: 15.0 }
  expect summary_of(job) == "0a 0-1, 0s 0-1, 0a 0-1"
  cruise = stretches_of(job)[1]
  expect cruise.start_time.is_near(3.0, 0.04) and cruise.end_time.is_near(12.0, 0.04)
}

test "a stretch ends after it starts, even where the arm turns around in no time" {
  job = Job {
    waypoints: [0.0, 0.0, 0.4, 1.4, 0.3998, 1.3993, 0.4, 1.4],
    limits: [joint(1.0, 1e15), joint(2.0, 1e15)],
    period: 0.001,
    start_speed: 0.5,
    clearance: 0.1,
  }

  expect_covered(job)
  expect summary_of(job).starts_with("1s ")
}

test "a straight move with no limit on acceleration is one stretch" {
  job = Job {
    waypoints: [0.0, 0.0, 0.5, 0.6, 1.5, 1.8, 1.5, 1.8],
    limits: [joint(1.0, F64.max_value()), joint(2.0, F64.max_value())],
    period: 0.001,
    start_speed: 0.5,
    clearance: 0.01,
  }

  expect summary_of(job) == "0s 0-3"
}

test "a leg that's too quick for the clock to show has one stretch, with its wait" {
  job = Job { ..unit_job(2, [0.0, 0.0, 3.0, 0.0, 3.0, 3.0]), stops: [1], period: 1e20 }
  expect_covered(job)
  expect summary_of(job) == "0a 0-1, 0s 0-1, 0a 0-2, 1a 1-2"
}
