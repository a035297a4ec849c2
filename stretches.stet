// Names the joint that restricts each stretch of the motion.
//
// This measures how near each joint comes to its limits over each step, and doesn't ask the passes.
// Steps in a row that have the same limit are a run, and nearly every run begins a stretch.

import ./demand { Demand }
import ./leg { Leg }
import ./request { JointLimits }
import ./rules
import ./schedule { Schedule, reached }
import ./span { Span }
import ./step { Step, has_joints }

// A part of the motion over which one limit of one joint keeps the arm from going faster. If
// it's slowed to a duration, that's the limit which would do so at full speed.
pub data Stretch {
  // In seconds from the first sample. Each stretch starts where the one before it ends.
  start_time: F64,
  end_time: F64,
  // It lies between these waypoints.
  from_waypoint: Int,
  to_waypoint: Int,
  joint: Int,
  // Otherwise it's the acceleration limit. This isn't a variant, since one would be tested on the
  // way in, and C++ may pass an array that it hasn't initialized.
  is_speed_limit: Bool,
}

data Limit { joint: Size, is_speed: Bool }

// A run lasts until the next one starts.
data Run { limit: Limit, start_time: F64, from_waypoint: Size, to_waypoint: Size }

pub fn find(schedule: Schedule, limits: [JointLimits], period: F64) -> List<Stretch> {
  proved require every number, leg in schedule.legs {
    has_joints(leg.spans, limits.size)
      and leg.is_whole()
      and leg.periods > 0
      and leg.first_waypoint == reached(schedule.legs[..number])
  }

  require limits.size > 0, period.is_finite(), period > 0.0
  claim every stretch in result { 0 <= stretch.joint < limits.size }
  claim every stretch in result { stretch.start_time < stretch.end_time }
  claim rules.lead_to(result, reached(schedule.legs))
  claim result.is_empty() == schedule.legs.is_empty()
  claim if result.last() is some(last) { identical(last.end_time, F64(schedule.periods) * period) }

  var runs = List<Run>(), ticks = 0
  for number, leg in schedule.legs {
    invariant ticks == schedule.legs[..number].sum(done => done.periods)
    invariant runs.is_empty() == (number == 0)
    invariant lead_to(runs, reached(schedule.legs[..number])) and name_joints(runs, limits.size)

    add_runs(edit runs, leg, limits, F64(ticks) * period)
    ticks += leg.periods
  }

  stretches_from(runs, F64(schedule.periods) * period)
}

// Adds the steps of a leg that begins at `start_time`. The last run may carry on into it.
fn add_runs(edit runs: List<Run>, leg: Leg, limits: [JointLimits], start_time: F64) {
  proved require has_joints(leg.spans, limits.size) and leg.is_whole() and limits.size > 0
  proved require lead_to(runs, leg.first_waypoint) and name_joints(runs, limits.size)
  claim lead_to(runs, leg.last_waypoint) and name_joints(runs, limits.size) and runs.size > 0

  leg.slowdown.walk(leg.spans, (i, k, stride) => {
    invariant name_joints(runs, limits.size)
    invariant lead_through(runs, leg, if k == 0 { i } else { i + 1 })

    Span { from_waypoint, to_waypoint, .. } = stride.span
    limit = restriction(stride.span, stride.fastest, limits, runs.last()?.limit)
    if edit runs.last() is some(run) and run.limit == limit {
      run.to_waypoint = to_waypoint
    } else {
      time = start_time + stride.start_time
      runs.push(Run { limit, start_time: time, from_waypoint, to_waypoint })
    }
  })
}

// Makes the stretches of a motion that lasts until `end_time`. A run that doesn't begin one gives
// its time and its waypoints to the one before it.
fn stretches_from(runs: [Run], end_time: F64) -> List<Stretch> {
  spec end = if runs.last() is some(last) { last.to_waypoint } else { 0 }

  proved require lead_to(runs, end) and end_time > 0.0
  claim rules.lead_to(result, end) and result.is_empty() == runs.is_empty()
  claim if result.last() is some(last) { identical(last.end_time, end_time) }
  claim every stretch in result { stretch.start_time < stretch.end_time }
  claim every stretch in result {
    any run in runs { run.limit.joint == stretch.joint }
  }

  var stretches = List<Stretch>()
  for i, run in runs {
    invariant if stretches.last() is some(last) {
      last.start_time < end_time
        and identical(last.end_time, if i < runs.size { runs[i].start_time } else { end_time })
        and last.from_waypoint <= runs[i - 1].from_waypoint
    }

    invariant every k in 0..stretches.size - 1 { stretches[k].start_time < stretches[k].end_time }

    until = runs.get(i + 1)?.start_time else end_time
    if edit stretches.last() is some(last) and not run.begins_stretch(last, min(until, end_time)) {
      (last.end_time, last.to_waypoint) = (until, run.to_waypoint)
    } else {
      stretches.push(Stretch {
        start_time: stretches.last()?.end_time else 0.0,
        end_time: until,
        from_waypoint: run.from_waypoint,
        to_waypoint: run.to_waypoint,
        joint: run.limit.joint,
        is_speed_limit: run.limit.is_speed,
      })
    }
  }

  stretches
}

// A run can be shorter than the rounding of the clock. It then begins no stretch, and nor does the
// next one if that goes back to the limit from before. Rounding can also put a leg's last steps
// after its end, so this doesn't rely on the times' order.
fn Run.begins_stretch(self, before: Stretch, until: F64) -> Bool {
  before.start_time < @start_time < until
    and (@limit.joint != before.joint or @limit.is_speed != before.is_speed_limit)
}

// Where the arm changes from speeding up to braking, there's a step in which no joint is at a
// limit. A step whose greatest usage is below this stays in the stretch that came before it.
const restricting_usage = 0.999

// Usages that are this close are tied, and the name isn't changed for a tie.
const tie = 1e-6

// Returns the limit that restricts a step, given the one that restricted the step before.
fn restriction(span: Span, step: Step, limits: [JointLimits], previous: Limit?) -> Limit {
  require span.cubics.size == limits.size

  var nearest = Limit { joint: 0, is_speed: true }, greatest = 0.0, previous_usage = 0.0
  for joint, cubic in span.cubics {
    demand = Demand.over(cubic, step.from, step.width)
    for is_speed in [true, false] {
      usage = if is_speed {
        demand.peak_speed(step.entry, step.exit) / limits[joint].max_speed
      } else {
        demand.peak_acceleration(step.entry, step.exit) / limits[joint].max_acceleration
      }

      limit = Limit { joint, is_speed }
      if previous == limit { previous_usage = usage }
      if usage > greatest { (nearest, greatest) = (limit, usage) }
    }
  }

  is_new = greatest >= restricting_usage and greatest > previous_usage + tie
  if previous is some(limit) and not is_new { limit } else { nearest }
}

spec fn name_joints(runs: [Run], count: Int) -> Bool {
  every run in runs { run.limit.joint < count }
}

// Says that runs lead from waypoint 0 to waypoint `end`, in order and with no gap.
spec fn lead_to(runs: [Run], end: Int) -> Bool {
  first = runs.first() else return end == 0
  first.from_waypoint == 0
    and runs[runs.size - 1].to_waypoint == end
    and (every run in runs { run.from_waypoint < run.to_waypoint <= end })
    and every i in 1..runs.size {
      (before, after) = (runs[i - 1], runs[i])
      before.from_waypoint <= after.from_waypoint <= before.to_waypoint <= after.to_waypoint
    }
}

// Says that runs lead through the first `count` spans of a leg.
spec fn lead_through(runs: [Run], leg: Leg, count: Int) -> Bool {
  span = leg.curve().get(count - 1) else return lead_to(runs, leg.first_waypoint)
  last = runs.last() else return false
  lead_to(runs, span.to_waypoint) and last.from_waypoint <= span.from_waypoint
}
