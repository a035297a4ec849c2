// Names the joint that restricts each stretch of the motion.
//
// This measures how near each joint comes to its limits over each step, and doesn't ask the passes.

import ./demand { Demand }
import ./request { JointLimits }
import ./rules
import ./schedule { Schedule, reached }
import ./span { Span }
import ./step { Step, has_joints }

// A part of the motion over which one limit of one joint keeps the arm from going faster. If
// it's slowed to a duration, that's the limit which would do so at full speed.
pub data Stretch {
  // In seconds from the first sample. Each stretch starts where the one before it ends.
  start_time: F64,
  end_time: F64,
  // It lies between these waypoints.
  from_waypoint: Int,
  to_waypoint: Int,
  joint: Int,
  // Otherwise it's the acceleration limit. This isn't a variant, since one would be tested on the
  // way in, and C++ may pass an array that it hasn't initialized.
  is_speed_limit: Bool,
}

data Limit { joint: Size, is_speed: Bool }

// Where the arm changes from speeding up to braking, there's a step in which no joint is at a
// limit. A step whose greatest usage is below this stays in the stretch that came before it.
const restricting_usage = 0.999

// Usages that are this close are tied, and the name isn't changed for a tie.
const tie = 1e-6

pub fn find(schedule: Schedule, limits: [JointLimits], period: F64) -> List<Stretch> {
  proved require every number, leg in schedule.legs {
    has_joints(leg.spans, limits.size)
      and leg.is_whole()
      and leg.periods > 0
      and leg.first_waypoint == reached(schedule.legs[..number])
  }

  require limits.size > 0, period.is_finite(), period > 0.0
  claim every stretch in result { 0 <= stretch.joint < limits.size }
  claim every stretch in result { stretch.start_time < stretch.end_time }
  claim rules.lead_to(result, reached(schedule.legs))
  claim result.is_empty() == schedule.legs.is_empty()
  claim if result.last() is some(last) { identical(last.end_time, F64(schedule.periods) * period) }

  var stretches = List<Stretch>(), current: Limit? = none, ticks = 0
  for number, leg in schedule.legs {
    invariant ticks == schedule.legs[..number].sum(done => done.periods)
    invariant stretches.is_empty() == (number == 0) and (current is none) == (number == 0)
    invariant rules.lead_to(stretches, reached(schedule.legs[..number]))
    invariant every stretch in stretches { 0 <= stretch.joint < limits.size }

    spec spans = leg.spans.map(timed => timed.span)
    var time = 0.0
    for i, timed in leg.spans {
      invariant stretches.is_empty() == (number == 0 and i == 0)
        and (current is none) == stretches.is_empty()
      invariant if stretches.is_empty() { time == 0.0 and ticks == 0 }
      invariant rules.lead_to(
        stretches,
        if i == 0 { leg.first_waypoint } else { spans[i - 1].to_waypoint },
      )
      invariant if i > 0 {
        stretches[stretches.size - 1].from_waypoint <= spans[i - 1].from_waypoint
      }

      prove identical(spans[i], timed.span)
      spec before = if i == 0 { leg.first_waypoint } else { spans[i - 1].to_waypoint }
      prove timed.span.from_waypoint <= before <= timed.span.to_waypoint
      for k, step in timed.steps {
        invariant stretches.is_empty() == (number == 0 and i == 0 and k == 0)
          and (current is none) == stretches.is_empty()
        invariant if stretches.is_empty() { time == 0.0 and ticks == 0 }
        invariant rules.lead_to(stretches, if k == 0 { before } else { timed.span.to_waypoint })
        invariant if stretches.last() is some(last) {
          last.from_waypoint <= timed.span.from_waypoint
        }

        limit = restriction(timed.span, step, limits, current)
        if current != limit {
          begin(edit stretches, limit, F64(ticks) * period + time, timed.span.from_waypoint)
          current = limit
        }

        if edit stretches.last() is some(last) { last.to_waypoint = timed.span.to_waypoint }
        time += leg.slowdown.apply(step, i, k).duration()
      }
    }

    ticks += leg.periods
  }

  if edit stretches.last() is some(last) { last.end_time = F64(ticks) * period }
  prove every stretch in stretches { 0 <= stretch.joint < limits.size }
  without_instants(stretches)
}

// A step can be shorter than the rounding of the clock, which leaves a stretch with no length. Its
// waypoints go to the stretch before it, and so does the next stretch if that names the same limit.
fn without_instants(stretches: [Stretch]) -> List<Stretch> {
  spec end = if stretches.last() is some(last) { last.to_waypoint } else { 0 }

  proved require rules.lead_to(stretches, end)
  proved require if stretches.last() is some(last) { last.end_time > 0.0 }
  claim rules.lead_to(result, end) and result.is_empty() == stretches.is_empty()
  claim identical(result.last()?.end_time, stretches.last()?.end_time)
  claim every stretch in result { stretch.start_time < stretch.end_time }
  claim every stretch in result {
    any given in stretches { given.joint == stretch.joint }
  }

  end_time = stretches.last()?.end_time else return []
  var kept = List<Stretch>()
  for i, stretch in stretches {
    invariant kept.is_empty() == (i == 0)
    invariant if kept.last() is some(last) {
      last.start_time < end_time
        and identical(last.end_time, stretches[i - 1].end_time)
        and last.from_waypoint <= stretches[i - 1].from_waypoint
    }

    invariant every k in 0..kept.size - 1 { kept[k].start_time < kept[k].end_time }

    if edit kept.last() is some(last) and not stretch.can_follow(last, end_time) {
      (last.end_time, last.to_waypoint) = (stretch.end_time, stretch.to_waypoint)
    } else {
      kept.push(stretch)
    }
  }

  kept
}

// Rounding can also put a leg's last steps after its end, so this doesn't rely on the times' order.
fn Stretch.can_follow(self, before: Stretch, end_time: F64) -> Bool {
  before.start_time < @start_time < min(@end_time, end_time)
    and (@joint, @is_speed_limit) != (before.joint, before.is_speed_limit)
}

fn begin(edit stretches: List<Stretch>, limit: Limit, time: F64, waypoint: Size) {
  if edit stretches.last() is some(last) { last.end_time = time }
  stretches.push(Stretch {
    start_time: time,
    end_time: time,
    from_waypoint: waypoint,
    to_waypoint: waypoint,
    joint: limit.joint,
    is_speed_limit: limit.is_speed,
  })
}

// Returns the limit that restricts a step, given the one that restricted the step before.
fn restriction(span: Span, step: Step, limits: [JointLimits], previous: Limit?) -> Limit {
  require span.cubics.size == limits.size

  var nearest = Limit { joint: 0, is_speed: true }, greatest = 0.0, previous_usage = 0.0
  for joint, cubic in span.cubics {
    demand = Demand.over(cubic, step.from, step.width)
    for is_speed in [true, false] {
      usage = if is_speed {
        demand.peak_speed(step.entry, step.exit) / limits[joint].max_speed
      } else {
        demand.peak_acceleration(step.entry, step.exit) / limits[joint].max_acceleration
      }

      limit = Limit { joint, is_speed }
      if previous == limit { previous_usage = usage }
      if usage > greatest { (nearest, greatest) = (limit, usage) }
    }
  }

  is_new = greatest >= restricting_usage and greatest > previous_usage + tie
  if previous is some(limit) and not is_new { limit } else { nearest }
}
