// Finds the fastest timing of one leg, or refuses its starting speed.

import ./curve { Curve, is_within_allowance }
import ./dividing { divide }
import ./periods { periods_covering }
import ./refining { time_finely }
import ./request { JointLimits, Refusal, Request, Route }
import ./slowing { Slowdown }
import ./span { Span, joins }
import ./step { Step, TimedSpan, first_pace, has_joints, is_timing_of, leg_seconds }
import ./waypoints { moves }

// The arm waits at a leg's end for what's left of the last period, so a sample falls on each stop.
pub data Leg {
  // These are timed at full speed.
  spans: List<TimedSpan>,
  first_waypoint: Size,
  last_waypoint: Size,
  start_speed: F64,
  periods: Size,
  slowdown: Slowdown = Slowdown {},
}

pub spec fn Leg.curve(self) -> [Span] { @spans.map(timed => timed.span) }

// Says that a leg's spans lead from its first waypoint to its last, and that each takes some steps.
pub spec fn Leg.is_whole(self) -> Bool {
  opaque

  joins(@curve(), @first_waypoint, @last_waypoint)
    and every timed in @spans { timed.steps.size > 0 }
}

// Says that a refusal is one that can come of timing a leg from this speed.
pub spec fn is_timing_refusal(refusal: Refusal, start_speed: F64) -> Bool {
  refusal is :out_of_range or (refusal is :start_too_fast(_) and start_speed > 0.0)
}

pub fn Leg.between(route: Route, request: Request, first: Size, last: Size, start_speed: F64) -> Leg
    fails Refusal {
  require route.joint_count == request.limits.size, first < last < route.waypoint_count
  proved require moves(route, first, last)
  claim if succeeds {
    has_joints(result.spans, route.joint_count) and result.is_whole() and result.periods > 0
  }

  claim if succeeds {
    (result.first_waypoint, result.last_waypoint) == (first, last)
      and identical(result.start_speed, start_speed)
  }

  claim if succeeds {
    identical(result.curve(), Curve.of_leg(route, first, last, start_speed > 0.0).spans)
      and is_within_allowance(result.curve(), route, first, last)
  }

  claim if fails refusal { is_timing_refusal(refusal, start_speed) }
  claim if max_start_on(
    Curve.of_leg(route, first, last, is_moving: true),
    request.limits,
  ) returns most {
    if start_speed > most * (1.0 + 1e-8) {
      fails :start_too_fast(named) and identical(named, most)
    } else {
      never fails :start_too_fast(_)
    }
  }

  spans = time_leg(Curve.of_leg(route, first, last, start_speed > 0.0), request.limits, start_speed)
  prove identical(
    spans.map(timed => timed.span),
    Curve.of_leg(route, first, last, start_speed > 0.0).spans,
  )
  periods = periods_covering(leg_seconds(spans), request) else fail :out_of_range
  Leg { spans, first_waypoint: first, last_waypoint: last, start_speed, periods }
}

// The passes leave room for rounding, so they find a fastest start that's a little low. A starting
// speed that's over it by less than this share, such as a joint's exact limit, is taken as equal.
const start_tolerance = 1e-8

// Returns the fastest timing of a leg that begins at `start_speed` and ends at rest.
fn time_leg(take curve: Curve, limits: [JointLimits], start_speed: F64) -> List<TimedSpan>
    fails Refusal {
  require every span in curve.spans { span.cubics.size == limits.size }
  claim if succeeds {
    has_joints(result, limits.size) and is_timing_of(result, (old curve).spans)
  }

  claim if fails refusal { is_timing_refusal(refusal, start_speed) }
  claim if max_start_on(old curve, limits) returns most {
    if start_speed > most * (1.0 + 1e-8) {
      fails :start_too_fast(named) and identical(named, most)
    } else {
      never fails :start_too_fast(_)
    }
  }

  // A clearance can leave a leg with nowhere to go. That takes no time, at any pace.
  if start_speed == 0.0 and curve.spans is [span] and span.length == 0.0 {
    return [TimedSpan { span, steps: [Step { from: 0.0, width: 0.0, entry: 1.0 }] }]
  }

  var leg = divide(curve, limits), start_pace = 0.0
  if start_speed > 0.0 {
    // This doesn't depend on the actual speed, so the one that a refusal names is accepted.
    leg = time_finely(leg, limits, F64.infinity())

    // A curve starts with slopes of length 1, so its speed there is that of the joint velocities.
    fastest = first_pace(leg).sqrt()
    if start_speed > fastest * (1.0 + start_tolerance) { fail :start_too_fast(fastest) }
    start_pace = min(start_speed * start_speed, first_pace(leg))
  }

  leg = time_finely(leg, limits, start_pace)
  if leg.any(timed => timed.steps.any(step => not is_precise(step.exit))) { fail :out_of_range }
  leg
}

// Returns the speed from which the arm can just brake for all of a leg. Only claims call this.
pub fn max_start_on(curve: Curve, limits: [JointLimits]) -> F64 fails Refusal {
  require every span in curve.spans { span.cubics.size == limits.size }
  claim if succeeds { not result < 0.0 }

  first_pace(time_finely(divide(curve, limits), limits, F64.infinity())).sqrt()
}

// A pace that has overflowed, or lost digits by underflowing, can't be trusted to keep a limit.
fn is_precise(pace: F64) -> Bool {
  pace == 0.0 or F64.smallest_normal() <= pace <= F64.max_value()
}
