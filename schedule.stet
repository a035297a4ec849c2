// Times each leg of the path, and lays the legs end to end on the controller's clock.

import ./curve { Curve, is_within_allowance }
import ./leg { Leg, is_timing_refusal, max_start_on }
import ./periods { fits, periods_nearest, periods_within_limit }
import ./request { JointLimits, Refusal, Request, Route }
import ./sharing { are_slowed }
import ./step { has_joints }
import ./waypoints { leg_ends }

// There are no legs if the arm doesn't move. It then stands still for at least a period, so that
// each of the path's ends has a sample.
pub type Schedule { pub readonly legs: List<Leg>, pub readonly periods: Size }
  claim @legs.is_empty() or @periods == @legs.sum(leg => leg.periods)
  claim 0 < @periods < 100_000_000

pub fn Schedule.of_route(route: Route, request: Request) -> Schedule fails Refusal {
  require route.joint_count == request.limits.size, request.start_speed >= 0.0
  claim if succeeds {
    result.is_for(route) and fits(result.periods, route.joint_count)
  }

  claim if succeeds and result.legs.is_empty() { result.periods == 1 }
  claim if succeeds {
    every stop in route.stops { result.makes_stop(route, stop) }
  }

  claim if succeeds {
    route.is_repeat(reached(result.legs), route.waypoint_count - 1)
  }

  claim if succeeds {
    result.legs.size == leg_ends(route).size and every i, (first, last) in leg_ends(route) {
      identical(
        result.legs[i].curve(),
        Curve.of_leg(route, first, last, i == 0 and request.start_speed > 0.0).spans,
      ) and is_within_allowance(result.legs[i].curve(), route, first, last)
    }
  }

  claim if fails refusal { is_timing_refusal(refusal, request.start_speed) }
  claim if route.stops.has(0) and request.start_speed > 0.0 { fails }
  claim if max_start_speed(route, request.limits) returns most {
    if request.start_speed > most * (1.0 + 1e-8) {
      fails :start_too_fast(named) and identical(named, most)
    } else {
      never fails :start_too_fast(_)
    }
  }

  ends = leg_ends(route)
  is_held = ends.is_empty() or route.stops.any(stop => stop < ends[0].1)
  if is_held and request.start_speed > 0.0 { fail :start_too_fast(0.0) }

  if ends.is_empty() {
    return Schedule { legs: [], periods: periods_within_limit(1, request) else fail :out_of_range }
  }

  var legs = List<Leg>(), total = 0
  for number, (first, last) in ends {
    invariant legs.size == number
    invariant total == legs.sum(leg => leg.periods)
      and (number == 0 or fits(total, route.joint_count))
    invariant if number > 0 and max_start_speed(route, request.limits) returns most {
      not request.start_speed > most * (1.0 + 1e-8)
    }

    // Each leg so far is a whole timing of its own curve.
    invariant every i, leg in legs {
      identical(
        leg.curve(),
        Curve.of_leg(route, ends[i].0, ends[i].1, i == 0 and request.start_speed > 0.0).spans,
      ) and is_within_allowance(leg.curve(), route, ends[i].0, ends[i].1)
    }

    invariant every i, leg in legs {
      (leg.first_waypoint, leg.last_waypoint) == ends[i]
        and (leg.start_speed == 0.0 or (i == 0 and not is_held))
    }

    invariant every stop in route.stops {
      if stop < reached(legs) {
        any leg in legs {
          leg.start_speed == 0.0 and route.is_repeat(leg.first_waypoint, stop)
        }
      }
    }

    start_speed = if number == 0 { request.start_speed } else { 0.0 }
    leg = Leg.between(route, request, first, last, start_speed)
    total = periods_within_limit(total + leg.periods, request) else fail :out_of_range
    legs.push(leg)
  }

  Schedule { legs, periods: total }
}

// Slows the fastest schedule, so that it lasts for the whole number of periods that's nearest to a
// duration.
pub fn Schedule.slowed_to(take self, duration: F64, request: Request) -> Schedule fails Refusal {
  spec fastest = (old self).sample_count() - 1

  proved require every leg in @legs {
    has_joints(leg.spans, request.limits.size) and leg.periods > 0
  }

  proved require duration > 0.0 and request.period > 0.0
  proved require request.limits.size > 0 and fits(@periods, request.limits.size)
  claim if succeeds {
    result.periods > 0 and F64(result.periods) == (duration / request.period).round()
  }

  claim if succeeds { fits(result.periods, request.limits.size) }
  claim if succeeds { are_slowed(result.legs, (old self).legs) }
  claim if (duration / request.period).round() < F64(fastest) {
    fails :duration_too_short(named) and identical(named, F64(fastest) * request.period)
  } else {
    never fails :duration_too_short(_)
  }

  claim if fails :duration_too_long(_) { request.start_speed > 0.0 }
  claim if fails {
    fails :duration_too_short(_) | :duration_too_long(_) | :out_of_range
  }

  periods = periods_nearest(duration, request) else fail :out_of_range
  if periods < @periods { fail :duration_too_short(F64(@periods) * request.period) }
  if @legs.is_empty() { return Schedule { legs: [], periods } }

  extra = periods - @periods
  Schedule { legs: sharing.lengthened(take @legs, extra, request), periods }
}

// Returns the speed from which the arm can just brake for the first leg, or zero if it has to be at
// rest before it sets off. Only claims call this.
pub fn max_start_speed(route: Route, limits: [JointLimits]) -> F64 fails Refusal {
  require route.joint_count == limits.size
  claim if succeeds { not result < 0.0 }

  (first, last) = leg_ends(route).first() else return 0.0
  if route.stops.any(stop => stop < last) { return 0.0 }
  max_start_on(Curve.of_leg(route, first, last, is_moving: true), limits)
}

pub spec fn Schedule.is_for(self, route: Route) -> Bool {
  every number, leg in @legs {
    has_joints(leg.spans, route.joint_count)
      and leg.first_waypoint == reached(@legs[..number])
      and leg.first_waypoint < leg.last_waypoint < route.waypoint_count
      and leg.periods > 0
      and leg.is_whole()
  }
}

// Returns the waypoint at which some legs leave the arm.
pub spec fn reached(legs: [Leg]) -> Int {
  if legs.last() is some(leg) { leg.last_waypoint } else { 0 }
}

// Says that a leg sets off from rest at a stop, or else that the path ends there.
pub spec fn Schedule.makes_stop(self, route: Route, stop: Int) -> Bool {
  (any leg in @legs {
    leg.start_speed == 0.0 and route.is_repeat(leg.first_waypoint, stop)
  }) or route.is_repeat(reached(@legs), stop)
}

pub fn Schedule.sample_count(self) -> Size { @periods + 1 }

pub fn Schedule.max_deviation(self) -> F64 {
  claim result.is_nan() or every leg in @legs {
    every span in leg.curve() { span.deviation <= result }
  }

  claim result.is_nan() or result == 0.0 or any leg in @legs {
    any span in leg.curve() { span.deviation == result }
  }

  var deviation = 0.0
  for leg in @legs {
    for timed in leg.spans { deviation = max(deviation, timed.span.deviation) }
  }

  deviation
}
