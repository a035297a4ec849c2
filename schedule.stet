// Times each leg of the path, and lays the legs end to end on the controller's clock.

import ./curve { Curve }
import ./leg as timing
import ./periods { fits, periods_covering, periods_nearest, periods_within_limit }
import ./request { JointLimits, Refusal, Request, Route }
import ./slowing { Slowdown }
import ./span { Span, joins }
import ./step { TimedSpan, has_joints, leg_seconds }
import ./waypoints { leg_ends, moves }

// The arm waits at a leg's end for what's left of the last period, so a sample falls on each stop.
pub data Leg {
  // These are timed at full speed.
  spans: List<TimedSpan>,
  first_waypoint: Size,
  last_waypoint: Size,
  start_speed: F64,
  periods: Size,
  slowdown: Slowdown = Slowdown {},
}

// There are no legs if the arm doesn't move. It then stands still for at least a period, so that
// each of the path's ends has a sample.
pub type Schedule { pub readonly legs: List<Leg>, pub readonly periods: Size }
  claim @legs.is_empty() or @periods == @legs.sum(leg => leg.periods)
  claim 0 < @periods < 100_000_000

pub fn Schedule.of_route(route: Route, request: Request) -> Schedule fails Refusal {
  require route.joint_count == request.limits.size, request.start_speed >= 0.0
  claim if succeeds {
    result.is_for(route) and fits(result.periods, route.joint_count)
  }

  claim if succeeds and result.legs.is_empty() { result.periods == 1 }
  claim if succeeds {
    every stop in route.stops { result.makes_stop(route, stop) }
  }

  claim if succeeds {
    route.is_repeat(reached(result.legs), route.waypoint_count - 1)
  }

  claim if succeeds {
    result.legs.size == leg_ends(route).size and every i, (first, last) in leg_ends(route) {
      identical(
        result.legs[i].curve(),
        Curve.of_leg(route, first, last, i == 0 and request.start_speed > 0.0).spans,
      )
    }
  }

  claim never fails :bad_clearance | :bad_duration | :duration_too_short(_) | :duration_too_long(_)
  claim never fails :no_room(_)
  claim if fails :start_too_fast(_) { request.start_speed > 0.0 }
  claim if route.stops.has(0) and request.start_speed > 0.0 { fails }
  claim if max_start_speed(route, request.limits) returns most {
    if request.start_speed > most * (1.0 + 1e-8) {
      fails :start_too_fast(named) and identical(named, most)
    } else {
      never fails :start_too_fast(_)
    }
  }

  ends = leg_ends(route)
  is_held = ends.is_empty() or route.stops.any(stop => stop < ends[0].1)
  if is_held and request.start_speed > 0.0 { fail :start_too_fast(0.0) }

  if ends.is_empty() {
    return Schedule { legs: [], periods: periods_within_limit(1, request) else fail :out_of_range }
  }

  var legs = List<Leg>(), total = 0
  for number, (first, last) in ends {
    invariant legs.size == number
    invariant if number > 0 and max_start_speed(route, request.limits) returns most {
      not request.start_speed > most * (1.0 + 1e-8)
    }

    // Each leg so far is a whole timing of its own curve.
    invariant every i, leg in legs {
      identical(
        leg.curve(),
        Curve.of_leg(route, ends[i].0, ends[i].1, i == 0 and request.start_speed > 0.0).spans,
      )
    }

    invariant every i, leg in legs {
      (leg.first_waypoint, leg.last_waypoint) == ends[i]
        and (leg.start_speed == 0.0 or (i == 0 and not is_held))
    }

    invariant every stop in route.stops {
      if stop < reached(legs) {
        any leg in legs {
          leg.start_speed == 0.0 and route.is_repeat(leg.first_waypoint, stop)
        }
      }
    }

    start_speed = if number == 0 { request.start_speed } else { 0.0 }
    leg = Leg.between(route, request, first, last, start_speed)
    total = periods_within_limit(total + leg.periods, request) else fail :out_of_range
    legs.push(leg)
  }

  Schedule { legs, periods: total }
}

fn Leg.between(route: Route, request: Request, first: Size, last: Size, start_speed: F64) -> Leg
    fails Refusal {
  require route.joint_count == request.limits.size, first < last < route.waypoint_count
  proved require moves(route, first, last)
  claim if succeeds {
    has_joints(result.spans, route.joint_count) and result.is_whole() and result.periods > 0
  }

  claim if succeeds {
    (result.first_waypoint, result.last_waypoint) == (first, last)
      and identical(result.start_speed, start_speed)
  }

  claim if succeeds {
    identical(result.curve(), Curve.of_leg(route, first, last, start_speed > 0.0).spans)
  }

  claim never fails :bad_clearance | :bad_duration | :duration_too_short(_) | :duration_too_long(_)
  claim never fails :no_room(_)
  claim if fails :start_too_fast(_) { start_speed > 0.0 }
  claim if timing.max_start_speed(
    Curve.of_leg(route, first, last, is_moving: true),
    request.limits,
  ) returns most {
    if start_speed > most * (1.0 + 1e-8) {
      fails :start_too_fast(named) and identical(named, most)
    } else {
      never fails :start_too_fast(_)
    }
  }

  spans = timing.time_leg(
    Curve.of_leg(route, first, last, start_speed > 0.0),
    request.limits,
    start_speed,
  )
  prove identical(
    spans.map(timed => timed.span),
    Curve.of_leg(route, first, last, start_speed > 0.0).spans,
  )
  periods = periods_covering(leg_seconds(spans), request) else fail :out_of_range
  Leg { spans, first_waypoint: first, last_waypoint: last, start_speed, periods }
}

// Slows the fastest schedule, so that it lasts for the whole number of periods that's nearest to a
// duration.
pub fn Schedule.slowed_to(take self, duration: F64, request: Request) -> Schedule fails Refusal {
  spec fastest = (old self).sample_count() - 1

  proved require every leg in @legs {
    has_joints(leg.spans, request.limits.size) and leg.periods > 0
  }

  proved require duration > 0.0 and request.period > 0.0
  proved require request.limits.size > 0 and fits(@periods, request.limits.size)
  claim if succeeds {
    result.periods > 0 and F64(result.periods) == (duration / request.period).round()
  }

  claim if succeeds { fits(result.periods, request.limits.size) }
  claim if succeeds { are_slowed(result.legs, (old self).legs) }
  claim if (duration / request.period).round() < F64(fastest) {
    fails :duration_too_short(named) and identical(named, F64(fastest) * request.period)
  } else {
    never fails :duration_too_short(_)
  }

  claim if fails :duration_too_long(_) { request.start_speed > 0.0 }
  claim never fails :bad_clearance | :bad_duration | :start_too_fast(_) | :no_room(_)

  periods = periods_nearest(duration, request) else fail :out_of_range
  if periods < @periods { fail :duration_too_short(F64(@periods) * request.period) }
  if @legs.is_empty() { return Schedule { legs: [], periods } }

  extras = extra_periods(@legs, periods - @periods, request)
  var legs = take @legs
  for number, edit leg in legs { leg.lengthen(extras[number], request) }
  Schedule { legs, periods }
}

// Says that some legs are the fastest ones, along the same curves, and are no quicker.
pub spec fn are_slowed(legs: [Leg], fastest: [Leg]) -> Bool {
  legs.size == fastest.size and every i, leg in legs {
    leg.periods >= fastest[i].periods
      and identical(leg, Leg { ..fastest[i], periods: leg.periods, slowdown: leg.slowdown })
  }
}

// Shares some extra periods among the legs, in proportion to their own. One that stands still would
// only be a wait, so it gets none unless they all do.
fn extra_periods(legs: [Leg], extra: Size, request: Request) -> List<Size> fails Refusal {
  proved require request.limits.size > 0 and legs.size > 0
  proved require fits(legs.sum(leg => leg.periods) + extra, request.limits.size)
  proved require every leg in legs {
    has_joints(leg.spans, request.limits.size) and leg.periods > 0
  }

  claim if succeeds { result.size == legs.size and result.sum() == extra }
  claim if fails { fails :duration_too_long(_) and request.start_speed > 0.0 }

  is_still = not legs.any(leg => leg.moves())
  var weights = legs.map(leg => if leg.moves() or is_still { leg.periods } else { 0 })
  extras = share(extra, weights)
  if not request.start_speed > 0.0 { return extras }

  spare = legs[0].spare_periods(request) else return extras
  if extras[0] <= spare { return extras }

  // The first leg can't take its share, so the others have to.
  weights[0] = 0
  if weights.all(weight => weight == 0) {
    fail :duration_too_long(F64(legs.sum(leg => leg.periods) + spare) * request.period)
  }

  var shifted = share(extra - spare, weights)
  shifted[0] = spare
  shifted
}

// Returns how many more periods a leg could take, or none if that's more than any motion has.
fn Leg.spare_periods(self, request: Request) -> Size? {
  proved require request.limits.size > 0 and has_joints(@spans, request.limits.size)

  seconds = Slowdown.slowest(@spans, request.limits).duration(@spans)
  max(try periods_covering(seconds, request), @periods) - @periods
}

// Divides a total in proportion to some weights. Each remainder is carried on, so that no running
// total is out by as much as 1.
fn share(total: Size, weights: [Size]) -> List<Size> {
  proved require weights.any(weight => weight > 0)
  claim result.size == weights.size and result.sum() == total
  claim every i, weight in weights { weight > 0 or result[i] == 0 }

  whole = weights.sum(weight => i128(weight))
  var shares = List<Size>(), carry: i128 = 0
  for i, weight in weights {
    invariant shares.size == i and 0 <= carry < whole
    invariant shares.sum() * whole + carry == total * weights[..i].sum(each => i128(each))
    invariant every k in 0..i { weights[k] > 0 or shares[k] == 0 }

    due = i128(total) * i128(weight) + carry
    shares.push(Int(due / whole))
    carry = due % whole
  }

  shares
}

fn Leg.moves(self) -> Bool { leg_seconds(@spans) > 0.0 }

// A slowed leg ends this share of a period early, so that rounding can't make it late.
const early_share = 0.01

fn Leg.lengthen(edit self, extra: Size, request: Request) fails Refusal {
  proved require request.limits.size > 0 and has_joints(@spans, request.limits.size)
  proved require @periods + extra < 100_000_000
  claim identical(self, Leg { ..old self, periods: @periods, slowdown: @slowdown })
  claim @periods == old @periods + extra
  claim if fails { fails :out_of_range }

  @periods += extra
  if extra == 0 or not @moves() { return }

  seconds = (F64(@periods) - early_share) * request.period
  @slowdown = Slowdown.to_last(@spans, request.limits, seconds)

  // If the paces have underflowed, the leg doesn't take the time that it should.
  if periods_covering(@slowdown.duration(@spans), request) != @periods { fail :out_of_range }
}

// Returns the speed from which the arm can just brake for the first leg, or zero if it has to be at
// rest before it sets off. Only claims call this.
pub fn max_start_speed(route: Route, limits: [JointLimits]) -> F64 fails Refusal {
  require route.joint_count == limits.size
  claim if succeeds { not result < 0.0 }

  (first, last) = leg_ends(route).first() else return 0.0
  if route.stops.any(stop => stop < last) { return 0.0 }
  timing.max_start_speed(Curve.of_leg(route, first, last, is_moving: true), limits)
}

pub spec fn Schedule.is_for(self, route: Route) -> Bool {
  every number, leg in @legs {
    has_joints(leg.spans, route.joint_count)
      and leg.first_waypoint == reached(@legs[..number])
      and leg.first_waypoint < leg.last_waypoint < route.waypoint_count
      and leg.periods > 0
      and leg.is_whole()
  }
}

pub spec fn Leg.curve(self) -> [Span] { @spans.map(timed => timed.span) }

// Says that a leg's spans lead from its first waypoint to its last, and that each takes some steps.
pub spec fn Leg.is_whole(self) -> Bool {
  opaque

  joins(@curve(), @first_waypoint, @last_waypoint)
    and every timed in @spans { timed.steps.size > 0 }
}

// Returns the waypoint at which some legs leave the arm.
pub spec fn reached(legs: [Leg]) -> Int {
  if legs.last() is some(leg) { leg.last_waypoint } else { 0 }
}

// Says that a leg sets off from rest at a stop, or else that the path ends there.
pub spec fn Schedule.makes_stop(self, route: Route, stop: Int) -> Bool {
  (any leg in @legs {
    leg.start_speed == 0.0 and route.is_repeat(leg.first_waypoint, stop)
  }) or route.is_repeat(reached(@legs), stop)
}

pub fn Schedule.sample_count(self) -> Size { @periods + 1 }

pub fn Schedule.max_deviation(self) -> F64 {
  claim result.is_nan() or every leg in @legs {
    every span in leg.curve() { span.deviation <= result }
  }

  claim result.is_nan() or result == 0.0 or any leg in @legs {
    any span in leg.curve() { span.deviation == result }
  }

  var deviation = 0.0
  for leg in @legs {
    for timed in leg.spans { deviation = max(deviation, timed.span.deviation) }
  }

  deviation
}
