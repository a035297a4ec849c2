// Shares the extra periods of a duration among the legs, and slows each one to fill its share.

import ./leg { Leg }
import ./periods { fits, periods_covering }
import ./request { Refusal, Request }
import ./slowing { Slowdown }
import ./step { has_joints, leg_seconds }

// Returns the fastest legs, slowed so that they take `extra` more periods in all.
pub fn lengthened(take legs: List<Leg>, extra: Size, request: Request) -> List<Leg> fails Refusal {
  proved require can_share(legs, extra, request)
  claim if succeeds { are_slowed(result, old legs) }
  claim if succeeds {
    result.sum(leg => leg.periods) == (old legs).sum(leg => leg.periods) + extra
  }

  claim if fails {
    fails :out_of_range or (fails :duration_too_long(_) and request.start_speed > 0.0)
  }

  extras = extra_periods(legs, extra, request)
  for number, edit leg in legs { lengthen(edit leg, extras[number], request) }
  legs
}

spec fn can_share(legs: [Leg], extra: Int, request: Request) -> Bool {
  joints = request.limits.size
  joints > 0
    and legs.size > 0
    and fits(legs.sum(leg => leg.periods) + extra, joints)
    and every leg in legs { has_joints(leg.spans, joints) and leg.periods > 0 }
}

// Says that some legs are the fastest ones, along the same curves, and are no quicker.
pub spec fn are_slowed(legs: [Leg], fastest: [Leg]) -> Bool {
  legs.size == fastest.size and every i, leg in legs {
    leg.periods >= fastest[i].periods
      and identical(leg, Leg { ..fastest[i], periods: leg.periods, slowdown: leg.slowdown })
  }
}

// Shares some extra periods among the legs, in proportion to their own. One that stands still would
// only be a wait, so it gets none unless they all do.
fn extra_periods(legs: [Leg], extra: Size, request: Request) -> List<Size> fails Refusal {
  proved require can_share(legs, extra, request)
  proved require legs.sum(leg => leg.periods) < 100_000_000
  claim if succeeds { result.size == legs.size and result.sum() == extra }
  claim if fails { fails :duration_too_long(_) and request.start_speed > 0.0 }

  is_still = not legs.any(leg => takes_time(leg))
  var weights = legs.map(leg => if takes_time(leg) or is_still { leg.periods } else { 0 })
  extras = share(extra, weights)
  if not request.start_speed > 0.0 { return extras }

  spare = spare_periods(legs[0], request) else return extras
  if extras[0] <= spare { return extras }

  // The first leg can't take its share, so the others have to.
  weights[0] = 0
  if weights.all(weight => weight == 0) {
    fail :duration_too_long(F64(legs.sum(leg => leg.periods) + spare) * request.period)
  }

  var shifted = share(extra - spare, weights)
  shifted[0] = spare
  shifted
}

// Returns how many more periods a leg could take, or none if that's more than any motion has.
fn spare_periods(leg: Leg, request: Request) -> Size? {
  proved require request.limits.size > 0 and has_joints(leg.spans, request.limits.size)

  seconds = Slowdown.slowest(leg.spans, request.limits).duration(leg.spans)
  max(try periods_covering(seconds, request), leg.periods) - leg.periods
}

// Divides a total in proportion to some weights. Each remainder is carried on, so that no running
// total is out by as much as 1.
fn share(total: Size, weights: [Size]) -> List<Size> {
  proved require weights.any(weight => weight > 0)
  claim result.size == weights.size and result.sum() == total
  claim every i, weight in weights { weight > 0 or result[i] == 0 }

  whole = weights.sum(weight => i128(weight))
  var shares = List<Size>(), carry: i128 = 0
  for i, weight in weights {
    invariant shares.size == i and 0 <= carry < whole
    invariant shares.sum() * whole + carry == total * weights[..i].sum(each => i128(each))
    invariant every k in 0..i { weights[k] > 0 or shares[k] == 0 }

    due = i128(total) * i128(weight) + carry
    shares.push(Int(due / whole))
    carry = due % whole
  }

  shares
}

fn takes_time(leg: Leg) -> Bool { leg_seconds(leg.spans) > 0.0 }

// A slowed leg ends this share of a period early, so that rounding can't make it late.
const early_share = 0.01

fn lengthen(edit leg: Leg, extra: Size, request: Request) fails Refusal {
  proved require request.limits.size > 0 and has_joints(leg.spans, request.limits.size)
  proved require fits(leg.periods + extra, request.limits.size)
  claim identical(leg, Leg { ..old leg, periods: leg.periods, slowdown: leg.slowdown })
  claim leg.periods == old leg.periods + extra
  claim if fails { fails :out_of_range }

  leg.periods += extra
  if extra == 0 or not takes_time(leg) { return }

  seconds = (F64(leg.periods) - early_share) * request.period
  leg.slowdown = Slowdown.to_last(leg.spans, request.limits, seconds)

  // If the paces have underflowed, the leg doesn't take the time that it should.
  if periods_covering(leg.slowdown.duration(leg.spans), request) != leg.periods {
    fail :out_of_range
  }
}
