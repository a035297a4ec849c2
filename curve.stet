// Makes the curve that the arm follows on a leg.
//
// Each leg has a curve of its own, so the path may have a corner at a stop, and nowhere else.

import ./corners
import ./outline
import ./request { Route }
import ./span { Span, joins }
import ./spline
import ./waypoints { Distinct, moves }

// With no clearance, the curve is a spline through every waypoint. With one, it's a few straight
// lines with their corners rounded.
pub type Shape = spline | rounded_lines

pub data Curve { shape: Shape, spans: List<Span> }

// The share of a clearance that's used. The rest is room for rounding, and for near repeats.
const clearance_share = 0.99

// Returns a leg's curve, which is the same for every starting speed above zero.
pub fn Curve.of_leg(route: Route, first: Size, last: Size, is_moving: Bool) -> Curve {
  require first <= last < route.waypoint_count
  claim every span in result.spans { span.cubics.size == route.joint_count }
  claim if moves(route, first, last) { joins(result.spans, first, last) }
  claim if route.clearance is none { spline.are_measured(result.spans) }
  claim is_within_allowance(result.spans, route, first, last)

  leg = Distinct.of_leg(route, first, last)
  clearance = route.clearance else return Curve { shape: :spline, spans: spline.fit(leg) }
  Curve { shape: :rounded_lines, spans: rounded_lines(leg, is_moving, clearance_share * clearance) }
}

// Says that no span of a leg strays beyond its allowance, if there's no clearance.
pub spec fn is_within_allowance(spans: [Span], route: Route, first: Int, last: Int) -> Bool {
  0 <= first <= last < route.waypoint_count
    and (route.clearance is not none
      or every span in spans { not span.deviation > leg_allowance(route, first, last) })
}

// Returns how far a leg's curve may stray if there's no clearance. Only claims call this.
pub fn leg_allowance(route: Route, first: Size, last: Size) -> F64 {
  require first <= last < route.waypoint_count

  // A claim can only use what this returns if it's known to return.
  claim never panics
  claim terminates

  spline.allowance(Distinct.of_leg(route, first, last).lines())
}

fn rounded_lines(leg: Distinct, is_moving: Bool, reach: F64) -> List<Span> {
  claim every span in result { span.cubics.size == leg.route.joint_count }
  claim if leg.numbers.size > 1 { leg.is_joined_by(result) }

  if leg.numbers.size == 1 { return [] }

  lines = if is_moving { outline.from_moving(leg, reach) } else { outline.from_rest(leg, reach) }
  var spans = corners.round(lines, leg.route.joint_count, reach)

  // So far, each deviation leaves out the near repeats.
  for edit span in spans { span.deviation += leg.spread }
  spans
}
