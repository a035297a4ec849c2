// Makes the curve that the arm follows on a leg.
//
// Each leg has a curve of its own, so the path may have a corner at a stop, and nowhere else.

import ./corners
import ./outline
import ./request { Route }
import ./span { Span, joins }
import ./spline
import ./waypoints { Distinct, moves }

// The share of a clearance that's used. The rest is room for rounding, and for near repeats.
const clearance_share = 0.99

// Returns a leg's curve, which is the same for every starting speed above zero.
pub fn leg_curve(route: Route, first: Size, last: Size, is_moving: Bool) -> List<Span> {
  require first < last < route.waypoint_count
  claim every span in result { span.cubics.size == route.joint_count }
  claim if moves(route, first, last) { joins(result, first, last) }

  clearance = route.clearance else return spline.fit(route, first, last)
  curve_within(route, first, last, is_moving, clearance_share * clearance)
}

fn curve_within(route: Route, first: Size, last: Size, is_moving: Bool, reach: F64) -> List<Span> {
  require first < last < route.waypoint_count
  claim every span in result { span.cubics.size == route.joint_count }
  claim if moves(route, first, last) { joins(result, first, last) }

  // The search for lines counts waypoints, so it's given a copy of the leg that has no repeats.
  Distinct { numbers, spread } = Distinct.of_leg(route, first, last)
  if numbers.size == 1 { return [] }

  var angles = List<F64>()
  for number in numbers { angles.extend(route.waypoint(number)) }
  leg = Route.through(angles, route.joint_count, numbers.size)

  lines = if is_moving { outline.from_moving(leg, reach) } else { outline.from_rest(leg, reach) }
  corners.round(lines, route.joint_count, reach).map(span => Span {
    ..span,
    from_waypoint: numbers[span.from_waypoint],
    to_waypoint: numbers[span.to_waypoint],
    deviation: span.max_deviation() + spread,
  })
}
