// The pieces that every curve is made of.
//
// A place in a span is given by a distance from its start, and slopes and bends are derivatives by
// that distance.

// One joint's angle over a span, by its value and derivatives at the span's start.
pub data Cubic { angle: F64, slope: F64, bend: F64, twist: F64 }

pub fn Cubic.angle_at(self, at: F64) -> F64 {
  @angle + at * (@slope + at * (@bend / 2.0 + at * @twist / 6.0))
}

pub fn Cubic.slope_at(self, at: F64) -> F64 { @slope + at * (@bend + at * @twist / 2.0) }

pub fn Cubic.bend_at(self, at: F64) -> F64 { @bend + at * @twist }

// The curve from one waypoint to a later one, or a part of that, with a cubic for each joint.
pub data Span {
  from_waypoint: Size,
  to_waypoint: Size,
  length: F64,
  cubics: List<Cubic>,
  // How far it may be from the path, if it was made within a clearance. A spline's span has none,
  // since both of its ends are on the straight line between its waypoints.
  deviation: F64? = none,
}

pub fn Span.is_in_clearance(self) -> Bool { @deviation is not none }

// Returns an angle that no joint strays beyond, from the straight lines between the waypoints.
pub fn Span.max_deviation(self) -> F64 {
  if @deviation is some(bound) { return bound }

  // A cubic's distance from the line between its ends is t * (1 - t) * length times a blend of how
  // far its two end slopes are from the line's, where t goes from 0 to 1.
  var turn = 0.0
  for cubic in @cubics {
    straight = cubic.slope + @length * (cubic.bend / 2.0 + @length * cubic.twist / 6.0)
    turn =
      max(turn, max((cubic.slope - straight).abs(), (cubic.slope_at(@length) - straight).abs()))
  }

  turn * @length / 4.0
}

// Says that spans lead from one waypoint to another, in order and with no gap.
pub spec fn joins(spans: [Span], first: Int, last: Int) -> Bool {
  spans.size > 0
    and spans[0].from_waypoint == first
    and spans[spans.size - 1].to_waypoint == last
    and (every span in spans { span.from_waypoint < span.to_waypoint <= last })
    and every i in 1..spans.size { is_in_order(spans[i - 1], spans[i]) }
}

pub spec fn is_in_order(before: Span, after: Span) -> Bool {
  before.from_waypoint <= after.from_waypoint <= before.to_waypoint <= after.to_waypoint
}
