// The pieces that every curve is made of.
//
// A place in a span is given by a distance from its start, and slopes and bends are derivatives by
// that distance.

// One joint's angle over a span, by its value and derivatives at the span's start.
pub data Cubic { angle: F64, slope: F64, bend: F64, twist: F64 }

pub fn Cubic.angle_at(self, at: F64) -> F64 {
  @angle + at * (@slope + at * (@bend / 2.0 + at * @twist / 6.0))
}

pub fn Cubic.slope_at(self, at: F64) -> F64 { @slope + at * (@bend + at * @twist / 2.0) }

pub fn Cubic.bend_at(self, at: F64) -> F64 { @bend + at * @twist }

// The curve from one waypoint to a later one, or a part of that, with a cubic for each joint.
pub data Span {
  from_waypoint: Size,
  to_waypoint: Size,
  length: F64,
  cubics: List<Cubic>,
  // No joint strays further than this from the straight lines between those waypoints.
  deviation: F64,
}

// Says that spans lead from one waypoint to another, in order and with no gap.
pub spec fn joins(spans: [Span], first: Int, last: Int) -> Bool {
  spans.size > 0
    and spans[0].from_waypoint == first
    and spans[spans.size - 1].to_waypoint == last
    and (every span in spans { span.from_waypoint < span.to_waypoint <= last })
    and every i in 1..spans.size { is_in_order(spans[i - 1], spans[i]) }
}

pub spec fn is_in_order(before: Span, after: Span) -> Bool {
  before.from_waypoint <= after.from_waypoint <= before.to_waypoint <= after.to_waypoint
}
