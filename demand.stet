// What one short step along the curve asks of a joint.
//
// The arm's pace is the square of its speed along the curve. Over a step the pace changes linearly
// with distance, from `entry` to `exit`. A joint's velocity is then slope * sqrt(pace), and its
// acceleration is slope * (exit - entry) / (2 * width) + bend * pace.
//
// The slope and that acceleration are both quadratics in the distance, and a quadratic stays
// between its three Bernstein coefficients. Bounding those bounds the whole step, and not only its
// ends.

import ./span { Cubic }

// An acceleration of `per_entry * entry + per_exit * exit`.
pub data Acceleration { per_entry: F64, per_exit: F64 }

pub data Demand {
  max_slope: F64,
  // Where the slope is less than that, the pace may be greater by these factors, from 1 to 3.
  entry_room: F64,
  exit_room: F64,
  // The joint's acceleration stays between the least and the greatest of these.
  accelerations: [Acceleration; 3],
}

// Returns the demand of the step that begins at `from` in the cubic's span.
pub fn Demand.over(cubic: Cubic, from: F64, width: F64) -> Demand {
  (start_bend, end_bend) = (cubic.bend_at(from), cubic.bend_at(from + width))
  (start_slope, end_slope) = (cubic.slope_at(from), cubic.slope_at(from + width))
  middle_slope = start_slope + start_bend * width / 2.0

  // The slope's size stays under the straight line between these two.
  bulge = (middle_slope - (start_slope + end_slope) / 2.0).abs() / 2.0
  (start_bound, end_bound) = (start_slope.abs() + bulge, end_slope.abs() + bulge)
  max_slope = max(start_bound, end_bound)

  scale = 0.5 / width
  (start, middle, end) = (start_slope * scale, middle_slope * scale, end_slope * scale)
  Demand {
    max_slope,
    entry_room: room(start_bound, max_slope),
    exit_room: room(end_bound, max_slope),
    accelerations: [
      Acceleration { per_entry: start_bend - start, per_exit: start },
      Acceleration { per_entry: end_bend / 2.0 - middle, per_exit: start_bend / 2.0 + middle },
      Acceleration { per_entry: -end, per_exit: end_bend + end },
    ],
  }
}

// A speed limit allows a pace in proportion to 1 / slope^2. That's convex, so its tangent at
// `max_slope` is a straight line that's always allowed. Holding both ends to `max_slope` would be
// safe too, but the pace would then lag by a step, and uneven steps would make the arm chatter.
fn room(slope: F64, max_slope: F64) -> F64 {
  if slope < max_slope { 3.0 - 2.0 * slope / max_slope } else { 1.0 }
}

// Returns a speed that the joint doesn't exceed anywhere in the step.
pub fn Demand.peak_speed(self, entry: F64, exit: F64) -> F64 {
  @max_slope * max(entry / @entry_room, exit / @exit_room).sqrt()
}

// Returns an acceleration that the joint doesn't exceed anywhere in the step, in either direction.
pub fn Demand.peak_acceleration(self, entry: F64, exit: F64) -> F64 {
  var peak = 0.0
  for each in @accelerations {
    peak = max(peak, (each.per_entry * entry + each.per_exit * exit).abs())
  }

  peak
}
