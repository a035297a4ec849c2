// What one short step along the curve asks of a joint.
//
// The arm's pace is the square of its speed along the curve. Over a step the pace changes linearly
// with distance, from `entry` to `exit`. A joint's velocity is then slope * sqrt(pace), and its
// acceleration is slope * (exit - entry) / (2 * width) + bend * pace.
//
// The slope and that acceleration are both quadratics in the distance, and a quadratic stays
// between its three Bernstein coefficients. Bounding those bounds the whole step, and not only its
// ends.

import ./curve { Cubic }

// An acceleration of `per_entry * entry + per_exit * exit`.
pub data Acceleration { per_entry: F64, per_exit: F64 }

// The joint's slope is never steeper than `max_slope`, and its acceleration stays between the least
// and the greatest of `accelerations`.
pub data Demand { max_slope: F64, accelerations: [Acceleration; 3] }

// Returns the demand of the step that begins at `from` in the cubic's span.
pub fn Demand.over(cubic: Cubic, from: F64, width: F64) -> Demand {
  (start_bend, end_bend) = (cubic.bend_at(from), cubic.bend_at(from + width))
  (start_slope, end_slope) = (cubic.slope_at(from), cubic.slope_at(from + width))
  middle_slope = start_slope + start_bend * width / 2.0

  scale = 0.5 / width
  (start, middle, end) = (start_slope * scale, middle_slope * scale, end_slope * scale)
  Demand {
    max_slope: max(start_slope.abs(), max(middle_slope.abs(), end_slope.abs())),
    accelerations: [
      Acceleration { per_entry: start_bend - start, per_exit: start },
      Acceleration { per_entry: end_bend / 2.0 - middle, per_exit: start_bend / 2.0 + middle },
      Acceleration { per_entry: -end, per_exit: end_bend + end },
    ],
  }
}

// Returns a speed that the joint doesn't exceed anywhere in the step.
pub fn Demand.peak_speed(self, entry: F64, exit: F64) -> F64 {
  @max_slope * max(entry, exit).sqrt()
}

// Returns an acceleration that the joint doesn't exceed anywhere in the step, in either direction.
pub fn Demand.peak_acceleration(self, entry: F64, exit: F64) -> F64 {
  var peak = 0.0
  for each in @accelerations {
    peak = max(peak, (each.per_entry * entry + each.per_exit * exit).abs())
  }

  peak
}
