// What any motion at all asks of a joint over one step, however its pace varies on the way.
//
// The square of a joint's speed can change by at most twice its acceleration limit times the angle
// that it turns through. The unbeatable timing is held to no more than that. It may break a limit
// inside a step, but no timing that keeps the limits is faster.

import ./demand { Acceleration }
import ./request { JointLimits }
import ./span { Cubic }

pub data Crossing {
  start_slope: F64,
  end_slope: F64,
  // The joint turns through no less than the first of these angles, and no more than the second.
  // They only differ near where it turns around.
  least_angle: F64,
  most_angle: F64,
  least_bend: F64,
}

// Returns the crossing of the step that begins at `from` in the cubic's span.
pub fn Crossing.over(cubic: Cubic, from: F64, width: F64) -> Crossing {
  (start_bend, end_bend) = (cubic.bend_at(from), cubic.bend_at(from + width))
  (start_slope, end_slope) = (cubic.slope_at(from), cubic.slope_at(from + width))

  // The slope's mean is that of its three Bernstein coefficients.
  middle_slope = start_slope + start_bend * width / 2.0
  third = width / 3.0
  Crossing {
    start_slope,
    end_slope,
    least_angle: (start_slope + middle_slope + end_slope).abs() * third,
    most_angle: (start_slope.abs() + middle_slope.abs() + end_slope.abs()) * third,
    least_bend: if start_bend * end_bend > 0.0 {
      min(start_bend.abs(), end_bend.abs())
    } else {
      0.0
    },
  }
}

// Returns an acceleration that the joint has to reach somewhere in the step, or none if it comes to
// rest there. It then has to reach `least_bend` times the pace at either end.
pub fn Crossing.acceleration(self) -> Acceleration? {
  if not @start_slope * @end_slope > 0.0 { return none }

  scale = 0.5 / @most_angle
  Acceleration {
    per_entry: -@start_slope * (@start_slope * scale),
    per_exit: @end_slope * (@end_slope * scale),
  }
}

// Returns the least time in which the joint could cross on its own, at no more than these paces at
// the ends. It speeds up, cruises at its peak, and brakes.
pub fn Crossing.least_seconds(self, entry: F64, exit: F64, limits: JointLimits) -> F64 {
  if @least_angle == 0.0 { return 0.0 }

  (first, last) = (@start_slope.abs() * entry.sqrt(), @end_slope.abs() * exit.sqrt())
  (slower, gain) = (min(first, last), limits.max_acceleration * @least_angle)
  square = min((first * first + last * last) / 2.0 + gain, slower * slower + 2.0 * gain)

  // A joint with no limits would overflow here. It takes next to no time at a lower peak, too.
  peak = min(min(square, F64.max_value()).sqrt(), limits.max_speed)

  (rise, fall) = (max(peak - first, 0.0), max(peak - last, 0.0))
  (@least_angle + (rise / 2.0 * rise + fall / 2.0 * fall) / limits.max_acceleration) / peak
}
