// Cuts a leg's curve into its first steps, which refining.stet may then halve.

import ./curve { Curve }
import ./demand { Demand }
import ./request { JointLimits, Refusal }
import ./span { Span }
import ./step { Step, TimedSpan, has_joints, is_timing_of }

// A step is held to its worst point, so it loses time in proportion to how much changes over it.
// A leg is cut into this many parts to its length and to a turn, and each part starts as two steps.
// For joints whose limits are alike, that's enough.
const steps_per_leg = 256.0
const steps_per_turn = 75.0

// Rounded lines have straight spans, which have no turn, though the arm may speed up and brake on
// each. So a span also gets its share of this many, going by its length beside its neighbors'.
const steps_per_line = 24.0

pub fn divide(take curve: Curve, limits: [JointLimits]) -> List<TimedSpan> fails Refusal {
  require every span in curve.spans { span.cubics.size == limits.size }
  claim if succeeds {
    has_joints(result, limits.size) and is_timing_of(result, (old curve).spans)
  }

  Curve { shape, spans } = take curve
  leg_length = spans.sum(span => span.length)
  lengths = spans.map(span => span.length)
  var leg = List<TimedSpan>()
  for i, span in take spans {
    var wanted = max(steps_per_leg * span.length / leg_length, steps_per_turn * turn(span, limits))
    if shape is :rounded_lines {
      nearby = lengths[max(i - 1, 0)..min(i + 2, lengths.size)].sum()
      wanted = max(wanted, steps_per_line * span.length / nearby)
    }

    count = wanted.ceil().to_int(1, 1 << 16) else fail :out_of_range
    var steps = List<Step>()
    steps.reserve(2 * count)
    for number in 0..count {
      from = span.length * eased(F64(number) / F64(count))
      to = span.length * eased(F64(number + 1) / F64(count))
      steps.extend(Step { from, width: to - from }.halves())
    }

    leg.push(TimedSpan { span, steps })
  }

  leg
}

// Steps are shortest near the waypoints, since that's where the arm crawls into a stop or a
// hairpin.
fn eased(share: F64) -> F64 { share * share * (3.0 - 2.0 * share) }

// Returns how much a span's demands change from end to end, as a share of their size, from 0 to 4.
// Each joint counts by how near it can come to its limits.
fn turn(span: Span, limits: [JointLimits]) -> F64 {
  require span.cubics.size == limits.size

  var slope = 0.0, slope_change = 0.0, bend = 0.0, bend_change = 0.0
  for joint, cubic in span.cubics {
    JointLimits { max_speed, max_acceleration } = limits[joint]
    max_bend = max(cubic.bend.abs(), cubic.bend_at(span.length).abs())
    slope = max(slope, Demand.over(cubic, 0.0, span.length).max_slope / max_speed)
    slope_change = max(slope_change, max_bend * span.length / max_speed)
    bend = max(bend, max_bend / max_acceleration)
    bend_change = max(bend_change, cubic.twist.abs() * span.length / max_acceleration)
  }

  // A bend is slight if it leaves the acceleration under its limit even at top speed.
  significant_bend = max(bend, slope * slope)
  max(slope_change / slope, if bend_change > 0.0 { bend_change / significant_bend } else { 0.0 })
}
