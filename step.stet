// The short steps that a leg is timed in. A pace is the square of the arm's speed along the curve.

import ./span { Span }

// A short part of a span, and the paces at its two ends.
pub data Step { from: F64, width: F64, entry: F64 = 0.0, exit: F64 = 0.0 }

// Returns the seconds that the step takes.
pub fn Step.duration(self) -> F64 { 2.0 * @width / (@entry.sqrt() + @exit.sqrt()) }

pub fn Step.halves(self) -> [Step; 2] {
  width = @width / 2.0
  [Step { from: @from, width }, Step { from: @from + width, width }]
}

// How the arm is moving along the curve, and how far it has come in its span.
pub data Motion { distance: F64, speed: F64, acceleration: F64 }

// Returns the motion when `share` of the step's duration has passed.
pub fn Step.motion_at(self, share: F64) -> Motion {
  (first, last) = (@entry.sqrt(), @exit.sqrt())
  speed = first + share * (last - first)
  Motion {
    distance: @from + @width * share * (first + speed) / (first + last),
    speed,
    acceleration: (@exit - @entry) / (2.0 * @width),
  }
}

pub data TimedSpan { span: Span, steps: List<Step> }

// Returns the seconds that a leg takes.
pub fn leg_seconds(leg: [TimedSpan]) -> F64 {
  var time = 0.0
  for timed in leg {
    for step in timed.steps { time += step.duration() }
  }

  time
}

pub fn first_pace(leg: [TimedSpan]) -> F64 { leg.first()?.steps.first()?.entry else 0.0 }

pub spec fn has_joints(leg: [TimedSpan], count: Int) -> Bool {
  every timed in leg { timed.span.cubics.size == count }
}

// Says that a leg has just these spans, each with some steps.
pub spec fn is_timing_of(leg: [TimedSpan], spans: [Span]) -> Bool {
  leg.size == spans.size
    and every i, timed in leg { identical(timed.span, spans[i]) and timed.steps.size > 0 }
}

pub spec fn has_same_spans(leg: [TimedSpan], other: [TimedSpan]) -> Bool {
  leg.size == other.size and every i, timed in leg {
    identical(timed.span, other[i].span) and timed.steps.size == other[i].steps.size
  }
}
