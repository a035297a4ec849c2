// Slows a leg's fastest timing, so that it takes a given time.
//
// Scaling every pace by the square of a rate plays the motion like a film at that rate. Velocities
// shrink by the rate and accelerations by its square, so the limits still hold.

import ./passes { Step, TimedSpan }

// The default leaves every step as it is.
pub data Slowdown { rate: F64 = 1.0 }

// Returns the slowdown with which a leg takes `seconds`, which is longer than it takes now.
pub fn Slowdown.to_last(leg: [TimedSpan], seconds: F64) -> Slowdown {
  Slowdown { rate: passes.duration(leg) / seconds }
}

// Returns a step as the arm really takes it.
pub fn Slowdown.apply(self, step: Step) -> Step {
  Step { ..step, entry: @scale(step.entry), exit: @scale(step.exit) }
}

// The rate's square could underflow where the result doesn't.
fn Slowdown.scale(self, pace: F64) -> F64 { @rate * (@rate * pace) }

// Returns the seconds that a leg takes when it's slowed.
pub fn Slowdown.duration(self, leg: [TimedSpan]) -> F64 {
  var time = 0.0
  for timed in leg {
    for step in timed.steps { time += @apply(step).duration() }
  }

  time
}
