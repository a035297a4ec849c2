// Slows a leg's fastest timing, so that it takes a given time.
//
// The slowed timing is a blend of two that keep the limits: the fastest, and the slowest, in which
// the arm brakes as hard as it can and then stays at rest. Every constraint is linear in the paces,
// so the blend keeps them too, and it starts at the speed that they both do. Wherever the slowest
// is at rest, which from rest is everywhere, the blend is the fastest played like a slow film.

import ./constraints { Constraints }
import ./request { JointLimits }
import ./span { Span }
import ./step { Step, TimedSpan, first_pace, has_joints, leg_seconds }

// The default leaves every step as it is.
pub data Slowdown {
  // How fast the film is played, from 0 to 1.
  rate: F64 = 1.0,
  // The steps of the slowest timing in each span, for as long as the arm is moving.
  braking: List<List<Step>> = [],
}

// Returns a leg's slowest timing. It takes forever, unless the arm has to brake all the way.
pub fn Slowdown.slowest(leg: [TimedSpan], limits: [JointLimits]) -> Slowdown {
  proved require has_joints(leg, limits.size)

  Slowdown { rate: 0.0, braking: brake(leg, limits) }
}

// Brakes as hard as the joints allow from the start of a timed leg. Returns the steps that this
// takes in each span, until the arm is at rest.
fn brake(leg: [TimedSpan], limits: [JointLimits]) -> List<List<Step>> {
  proved require has_joints(leg, limits.size)

  var constraints = Constraints.new(), braking = List<List<Step>>()
  var pace = first_pace(leg)
  for timed in leg {
    if pace == 0.0 { break }

    var steps = List<Step>()
    for step in timed.steps {
      constraints.set(timed.span, step, limits, :safe)
      exit = min(step.exit, constraints.slowest_exit(pace))
      steps.push(Step { ..step, entry: pace, exit })
      pace = exit
      if pace == 0.0 { break }
    }

    braking.push(steps)
  }

  braking
}

// Returns the slowdown with which a leg takes `seconds`, which is longer than it takes now, or else
// takes as long as it can.
pub fn Slowdown.to_last(leg: [TimedSpan], limits: [JointLimits], seconds: F64) -> Slowdown {
  proved require has_joints(leg, limits.size)

  var slowdown = Slowdown.slowest(leg, limits)
  if slowdown.braking.is_empty() { return Slowdown { rate: leg_seconds(leg) / seconds } }

  // The rate may be of any size, so this halves the range of its bits.
  var too_slow: u64 = 0, in_time = F64(1).bits()
  while in_time - too_slow > 1 {
    decreases in_time - too_slow

    middle = too_slow + (in_time - too_slow) / 2
    slowdown.rate = F64.from_bits(middle)
    if slowdown.duration(leg) <= seconds { in_time = middle } else { too_slow = middle }
  }

  slowdown.rate = F64.from_bits(in_time)
  slowdown
}

// Returns the seconds that a leg takes when it's slowed.
pub fn Slowdown.duration(self, leg: [TimedSpan]) -> F64 {
  var time = 0.0
  @walk(leg, (_, _, stride) => { time = stride.end_time })
  time
}

// One step of a leg, as it's timed at full speed and as the arm really takes it.
pub data Stride {
  span: read Span,
  fastest: Step,
  slowed: Step,
  // In seconds from the start of the slowed leg.
  start_time: F64,
  end_time: F64,
}

// Visits each step of a slowed leg in order. Its span's number and its own in that span are only
// passed so that an invariant can say how far the walk has come.
pub fn Slowdown.walk(self, leg: [TimedSpan], visit: fn(Int, Int, Stride)) {
  var time = 0.0
  for i, timed in leg {
    for k, fastest in timed.steps {
      slowed = @apply(fastest, i, k)
      end_time = time + slowed.duration()
      visit(i, k, Stride { span: timed.span, fastest, slowed, start_time: time, end_time })
      time = end_time
    }
  }
}

// Returns a step as the arm really takes it, given its span's number and its own in that span.
fn Slowdown.apply(self, fastest: Step, span: Size, number: Size) -> Step {
  slowest = @braking.get(span)?.get(number) else Step { ..fastest, entry: 0.0, exit: 0.0 }
  Step {
    ..fastest,
    entry: @blend(slowest.entry, fastest.entry),
    exit: @blend(slowest.exit, fastest.exit),
  }
}

// A pace goes by the square of the rate, which could underflow where the result doesn't.
fn Slowdown.blend(self, slowest: F64, fastest: F64) -> F64 {
  slowest + @rate * (@rate * (fastest - slowest))
}
