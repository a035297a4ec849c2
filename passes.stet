// Gives each step of a leg its pace, by a backward pass and then a forward one.

import ./constraints { Constraints, Timing }
import ./request { JointLimits }
import ./step { TimedSpan, has_joints, has_same_spans }

// Gives each step its greatest paces, from `start_pace` or from the fastest start if that's less.
pub fn time_steps(edit leg: [TimedSpan], limits: [JointLimits], start_pace: F64, timing: Timing) {
  proved require has_joints(leg, limits.size)
  claim has_joints(leg, limits.size) and has_same_spans(leg, old leg)

  fastest_pace = pass_backward(edit leg, limits, timing)
  pass_forward(edit leg, limits, min(start_pace, fastest_pace), timing)
}

// Sets each step's exit to the greatest pace from which the arm can still brake for all that lies
// ahead, and returns that pace for the leg's start.
fn pass_backward(edit leg: [TimedSpan], limits: [JointLimits], timing: Timing) -> F64 {
  proved require has_joints(leg, limits.size)
  claim has_joints(leg, limits.size) and has_same_spans(leg, old leg)

  var constraints = Constraints.new(), pace = 0.0
  for edit timed in reverse leg {
    for edit step in reverse timed.steps {
      constraints.set(timed.span, step, limits, timing)
      step.exit = pace
      pace = constraints.fastest_entry(pace)
    }
  }

  pace
}

// Accelerates as hard as the joints allow, within the exits that the backward pass set.
fn pass_forward(edit leg: [TimedSpan], limits: [JointLimits], start_pace: F64, timing: Timing) {
  proved require has_joints(leg, limits.size)
  claim has_joints(leg, limits.size) and has_same_spans(leg, old leg)

  var constraints = Constraints.new(), pace = start_pace
  for edit timed in leg {
    for edit step in timed.steps {
      constraints.set(timed.span, step, limits, timing)
      step.entry = pace
      pace = min(step.exit, constraints.fastest_exit(pace))
      step.exit = pace
    }
  }
}
