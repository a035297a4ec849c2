// Halves a leg's steps until its timing is nearly the best that there is.

import ./constraints { Constraints }
import ./crossing { Crossing }
import ./passes { time_steps }
import ./request { JointLimits }
import ./span { Span }
import ./step { Step, TimedSpan, first_pace, has_joints, has_same_spans, leg_seconds }

// A leg's time and its fastest start have to be within this share of the ideal ones.
const allowed_loss = 0.005

// Until they are, a step is halved if it holds the pace back by more than the first of these
// shares, which costs half as much in speed, or if its time is in doubt by more than the second.
// The doubt is a share of both the step's time and the mean, so it counts twice. Together they're
// less than the loss that's allowed, so a leg that's too slow always has a step to halve.
const allowed_lag = 0.005
const allowed_doubt = 0.001

// A leg with more steps than this, which take 32 MB, isn't halved again.
const many_steps = 1 << 20

// Nor is a step that's less than this share of its span, since rounding blurs where it is.
const narrowest_share = 1e-14

// Times a leg from `start_pace`, or from its fastest start if that's less, and halves its steps
// until that's nearly ideal. What a halving gains is no guide to what's left, since steps that are
// far too long for a weak joint can gain nothing for several halvings.
pub fn time_finely(
  take leg: List<TimedSpan>,
  limits: [JointLimits],
  start_pace: F64,
) -> List<TimedSpan> {
  proved require has_joints(leg, limits.size)
  claim has_joints(result, limits.size) and is_finer(result, old leg)

  time_steps(edit leg, limits, start_pace, :safe)
  while step_count(leg) <= many_steps {
    decreases many_steps - step_count(leg)

    var ideal = copy leg
    time_steps(edit ideal, limits, start_pace, :ideal)
    least = ideal.sum(timed => timed.steps.sum(step => least_seconds(timed.span, step, limits)))
    is_slow = leg_seconds(leg) > least * (1.0 + allowed_loss)
      or first_pace(ideal).sqrt() > first_pace(leg).sqrt() * (1.0 + allowed_loss)
    if not is_slow { break }

    var finer = halved_where_needed(leg, ideal, limits, least / F64(step_count(leg)))
    if step_count(finer) <= step_count(leg) { break }

    // More steps lose more to rounding, which mustn't take away a start that was accepted.
    time_steps(edit finer, limits, start_pace, :safe)
    if first_pace(finer) < start_pace and first_pace(leg) == start_pace { break }
    leg = finer
  }

  leg
}

// Returns a time that no motion can beat over a step, if its paces at the ends are no greater.
fn least_seconds(span: Span, step: Step, limits: [JointLimits]) -> F64 {
  require span.cubics.size == limits.size

  var seconds = 0.0
  for joint, cubic in span.cubics {
    crossing = Crossing.over(cubic, step.from, step.width)
    seconds = max(seconds, crossing.least_seconds(step.entry, step.exit, limits[joint]))
  }

  seconds
}

fn halved_where_needed(
  leg: [TimedSpan],
  ideal: [TimedSpan],
  limits: [JointLimits],
  mean_seconds: F64,
) -> List<TimedSpan> {
  proved require has_joints(leg, limits.size) and has_same_spans(ideal, leg)
  claim has_joints(result, limits.size) and is_finer(result, leg)

  var finer = List<TimedSpan>(), constraints = Constraints.new()
  for i, timed in leg {
    var steps = List<Step>()
    for k, step in timed.steps {
      invariant steps.size >= k

      best = ideal[i].steps[k]
      least = least_seconds(timed.span, best, limits)
      is_in_doubt = best.duration() > least + allowed_doubt * (least + mean_seconds)

      // A step that lags isn't to blame if it would allow more, since another is holding it back.
      (entry, exit) = (best.entry * (1.0 - allowed_lag), best.exit * (1.0 - allowed_lag))
      var is_to_blame = step.entry < entry or step.exit < exit
      if is_to_blame {
        constraints.set(timed.span, step, limits, :safe)
        is_to_blame = not constraints.allow(entry, exit)
      }

      if (is_in_doubt or is_to_blame) and step.width > narrowest_share * timed.span.length {
        steps.extend(step.halves())
      } else {
        steps.push(step)
      }
    }

    finer.push(TimedSpan { span: timed.span, steps })
  }

  finer
}

fn step_count(leg: [TimedSpan]) -> i128 { leg.sum(timed => i128(timed.steps.size)) }

spec fn is_finer(leg: [TimedSpan], other: [TimedSpan]) -> Bool {
  leg.size == other.size and every i, timed in leg {
    identical(timed.span, other[i].span) and timed.steps.size >= other[i].steps.size
  }
}
