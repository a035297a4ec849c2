// Halves a leg's steps until its timing is nearly the best that there is.
//
// Nobody knows the best, so the safe timing is compared with the unbeatable one over the same
// steps. The best lies between the two, and shorter steps bring them together.

import ./constraints { Constraints }
import ./crossing { Crossing }
import ./passes { time_steps }
import ./request { JointLimits }
import ./span { Span }
import ./step { Step, TimedSpan, first_pace, has_joints, has_same_spans, leg_seconds }

// A leg's time and its fastest start have to be within this share of the unbeatable ones.
const allowed_loss = 0.005

// A leg with more steps than this, which take 32 MB, isn't halved again.
const many_steps = 1 << 20

// Times a leg from `start_pace`, or from its fastest start if that's less, and halves its steps
// until that's nearly the best. What a halving gains is no guide to what's left, since steps that
// are far too long for a weak joint can gain nothing for several halvings.
pub fn time_finely(
  take leg: List<TimedSpan>,
  limits: [JointLimits],
  start_pace: F64,
) -> List<TimedSpan> {
  proved require has_joints(leg, limits.size)
  claim has_joints(result, limits.size) and is_finer(result, old leg)

  time_steps(edit leg, limits, start_pace, :safe)
  while step_count(leg) <= many_steps {
    decreases many_steps - step_count(leg)

    var unbeatable = copy leg
    time_steps(edit unbeatable, limits, start_pace, :unbeatable)
    least =
      unbeatable.sum(timed => timed.steps.sum(step => least_seconds(timed.span, step, limits)))
    is_slow = leg_seconds(leg) > least * (1.0 + allowed_loss)
      or first_pace(unbeatable).sqrt() > first_pace(leg).sqrt() * (1.0 + allowed_loss)
    if not is_slow { break }

    var finer = halved_where_needed(leg, unbeatable, limits, least / F64(step_count(leg)))
    if step_count(finer) <= step_count(leg) { break }

    // More steps lose more to rounding, which mustn't take away a start that was accepted.
    time_steps(edit finer, limits, start_pace, :safe)
    if first_pace(finer) < start_pace and first_pace(leg) == start_pace { break }
    leg = finer
  }

  leg
}

// A step isn't halved once it's less than this share of its span, since rounding blurs where it is.
const narrowest_share = 1e-14

fn halved_where_needed(
  leg: [TimedSpan],
  unbeatable: [TimedSpan],
  limits: [JointLimits],
  mean_seconds: F64,
) -> List<TimedSpan> {
  proved require has_joints(leg, limits.size) and has_same_spans(unbeatable, leg)
  claim has_joints(result, limits.size) and is_finer(result, leg)

  var finer = List<TimedSpan>(), constraints = Constraints.new()
  for i, timed in leg {
    var steps = List<Step>()
    for k, step in timed.steps {
      invariant steps.size >= k

      best = unbeatable[i].steps[k]
      is_too_long = has_uncertain_time(timed.span, best, limits, mean_seconds)
        or holds_pace_back(timed.span, step, best, limits, edit constraints)
      if is_too_long and step.width > narrowest_share * timed.span.length {
        steps.extend(step.halves())
      } else {
        steps.push(step)
      }
    }

    finer.push(TimedSpan { span: timed.span, steps })
  }

  finer
}

// A leg can lose time in two ways, and the two shares below limit them. The first counts twice,
// since it's a share of both a step's time and the mean. The second counts half, since a pace is
// the square of a speed. That comes to less than `allowed_loss`, so a leg that's too slow always
// has a step to halve.
const allowed_time_gap = 0.001
const allowed_pace_gap = 0.005

// Says whether a motion that varied its acceleration might cross a step much sooner than one that
// holds it steady, given the unbeatable paces at its ends.
fn has_uncertain_time(span: Span, best: Step, limits: [JointLimits], mean_seconds: F64) -> Bool {
  require span.cubics.size == limits.size

  least = least_seconds(span, best, limits)
  best.duration() > least + allowed_time_gap * (least + mean_seconds)
}

// Says whether a step's own constraints keep it well under its unbeatable paces. If it's under them
// but would allow them, it's another step that has to be halved. `scratch` only lends its memory.
fn holds_pace_back(
  span: Span,
  step: Step,
  best: Step,
  limits: [JointLimits],
  edit scratch: Constraints,
) -> Bool {
  require span.cubics.size == limits.size

  (entry, exit) = (best.entry * (1.0 - allowed_pace_gap), best.exit * (1.0 - allowed_pace_gap))
  if not (step.entry < entry or step.exit < exit) { return false }

  scratch.set(span, step, limits, :safe)
  not scratch.allow(entry, exit)
}

// Returns a time that no motion can beat over a step, if its paces at the ends are no greater.
fn least_seconds(span: Span, step: Step, limits: [JointLimits]) -> F64 {
  require span.cubics.size == limits.size

  var seconds = 0.0
  for joint, cubic in span.cubics {
    crossing = Crossing.over(cubic, step.from, step.width)
    seconds = max(seconds, crossing.least_seconds(step.entry, step.exit, limits[joint]))
  }

  seconds
}

fn step_count(leg: [TimedSpan]) -> i128 { leg.sum(timed => i128(timed.steps.size)) }

spec fn is_finer(leg: [TimedSpan], other: [TimedSpan]) -> Bool {
  leg.size == other.size and every i, timed in leg {
    identical(timed.span, other[i].span) and timed.steps.size >= other[i].steps.size
  }
}
