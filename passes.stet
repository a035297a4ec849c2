// Gives each step of a leg its pace, by a backward pass and then a forward one.

import ./constraints { Constraints }
import ./crossing { Crossing }
import ./curve { Curve }
import ./demand { Demand }
import ./request { JointLimits, Refusal }
import ./span { Span }

// A short part of a span, and the paces at its two ends.
pub data Step { from: F64, width: F64, entry: F64 = 0.0, exit: F64 = 0.0 }

// Returns the seconds that the step takes.
pub fn Step.duration(self) -> F64 { 2.0 * @width / (@entry.sqrt() + @exit.sqrt()) }

// How the arm is moving along the curve, and how far it has come in its span.
pub data Motion { distance: F64, speed: F64, acceleration: F64 }

// Returns the motion when `share` of the step's duration has passed.
pub fn Step.motion_at(self, share: F64) -> Motion {
  (first, last) = (@entry.sqrt(), @exit.sqrt())
  speed = first + share * (last - first)
  Motion {
    distance: @from + @width * share * (first + speed) / (first + last),
    speed,
    acceleration: (@exit - @entry) / (2.0 * @width),
  }
}

pub data TimedSpan { span: Span, steps: List<Step> }

// Returns the seconds that a leg takes.
pub fn duration(leg: [TimedSpan]) -> F64 {
  var time = 0.0
  for timed in leg {
    for step in timed.steps { time += step.duration() }
  }

  time
}

pub spec fn has_joints(leg: [TimedSpan], count: Int) -> Bool {
  every timed in leg { timed.span.cubics.size == count }
}

// Says that a leg has just these spans, each with some steps.
pub spec fn is_timing_of(leg: [TimedSpan], spans: [Span]) -> Bool {
  leg.size == spans.size
    and every i, timed in leg { identical(timed.span, spans[i]) and timed.steps.size > 0 }
}

spec fn has_same_spans(leg: [TimedSpan], other: [TimedSpan]) -> Bool {
  leg.size == other.size and every i, timed in leg {
    identical(timed.span, other[i].span) and timed.steps.size == other[i].steps.size
  }
}

spec fn is_finer(leg: [TimedSpan], other: [TimedSpan]) -> Bool {
  leg.size == other.size and every i, timed in leg {
    identical(timed.span, other[i].span) and timed.steps.size >= other[i].steps.size
  }
}

// A step is held to its worst point, so it loses time in proportion to how much changes over it.
// A leg is cut into this many parts to its length and to a turn, and each part starts as two steps.
// For joints whose limits are alike, that's enough.
const steps_per_leg = 256.0
const steps_per_turn = 75.0

// Rounded lines have straight spans, which have no turn, though the arm may speed up and brake on
// each. So a span also gets its share of this many, going by its length beside its neighbors'.
const steps_per_line = 24.0

// A leg's time and its fastest start have to be within this share of the ideal ones.
const allowed_loss = 0.005

// Until they are, a step is halved if it holds the pace back by more than the first of these
// shares, which costs half as much in speed, or if its time is in doubt by more than the second.
// The doubt is a share of both the step's time and the mean, so it counts twice. Together they're
// less than the loss that's allowed, so a leg that's too slow always has a step to halve.
const allowed_lag = 0.005
const allowed_doubt = 0.001

// A leg with more steps than this, which take 32 MB, isn't halved again.
const many_steps = 1 << 20

// Nor is a step that's less than this share of its span, since rounding blurs where it is.
const narrowest_share = 1e-14

// The passes leave room for rounding, so they find a fastest start that's a little low. A starting
// speed that's over it by less than this share, such as a joint's exact limit, is taken as equal.
const start_tolerance = 1e-8

// Returns the fastest timing of a leg that begins at `start_speed` and ends at rest.
pub fn time_leg(take curve: Curve, limits: [JointLimits], start_speed: F64) -> List<TimedSpan>
    fails Refusal {
  require every span in curve.spans { span.cubics.size == limits.size }
  claim if succeeds {
    has_joints(result, limits.size) and is_timing_of(result, (old curve).spans)
  }

  claim never fails :bad_clearance | :bad_duration | :duration_too_short(_) | :duration_too_long(_)
  claim never fails :no_room(_)
  claim if fails :start_too_fast(_) { start_speed > 0.0 }
  claim if max_start_speed(old curve, limits) returns most {
    if start_speed > most * (1.0 + 1e-8) {
      fails :start_too_fast(named) and identical(named, most)
    } else {
      never fails :start_too_fast(_)
    }
  }

  // A clearance can leave a leg with nowhere to go. That takes no time, at any pace.
  if start_speed == 0.0 and curve.spans is [span] and span.length == 0.0 {
    return [TimedSpan { span, steps: [Step { from: 0.0, width: 0.0, entry: 1.0 }] }]
  }

  var leg = divide(curve, limits), start_pace = 0.0
  if start_speed > 0.0 {
    // This doesn't depend on the actual speed, so the one that a refusal names is accepted.
    leg = time_finely(leg, limits, F64.infinity())

    // A curve starts with slopes of length 1, so its speed there is that of the joint velocities.
    fastest = first_pace(leg).sqrt()
    if start_speed > fastest * (1.0 + start_tolerance) { fail :start_too_fast(fastest) }
    start_pace = min(start_speed * start_speed, first_pace(leg))
  }

  leg = time_finely(leg, limits, start_pace)
  if leg.any(timed => timed.steps.any(step => not is_precise(step.exit))) { fail :out_of_range }
  leg
}

// Returns the speed from which the arm can just brake for all of a leg. Only claims call this.
pub fn max_start_speed(curve: Curve, limits: [JointLimits]) -> F64 fails Refusal {
  require every span in curve.spans { span.cubics.size == limits.size }
  claim if succeeds { not result < 0.0 }

  first_pace(time_finely(divide(curve, limits), limits, F64.infinity())).sqrt()
}

fn first_pace(leg: [TimedSpan]) -> F64 { leg.first()?.steps.first()?.entry else 0.0 }

fn step_count(leg: [TimedSpan]) -> i128 { leg.sum(timed => i128(timed.steps.size)) }

// A safe timing keeps the limits all through each step. An ideal one only does what every motion
// has to, so none that keeps the limits has a greater pace at the end of any step.
type Timing = safe | ideal

// Times a leg from `start_pace`, or from its fastest start if that's less, and halves its steps
// until that's nearly ideal. What a halving gains is no guide to what's left, since steps that are
// far too long for a weak joint can gain nothing for several halvings.
fn time_finely(
  take leg: List<TimedSpan>,
  limits: [JointLimits],
  start_pace: F64,
) -> List<TimedSpan> {
  proved require has_joints(leg, limits.size)
  claim has_joints(result, limits.size) and is_finer(result, old leg)

  time_steps(edit leg, limits, start_pace, :safe)
  while step_count(leg) <= many_steps {
    decreases many_steps - step_count(leg)

    var ideal = copy leg
    time_steps(edit ideal, limits, start_pace, :ideal)
    least = ideal.sum(timed => timed.steps.sum(step => least_seconds(timed.span, step, limits)))
    is_slow = duration(leg) > least * (1.0 + allowed_loss)
      or first_pace(ideal).sqrt() > first_pace(leg).sqrt() * (1.0 + allowed_loss)
    if not is_slow { break }

    var finer = halved_where_needed(leg, ideal, limits, least / F64(step_count(leg)))
    if step_count(finer) <= step_count(leg) { break }

    // More steps lose more to rounding, which mustn't take away a start that was accepted.
    time_steps(edit finer, limits, start_pace, :safe)
    if first_pace(finer) < start_pace and first_pace(leg) == start_pace { break }
    leg = finer
  }

  leg
}

// Returns a time that no motion can beat over a step, if its paces at the ends are no greater.
fn least_seconds(span: Span, step: Step, limits: [JointLimits]) -> F64 {
  require span.cubics.size == limits.size

  var seconds = 0.0
  for joint, cubic in span.cubics {
    crossing = Crossing.over(cubic, step.from, step.width)
    seconds = max(seconds, crossing.least_seconds(step.entry, step.exit, limits[joint]))
  }

  seconds
}

fn halved_where_needed(
  leg: [TimedSpan],
  ideal: [TimedSpan],
  limits: [JointLimits],
  mean_seconds: F64,
) -> List<TimedSpan> {
  proved require has_joints(leg, limits.size) and has_same_spans(ideal, leg)
  claim has_joints(result, limits.size) and is_finer(result, leg)

  var finer = List<TimedSpan>(), constraints = Constraints.new()
  for i, timed in leg {
    var steps = List<Step>()
    for k, step in timed.steps {
      invariant steps.size >= k

      best = ideal[i].steps[k]
      least = least_seconds(timed.span, best, limits)
      is_in_doubt = best.duration() > least + allowed_doubt * (least + mean_seconds)

      // A step that lags isn't to blame if it would allow more, since another is holding it back.
      (entry, exit) = (best.entry * (1.0 - allowed_lag), best.exit * (1.0 - allowed_lag))
      var is_to_blame = step.entry < entry or step.exit < exit
      if is_to_blame {
        constrain(edit constraints, timed.span, step, limits, :safe)
        is_to_blame = not constraints.allow(entry, exit)
      }

      if (is_in_doubt or is_to_blame) and step.width > narrowest_share * timed.span.length {
        steps.extend(step.halves())
      } else {
        steps.push(step)
      }
    }

    finer.push(TimedSpan { span: timed.span, steps })
  }

  finer
}

// A pace that has overflowed, or lost digits by underflowing, can't be trusted to keep a limit.
fn is_precise(pace: F64) -> Bool {
  pace == 0.0 or F64.smallest_normal() <= pace <= F64.max_value()
}

fn divide(take curve: Curve, limits: [JointLimits]) -> List<TimedSpan> fails Refusal {
  require every span in curve.spans { span.cubics.size == limits.size }
  claim if succeeds {
    has_joints(result, limits.size) and is_timing_of(result, (old curve).spans)
  }

  Curve { shape, spans } = take curve
  leg_length = spans.sum(span => span.length)
  lengths = spans.map(span => span.length)
  var leg = List<TimedSpan>()
  for i, span in take spans {
    var wanted = max(steps_per_leg * span.length / leg_length, steps_per_turn * turn(span, limits))
    if shape is :rounded_lines {
      nearby = lengths[max(i - 1, 0)..min(i + 2, lengths.size)].sum()
      wanted = max(wanted, steps_per_line * span.length / nearby)
    }

    count = wanted.ceil().to_int(1, 1 << 16) else fail :out_of_range
    var steps = List<Step>()
    steps.reserve(2 * count)
    for number in 0..count {
      from = span.length * eased(F64(number) / F64(count))
      to = span.length * eased(F64(number + 1) / F64(count))
      steps.extend(Step { from, width: to - from }.halves())
    }

    leg.push(TimedSpan { span, steps })
  }

  leg
}

fn Step.halves(self) -> [Step; 2] {
  width = @width / 2.0
  [Step { from: @from, width }, Step { from: @from + width, width }]
}

// Steps are shortest near the waypoints, since that's where the arm crawls into a stop or a
// hairpin.
fn eased(share: F64) -> F64 { share * share * (3.0 - 2.0 * share) }

// Returns how much a span's demands change from end to end, as a share of their size, from 0 to 4.
// Each joint counts by how near it can come to its limits.
fn turn(span: Span, limits: [JointLimits]) -> F64 {
  require span.cubics.size == limits.size

  var slope = 0.0, slope_change = 0.0, bend = 0.0, bend_change = 0.0
  for joint, cubic in span.cubics {
    JointLimits { max_speed, max_acceleration } = limits[joint]
    max_bend = max(cubic.bend.abs(), cubic.bend_at(span.length).abs())
    slope = max(slope, Demand.over(cubic, 0.0, span.length).max_slope / max_speed)
    slope_change = max(slope_change, max_bend * span.length / max_speed)
    bend = max(bend, max_bend / max_acceleration)
    bend_change = max(bend_change, cubic.twist.abs() * span.length / max_acceleration)
  }

  // A bend is slight if it leaves the acceleration under its limit even at top speed.
  significant_bend = max(bend, slope * slope)
  max(slope_change / slope, if bend_change > 0.0 { bend_change / significant_bend } else { 0.0 })
}

// Gives each step its greatest paces, from `start_pace` or from the fastest start if that's less.
fn time_steps(edit leg: [TimedSpan], limits: [JointLimits], start_pace: F64, timing: Timing) {
  proved require has_joints(leg, limits.size)
  claim has_joints(leg, limits.size) and has_same_spans(leg, old leg)

  fastest_pace = pass_backward(edit leg, limits, timing)
  pass_forward(edit leg, limits, min(start_pace, fastest_pace), timing)
}

// Sets each step's exit to the greatest pace from which the arm can still brake for all that lies
// ahead, and returns that pace for the leg's start.
fn pass_backward(edit leg: [TimedSpan], limits: [JointLimits], timing: Timing) -> F64 {
  proved require has_joints(leg, limits.size)
  claim has_joints(leg, limits.size) and has_same_spans(leg, old leg)

  var constraints = Constraints.new(), pace = 0.0
  for edit timed in reverse leg {
    for edit step in reverse timed.steps {
      constrain(edit constraints, timed.span, step, limits, timing)
      step.exit = pace
      pace = constraints.fastest_entry(pace)
    }
  }

  pace
}

// Accelerates as hard as the joints allow, within the exits that the backward pass set.
fn pass_forward(edit leg: [TimedSpan], limits: [JointLimits], start_pace: F64, timing: Timing) {
  proved require has_joints(leg, limits.size)
  claim has_joints(leg, limits.size) and has_same_spans(leg, old leg)

  var constraints = Constraints.new(), pace = start_pace
  for edit timed in leg {
    for edit step in timed.steps {
      constrain(edit constraints, timed.span, step, limits, timing)
      step.entry = pace
      pace = min(step.exit, constraints.fastest_exit(pace))
      step.exit = pace
    }
  }
}

// Brakes as hard as the joints allow from the start of a timed leg. Returns the steps that this
// takes in each span, until the arm is at rest.
pub fn brake(leg: [TimedSpan], limits: [JointLimits]) -> List<List<Step>> {
  proved require has_joints(leg, limits.size)

  var constraints = Constraints.new(), braking = List<List<Step>>()
  var pace = leg.first()?.steps.first()?.entry else return []
  for timed in leg {
    if pace == 0.0 { break }

    var steps = List<Step>()
    for step in timed.steps {
      constrain(edit constraints, timed.span, step, limits, :safe)
      exit = min(step.exit, constraints.slowest_exit(pace))
      steps.push(Step { ..step, entry: pace, exit })
      pace = exit
      if pace == 0.0 { break }
    }

    braking.push(steps)
  }

  braking
}

fn constrain(
  edit constraints: Constraints,
  span: Span,
  step: Step,
  limits: [JointLimits],
  timing: Timing,
) {
  require span.cubics.size == limits.size

  constraints.clear()
  for joint, cubic in span.cubics {
    match timing {
      :safe => constraints.add_joint(Demand.over(cubic, step.from, step.width), limits[joint])
      :ideal => constraints.add_crossing(Crossing.over(cubic, step.from, step.width), limits[joint])
    }
  }
}
