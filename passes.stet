// Gives each step of a leg its pace, by a backward pass and then a forward one.

import ./constraints { Constraints }
import ./curve { Span }
import ./demand { Demand }
import ./request { JointLimits, Refusal }

// A short part of a span, and the paces at its two ends.
pub data Step { from: F64, width: F64, entry: F64 = 0.0, exit: F64 = 0.0 }

// Returns the seconds that the step takes.
pub fn Step.duration(self) -> F64 { 2.0 * @width / (@entry.sqrt() + @exit.sqrt()) }

// How the arm is moving along the curve, and how far it has come in its span.
pub data Motion { distance: F64, speed: F64, acceleration: F64 }

// Returns the motion when `share` of the step's duration has passed.
pub fn Step.motion_at(self, share: F64) -> Motion {
  (first, last) = (@entry.sqrt(), @exit.sqrt())
  speed = first + share * (last - first)
  Motion {
    distance: @from + @width * share * (first + speed) / (first + last),
    speed,
    acceleration: (@exit - @entry) / (2.0 * @width),
  }
}

pub data TimedSpan { span: Span, steps: List<Step> }

// Returns the seconds that a leg takes.
pub fn duration(leg: [TimedSpan]) -> F64 {
  var time = 0.0
  for timed in leg {
    for step in timed.steps { time += step.duration() }
  }

  time
}

pub spec fn has_joints(leg: [TimedSpan], count: Int) -> Bool {
  every timed in leg { timed.span.cubics.size == count }
}

// Says that a leg has just these spans, each with some steps.
pub spec fn is_timing_of(leg: [TimedSpan], spans: [Span]) -> Bool {
  leg.size == spans.size
    and every i, timed in leg { identical(timed.span, spans[i]) and timed.steps.size > 0 }
}

spec fn has_same_spans(leg: [TimedSpan], other: [TimedSpan]) -> Bool {
  leg.size == other.size and every i, timed in leg {
    identical(timed.span, other[i].span) and timed.steps.size == other[i].steps.size
  }
}

// A step is held to its worst point, so it loses time in proportion to how much changes over it.
// A leg starts with this many steps to its length and to a turn. For joints whose limits are alike,
// halving those once is enough.
const steps_per_leg = 256.0
const steps_per_turn = 75.0

// A clearance leaves straight spans, which have no turn, though the arm may speed up and brake on
// each. So a span also gets its share of this many, going by its length beside its neighbors'.
const steps_per_line = 24.0

// Halving the steps wins back about half of what they lose, and nearer a third where they're far
// too long. So once it gains less than this factor, under 1% is left.
const worthwhile_gain = 1.004

// A leg with more steps than this, which take 32 MB, isn't halved again. One that's halved all over
// gets there within `max_halvings`.
const many_steps = 1 << 20
const max_halvings = 13

// The passes leave room for rounding, so they find a fastest start that's a little low. A starting
// speed that's over it by less than this share, such as a joint's exact limit, is taken as equal.
const start_tolerance = 1e-8

// Returns the fastest timing of a leg that begins at `start_speed` and ends at rest.
pub fn time_leg(take spans: List<Span>, limits: [JointLimits], start_speed: F64) -> List<TimedSpan>
    fails Refusal {
  require every span in spans { span.cubics.size == limits.size }
  claim if succeeds {
    has_joints(result, limits.size) and is_timing_of(result, old spans)
  }

  claim never fails :bad_clearance | :bad_duration | :duration_too_short(_) | :duration_too_long(_)
  claim if fails :start_too_fast(_) { start_speed > 0.0 }
  claim if max_start_speed(old spans, limits) returns most {
    if start_speed > most * (1.0 + 1e-8) {
      fails :start_too_fast(named) and identical(named, most)
    } else {
      never fails :start_too_fast(_)
    }
  }

  // A clearance can leave a leg with nowhere to go. That takes no time, at any pace.
  if start_speed == 0.0 and spans.size == 1 and spans[0].length == 0.0 {
    return [TimedSpan { span: spans[0], steps: [Step { from: 0.0, width: 0.0, entry: 1.0 }] }]
  }

  var leg = time_finely(spans, limits, is_moving: start_speed > 0.0)
  if start_speed > 0.0 {
    fastest_pace = pass_backward(edit leg, limits)

    // A curve starts with slopes of length 1, so its speed there is that of the joint velocities.
    fastest = fastest_pace.sqrt()
    if start_speed > fastest * (1.0 + start_tolerance) { fail :start_too_fast(fastest) }

    pass_forward(edit leg, limits, min(start_speed * start_speed, fastest_pace))
  }

  if leg.any(timed => timed.steps.any(step => not is_precise(step.exit))) { fail :out_of_range }
  leg
}

// Returns the speed from which the arm can just brake for all of a leg. Only claims call this.
pub fn max_start_speed(spans: [Span], limits: [JointLimits]) -> F64 fails Refusal {
  require every span in spans { span.cubics.size == limits.size }
  claim if succeeds { not result < 0.0 }

  var leg = time_finely(spans, limits, is_moving: true)
  pass_backward(edit leg, limits).sqrt()
}

// Times a leg from rest, on steps that are halved until that stops helping. How short they have to
// be can't be told from the curve alone, since the joints' limits may be far apart.
//
// If the arm is moving, the steps are made to suit its fastest start too. They don't depend on its
// actual speed, so the one that a refusal names is accepted.
fn time_finely(take spans: List<Span>, limits: [JointLimits], is_moving: Bool) -> List<TimedSpan>
    fails Refusal {
  require every span in spans { span.cubics.size == limits.size }
  claim if succeeds {
    has_joints(result, limits.size) and is_timing_of(result, old spans)
  }

  var leg = divide(spans, limits), coarser = try_steps(edit leg, limits, is_moving)
  var is_gaining = List.filled(leg.size, true)
  for _ in 0..max_halvings {
    for i, edit timed in leg {
      if is_gaining[i] { timed.steps = halved(timed.steps) }
    }

    finer = try_steps(edit leg, limits, is_moving)
    is_gaining = List.filled_by(leg.size, i => finer.beats(coarser, i))
    if not is_gaining.has(true) or leg.sum(timed => i128(timed.steps.size)) > many_steps { break }
    coarser = finer
  }

  leg
}

// The seconds from the fastest start, which are zero unless the arm is moving, and from rest.
data Times { from_fastest: F64, from_rest: F64 }

fn Times.beat(self, other: Times) -> Bool {
  @from_fastest * worthwhile_gain < other.from_fastest
    or @from_rest * worthwhile_gain < other.from_rest
}

// How well a leg's steps serve. The fastest start is zero unless the arm is moving.
data Trial { fastest_start: F64, leg: Times, spans: List<Times> }

// Says whether it's worth halving a span's steps again.
fn Trial.beats(self, other: Trial, span: Size) -> Bool {
  require span < @spans.size, span < other.spans.size

  @fastest_start > other.fastest_start * worthwhile_gain
    or @leg.beat(other.leg)
    or @spans[span].beat(other.spans[span])
}

// Times a leg from its fastest start, if the arm is moving, and then leaves it timed from rest.
fn try_steps(edit leg: [TimedSpan], limits: [JointLimits], is_moving: Bool) -> Trial {
  proved require has_joints(leg, limits.size)
  claim has_joints(leg, limits.size) and has_same_spans(leg, old leg)
  claim result.spans.size == leg.size

  fastest_pace = pass_backward(edit leg, limits)
  untimed = Times { from_fastest: 0.0, from_rest: 0.0 }
  var trial = Trial { fastest_start: 0.0, leg: untimed, spans: List.filled(leg.size, untimed) }
  if is_moving {
    // This lowers the exits, but not below any that a slower start could reach.
    pass_forward(edit leg, limits, fastest_pace)
    (trial.fastest_start, trial.leg.from_fastest) = (fastest_pace.sqrt(), duration(leg))
    for i, timed in leg { trial.spans[i].from_fastest = own_seconds(timed) }
  }

  pass_forward(edit leg, limits, 0.0)
  trial.leg.from_rest = duration(leg)
  for i, timed in leg { trial.spans[i].from_rest = own_seconds(timed) }
  trial
}

// Returns the seconds by which a span is judged on its own. A clearance leaves tight corners, and
// if the limits are far apart, long steps can nearly stop the arm at one. The whole leg then gains
// little from the first halvings, and much from later ones. A spline is only judged as a whole.
fn own_seconds(timed: TimedSpan) -> F64 {
  if timed.span.is_in_clearance() { timed.steps.sum(step => step.duration()) } else { 0.0 }
}

// A pace that has overflowed, or lost digits by underflowing, can't be trusted to keep a limit.
fn is_precise(pace: F64) -> Bool {
  pace == 0.0 or F64.smallest_normal() <= pace <= F64.max_value()
}

fn divide(take spans: List<Span>, limits: [JointLimits]) -> List<TimedSpan> fails Refusal {
  require every span in spans { span.cubics.size == limits.size }
  claim if succeeds {
    has_joints(result, limits.size) and is_timing_of(result, old spans)
  }

  leg_length = spans.sum(span => span.length)
  lengths = spans.map(span => span.length)
  var leg = List<TimedSpan>()
  for i, span in take spans {
    var wanted = max(steps_per_leg * span.length / leg_length, steps_per_turn * turn(span, limits))
    if span.is_in_clearance() {
      nearby = lengths[max(i - 1, 0)..min(i + 2, lengths.size)].sum()
      wanted = max(wanted, steps_per_line * span.length / nearby)
    }

    count = wanted.ceil().to_int(1, 1 << 16) else fail :out_of_range
    steps = List.filled_by(count, number => {
      from = span.length * eased(F64(number) / F64(count))
      Step { from, width: span.length * eased(F64(number + 1) / F64(count)) - from }
    })

    leg.push(TimedSpan { span, steps })
  }

  leg
}

fn halved(steps: [Step]) -> List<Step> {
  List.filled_by(2 * steps.size, i => {
    width = steps[i / 2].width / 2.0
    Step { from: steps[i / 2].from + F64(i % 2) * width, width }
  })
}

// Steps are shortest near the waypoints, since that's where the arm crawls into a stop or a
// hairpin.
fn eased(share: F64) -> F64 { share * share * (3.0 - 2.0 * share) }

// Returns how much a span's demands change from end to end, as a share of their size, from 0 to 4.
// Each joint counts by how near it can come to its limits.
fn turn(span: Span, limits: [JointLimits]) -> F64 {
  require span.cubics.size == limits.size

  var slope = 0.0, slope_change = 0.0, bend = 0.0, bend_change = 0.0
  for joint, cubic in span.cubics {
    JointLimits { max_speed, max_acceleration } = limits[joint]
    max_bend = max(cubic.bend.abs(), cubic.bend_at(span.length).abs())
    slope = max(slope, Demand.over(cubic, 0.0, span.length).max_slope / max_speed)
    slope_change = max(slope_change, max_bend * span.length / max_speed)
    bend = max(bend, max_bend / max_acceleration)
    bend_change = max(bend_change, cubic.twist.abs() * span.length / max_acceleration)
  }

  // A bend is slight if it leaves the acceleration under its limit even at top speed.
  significant_bend = max(bend, slope * slope)
  max(slope_change / slope, if bend_change > 0.0 { bend_change / significant_bend } else { 0.0 })
}

// Sets each step's exit to the greatest pace from which the arm can still brake for all that lies
// ahead, and returns that pace for the leg's start.
fn pass_backward(edit leg: [TimedSpan], limits: [JointLimits]) -> F64 {
  proved require has_joints(leg, limits.size)
  claim has_joints(leg, limits.size) and has_same_spans(leg, old leg)

  var constraints = Constraints.new(), pace = 0.0
  for edit timed in reverse leg {
    for edit step in reverse timed.steps {
      constrain(edit constraints, timed.span, step, limits)
      step.exit = pace
      pace = constraints.fastest_entry(pace)
    }
  }

  pace
}

// Accelerates as hard as the joints allow, within the exits that the backward pass set.
fn pass_forward(edit leg: [TimedSpan], limits: [JointLimits], start_pace: F64) {
  proved require has_joints(leg, limits.size)
  claim has_joints(leg, limits.size) and has_same_spans(leg, old leg)

  var constraints = Constraints.new(), pace = start_pace
  for edit timed in leg {
    for edit step in timed.steps {
      constrain(edit constraints, timed.span, step, limits)
      step.entry = pace
      pace = min(step.exit, constraints.fastest_exit(pace))
      step.exit = pace
    }
  }
}

// Brakes as hard as the joints allow from the start of a timed leg. Returns the steps that this
// takes in each span, until the arm is at rest.
pub fn brake(leg: [TimedSpan], limits: [JointLimits]) -> List<List<Step>> {
  proved require has_joints(leg, limits.size)

  var constraints = Constraints.new(), braking = List<List<Step>>()
  var pace = leg.first()?.steps.first()?.entry else return []
  for timed in leg {
    if pace == 0.0 { break }

    var steps = List<Step>()
    for step in timed.steps {
      constrain(edit constraints, timed.span, step, limits)
      exit = min(step.exit, constraints.slowest_exit(pace))
      steps.push(Step { ..step, entry: pace, exit })
      pace = exit
      if pace == 0.0 { break }
    }

    braking.push(steps)
  }

  braking
}

fn constrain(edit constraints: Constraints, span: Span, step: Step, limits: [JointLimits]) {
  require span.cubics.size == limits.size

  constraints.clear()
  for joint, cubic in span.cubics {
    constraints.add_joint(Demand.over(cubic, step.from, step.width), limits[joint])
  }
}
