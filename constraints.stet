// The paces at which the arm may enter and leave one step, given all of its joints' limits.
//
// Each constraint either caps a pace, or bounds one by a rising line in the other. So going
// faster at one end never forces the arm to go slower at the other, and taking the greatest pace at
// each step in turn gives the fastest timing overall.

import ./crossing { Crossing }
import ./demand { Acceleration, Demand }
import ./request { JointLimits }
import ./span { Span }
import ./step { Step }

// The share of each limit that's used. The rest is room for rounding, so that a controller which
// compares a sample with its limit never finds it greater.
const limit_share = 1.0 - 1e-9

// Over a very short step, an acceleration is the difference of two far larger numbers, whose
// rounding would be more than that room. Lowering each line's slope by this factor covers it.
const slope_share = 1.0 - 1e-14

data Line { offset: F64, slope: F64 }

fn Line.at(self, pace: F64) -> F64 { @offset + @slope * pace }

// A safe timing keeps the limits all through each step. An unbeatable one only does what every
// motion has to, so none that keeps the limits has a greater pace at the end of any step.
pub type Timing = safe | unbeatable

pub type Constraints {
  entry_cap: F64,
  exit_cap: F64,
  // The exit pace may be no greater than any of these at the entry pace.
  speeding_up: List<Line>,
  // The entry pace may be no greater than any of these at the exit pace.
  braking: List<Line>,
}

pub fn Constraints.new() -> Constraints {
  Constraints { entry_cap: F64.infinity(), exit_cap: F64.infinity(), speeding_up: [], braking: [] }
}

// Makes these the constraints of another step, and keeps the memory that they had.
pub fn Constraints.set(edit self, span: Span, step: Step, limits: [JointLimits], timing: Timing) {
  require span.cubics.size == limits.size

  (@entry_cap, @exit_cap) = (F64.infinity(), F64.infinity())
  @speeding_up.clear()
  @braking.clear()
  for joint, cubic in span.cubics {
    match timing {
      :safe => @add_joint(Demand.over(cubic, step.from, step.width), limits[joint])
      :unbeatable => @add_crossing(Crossing.over(cubic, step.from, step.width), limits[joint])
    }
  }
}

pub fn Constraints.add_joint(edit self, demand: Demand, limits: JointLimits) {
  top_speed = limits.max_speed * limit_share / demand.max_slope
  @add_caps(top_speed * top_speed * demand.entry_room, top_speed * top_speed * demand.exit_room)
  for each in demand.accelerations {
    @add_acceleration(each, limits.max_acceleration * limit_share)
  }
}

// Adds only what a joint's limits ask of every motion, which isn't enough to keep them.
pub fn Constraints.add_crossing(edit self, crossing: Crossing, limits: JointLimits) {
  (entry, exit) = (limits.max_speed / crossing.start_slope, limits.max_speed / crossing.end_slope)
  @add_caps(entry * entry, exit * exit)
  if crossing.acceleration() is some(acceleration) {
    @add_acceleration(acceleration, limits.max_acceleration)
  } else {
    cap = limits.max_acceleration / crossing.least_bend
    @add_caps(cap, cap)
  }
}

fn Constraints.add_caps(edit self, entry: F64, exit: F64) {
  (@entry_cap, @exit_cap) = (min(@entry_cap, entry), min(@exit_cap, exit))
}

fn Constraints.add_acceleration(edit self, acceleration: Acceleration, limit: F64) {
  Acceleration { per_entry, per_exit } = acceleration
  (entry, exit) = (per_entry.abs(), per_exit.abs())
  if (per_entry < 0.0 and per_exit > 0.0) or (per_entry > 0.0 and per_exit < 0.0) {
    @speeding_up.push(Line { offset: limit / exit, slope: entry / exit * slope_share })
    @braking.push(Line { offset: limit / entry, slope: exit / entry * slope_share })
  } else {
    // The joint is turning around, and both paces push it the same way. Trading one for the other
    // would let a fast entry force the arm to a halt, so they're given the same cap.
    cap = limit / (entry + exit)
    @add_caps(cap, cap)
  }
}

pub fn Constraints.allow(self, entry: F64, exit: F64) -> Bool {
  entry <= @fastest_entry(exit) and exit <= @fastest_exit(entry)
}

// Returns the greatest exit pace that can be reached from `entry`.
pub fn Constraints.fastest_exit(self, entry: F64) -> F64 {
  min(@exit_cap, lowest(@speeding_up, entry).at(entry))
}

// Returns the least exit pace that can be braked to from `entry`.
pub fn Constraints.slowest_exit(self, entry: F64) -> F64 {
  var exit = 0.0
  for line in @braking {
    if line.at(exit) < entry { exit = (entry - line.offset) / line.slope }
  }

  // Where a line is nearly flat, rounding can put that far above what another line allows.
  min(exit, @fastest_exit(entry))
}

// Returns the greatest entry pace from which the arm can leave at no more than `max_exit`. It can
// do so from any lesser pace too.
pub fn Constraints.fastest_entry(self, max_exit: F64) -> F64 {
  exit_cap = min(@exit_cap, max_exit)
  var entry = min(@entry_cap, lowest(@braking, exit_cap).at(exit_cap))

  // In a bend, one joint may force harder braking than another allows. The entry pace then drops to
  // where those two lines meet, and this repeats until no pair is in conflict.
  loop {
    decreases entry.ordered_bits()

    speeding_up = lowest(@speeding_up, entry)
    exit = speeding_up.at(entry)
    if exit >= exit_cap { return entry }

    braking = lowest(@braking, exit)
    meeting = braking.at(speeding_up.offset) / (1.0 - braking.slope * speeding_up.slope)
    if not 0.0 <= meeting < entry { return entry }
    entry = meeting
  }
}

// Returns the line that's lowest at `pace`, or one that's infinitely high if there are none.
fn lowest(lines: [Line], pace: F64) -> Line {
  var best = Line { offset: F64.infinity(), slope: 0.0 }, height = F64.infinity()
  for line in lines {
    if line.at(pace) < height { (best, height) = (line, line.at(pace)) }
  }

  best
}
