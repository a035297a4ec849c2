// Works out where each joint is at each tick of the controller's clock.

import ./curve { Cubic }
import ./passes { Motion, has_joints }
import ./request { Route }
import ./schedule { Leg, Schedule }

// One joint at one moment.
pub data State { position: F64, velocity: F64, acceleration: F64 }

// Returns the state of each joint at each sample, one sample after another.
pub fn sample(schedule: Schedule, route: Route, period: F64) -> List<State> {
  spec joints = route.joint_count

  proved require schedule.is_for(route)
  claim result.size == schedule.sample_count() * joints
  claim every joint in 0..joints {
    last = result[result.size - joints + joint]
    identical(result[joint].position, route.angles[joint])
      and identical(last.position, route.angles[route.angles.size - joints + joint])
      and last.velocity == 0.0
  }

  var states = List<State>()
  if schedule.periods == 0 { add_rest(edit states, route.waypoint(0)) }
  for number, leg in schedule.legs {
    invariant states.size
      == (Int(schedule.periods == 0) + schedule.legs[..number].sum(done => done.periods)) * joints

    add_leg(edit states, leg, route.waypoint(leg.last_waypoint), period)
  }

  add_rest(edit states, route.waypoint(route.waypoint_count - 1))

  // The curve's own first angle could differ in the sign of a zero.
  for joint, angle in route.waypoint(0) { states[joint].position = angle }
  states
}

// Adds a sample for each of a leg's periods. Its end is the first sample of whatever follows.
fn add_leg(edit states: List<State>, leg: Leg, end: [F64], period: F64) {
  proved require has_joints(leg.spans, end.size)
  claim states.size == old states.size + leg.periods * end.size

  var tick = 0, start_time = 0.0
  for timed in leg.spans {
    for step in timed.steps {
      end_time = start_time + step.duration()
      while tick < leg.periods and F64(tick) * period < end_time {
        share = (F64(tick) * period - start_time) / (end_time - start_time)
        motion = step.motion_at(share)
        for cubic in timed.span.cubics { states.push(state_of(cubic, motion)) }
        tick += 1
      }

      start_time = end_time
    }
  }

  // Rounding can put the last tick at the very moment that the arm arrives.
  for _ in tick..leg.periods { add_rest(edit states, end) }
}

fn state_of(cubic: Cubic, motion: Motion) -> State {
  at = motion.distance
  slope = cubic.slope_at(at)
  State {
    position: cubic.angle_at(at),
    velocity: slope * motion.speed,
    acceleration: slope * motion.acceleration + cubic.bend_at(at) * motion.speed * motion.speed,
  }
}

fn add_rest(edit states: List<State>, angles: [F64]) {
  claim states.size == old states.size + angles.size
  claim every joint, angle in angles {
    added = states[old states.size + joint]
    identical(added.position, angle) and added.velocity == 0.0
  }

  for position in angles {
    states.push(State { position, velocity: 0.0, acceleration: 0.0 })
  }
}
