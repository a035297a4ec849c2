// Works out where each joint is at each tick of the controller's clock.

import ./leg { Leg }
import ./request { Route }
import ./schedule { Schedule }
import ./span { Cubic }
import ./step { Motion, has_joints }

// One joint at one moment.
pub data State { position: F64, velocity: F64, acceleration: F64 }

// Returns the state of each joint at each sample, one sample after another.
pub fn sample(schedule: Schedule, route: Route, period: F64) -> List<State> {
  spec joints = route.joint_count

  proved require schedule.is_for(route)
  claim result.size == schedule.sample_count() * joints
  claim every joint in 0..joints {
    last = result[result.size - joints + joint]
    identical(result[joint].position, route.angles[joint])
      and identical(last.position, route.angles[route.angles.size - joints + joint])
      and last.velocity == 0.0
  }

  claim every number, leg in schedule.legs {
    sets_off(
      result,
      ticks(schedule.legs[..number]) * joints,
      route.waypoint(leg.first_waypoint),
      leg,
    )
  }

  spec idle = if schedule.legs.is_empty() { schedule.sample_count() - 1 } else { 0 }
  var states = List<State>()
  if schedule.legs.is_empty() {
    for _ in 1..schedule.sample_count() { add_rest(edit states, route.waypoint(0)) }
  }

  for number, leg in schedule.legs {
    invariant states.size == (idle + ticks(schedule.legs[..number])) * joints
    invariant if schedule.legs.is_empty() {
      every joint in 0..joints { identical(states[joint].position, route.angles[joint]) }
    }

    invariant every i, done in schedule.legs[..number] {
      sets_off(
        states,
        ticks(schedule.legs[..i]) * joints,
        route.waypoint(done.first_waypoint),
        done,
      )
    }

    (start, end) = (route.waypoint(leg.first_waypoint), route.waypoint(leg.last_waypoint))
    add_leg(edit states, leg, start, end, period)
  }

  add_rest(edit states, route.waypoint(route.waypoint_count - 1))

  states
}

pub spec fn ticks(legs: [Leg]) -> Int { legs.sum(leg => leg.periods) }

// Says that the sample which begins at index `at` has a leg's first angles, and is at rest if the
// leg starts that way.
pub spec fn sets_off(states: [State], at: Int, angles: [F64], leg: Leg) -> Bool {
  0 <= at <= states.size - angles.size and every joint, angle in angles {
    identical(states[at + joint].position, angle)
      and (leg.start_speed != 0.0 or states[at + joint].velocity == 0.0)
  }
}

// Adds a sample for each of a leg's periods. Its end is the first sample of whatever follows.
fn add_leg(edit states: List<State>, leg: Leg, start: [F64], end: [F64], period: F64) {
  proved require has_joints(leg.spans, end.size) and start.size == end.size and leg.periods > 0
  claim states.size == old states.size + leg.periods * end.size
  claim every at, state in old states { identical(states[at], state) }
  claim sets_off(states, old states.size, start, leg)

  first = states.size
  var tick = 0
  leg.slowdown.walk(leg.spans, (_, _, stride) => {
    while tick < leg.periods and F64(tick) * period < stride.end_time {
      share = (F64(tick) * period - stride.start_time) / (stride.end_time - stride.start_time)
      motion = stride.slowed.motion_at(share)
      for cubic in stride.span.cubics { states.push(state_of(cubic, motion)) }
      tick += 1
    }
  })

  // Rounding can put the last tick at the very moment that the arm arrives.
  for _ in tick..leg.periods { add_rest(edit states, end) }

  // The curve gives these same numbers, apart from the sign of a zero. Setting them makes a stop
  // exact without relying on its arithmetic.
  for joint, angle in start {
    states[first + joint].position = angle
    if leg.start_speed == 0.0 { states[first + joint].velocity = 0.0 }
  }
}

fn state_of(cubic: Cubic, motion: Motion) -> State {
  at = motion.distance
  slope = cubic.slope_at(at)
  State {
    position: cubic.angle_at(at),
    velocity: slope * motion.speed,
    acceleration: slope * motion.acceleration + cubic.bend_at(at) * motion.speed * motion.speed,
  }
}

fn add_rest(edit states: List<State>, angles: [F64]) {
  claim states.size == old states.size + angles.size
  claim every at, state in old states { identical(states[at], state) }
  claim every joint, angle in angles {
    added = states[old states.size + joint]
    identical(added.position, angle) and added.velocity == 0.0
  }

  for position in angles {
    states.push(State { position, velocity: 0.0, acceleration: 0.0 })
  }
}
