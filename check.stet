// The last check. It reads the samples as a controller would, and doesn't ask how they were made.

import ./request { JointLimits, Refusal, Request }
import ./rules
import ./sampling { State }
import ./tracking

// Fails unless the samples may be given to the caller, along with the deviation that's reported.
pub fn approve(states: [State], request: Request, clearance: F64?, max_deviation: F64)
    fails Refusal {
  require 0 < request.limits.size <= states.size

  if not is_safe(states, request) {
    // If no joint has a limit to speak of, the acceleration along the curve can overflow.
    if states.any(state => state.acceleration.abs() == F64.infinity()) { fail :out_of_range }
    fail :failed_check
  }

  if clearance is some(given) {
    positions = states.map(state => state.position)
    if not (max_deviation <= given and tracking.follows_path(request, positions, max_deviation)) {
      fail :failed_check
    }
  }
}

fn is_safe(states: [State], request: Request) -> Bool {
  require 0 < request.limits.size <= states.size

  keeps_limits(states, request.limits)
    and has_no_jump(states, request)
    and starts_at(states[..request.limits.size], request.start_speed)
}

fn keeps_limits(states: [State], limits: [JointLimits]) -> Bool {
  require limits.size > 0
  claim if result {
    every at, state in states {
      state.velocity.abs() <= limits[at % limits.size].max_speed
        and state.acceleration.abs() <= limits[at % limits.size].max_acceleration
    }
  }

  for at, state in states {
    JointLimits { max_speed, max_acceleration } = limits[at % limits.size]
    is_within = state.velocity.abs() <= max_speed and state.acceleration.abs() <= max_acceleration
    if not (is_within and state.position.is_finite()) { return false }
  }

  true
}

// The last sample may be a near repeat of where the curve ends, which is this many radians away.
const repeat_slack = 1e-9

// A position is rounded in proportion to the path's angles, and to how far its joint would have
// come at its present speed, since its time is rounded too. This is about 4,000 times what that
// comes to.
const rounding_slack = 1e-12

// A joint's move over a period can't be more than its top speed covers. Nor can it differ from
// coasting, at the velocity that it has at either end, by more than its acceleration makes up.
fn has_no_jump(states: [State], request: Request) -> Bool {
  require request.limits.size > 0
  claim if result {
    every at in request.limits.size..states.size {
      (from, to) = (states[at - request.limits.size], states[at])
      rules.is_in_reach(request, at, to.position - from.position, from.velocity, to.velocity)
    }
  }

  (joints, period) = (request.limits.size, request.period)
  largest_angle = request.waypoints.map(angle => angle.abs()).max() else 0.0
  for at in joints..states.size {
    JointLimits { max_speed, max_acceleration } = request.limits[at % joints]
    (before, after) = (states[at - joints], states[at])
    travel = (before.velocity.abs() + after.velocity.abs()) * period * F64(at / joints)
    slack = repeat_slack + rounding_slack * (largest_angle + travel)

    moved = after.position - before.position
    leeway = max_acceleration * period * period / 2.0 + slack
    is_in_reach = moved.abs() <= max_speed * period + slack
      and (moved - before.velocity * period).abs() <= leeway
      and (moved - after.velocity * period).abs() <= leeway
    if not is_in_reach { return false }
  }

  true
}

// A start that's a part in 1e8 over the fastest is lowered to it, and one whose square underflows
// is lowered to rest.
fn starts_at(first: [State], start_speed: F64) -> Bool {
  claim result == rules.has_speed(first.map(state => state.velocity), start_speed)

  velocities = first.map(state => state.velocity)
  var sum = 0.0
  for joint, velocity in velocities {
    invariant identical(sum, rules.squares(velocities[..joint]))

    sum += velocity * velocity
  }

  (sum.sqrt() - start_speed).abs() <= 2e-8 * start_speed + 1e-150
}
