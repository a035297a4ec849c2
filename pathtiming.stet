// Finds the fastest timing of a robot arm's fixed joint path.

// A panic would abort the planner's process.
must not panic

import ./check
import ./curve { Curve, is_within_allowance, leg_allowance }
import ./request { Counts, Refusal, Request, Route }
import ./rules
import ./sampling
import ./schedule { Schedule, max_start_speed }
import ./stretches as naming { Stretch }
import ./waypoints { leg_ends }

pub data Summary {
  // How much of the outputs was filled. The rest is left as it was.
  counts: Counts,
  // No joint strays further than this many radians from the straight lines between the waypoints.
  // It's no more than the clearance. If none was given, it's at most 1e-9 more than the greatest
  // distance of a waypoint, other than a stop, from the segment between its neighbors.
  max_deviation: F64,
}

// Times a path, and fills the outputs with its samples and stretches. Sample k is at k periods from
// the start, and its joint j is at index k * joints + j. To learn how much room that takes, pass
// empty outputs. A motion whose samples times joints would be over 100,000,000 is out of range.
//
// With a clearance, the arm follows the path in order with no joint more than that many radians
// from it, and may miss any waypoint that isn't an end or a stop. It has to be finite, and at least
// 1e-6. With none, the arm passes through every waypoint.
//
// With a duration, the motion is slowed along the same curve, so that the last sample is at the
// whole number of periods that's nearest to that many seconds. With none, it's the fastest.
export fn time_path_with(
  request: Request,
  clearance: F64?,
  duration: F64?,
  edit positions: [F64],
  edit velocities: [F64],
  edit accelerations: [F64],
  edit stretches: [Stretch],
) -> Summary fails Refusal {
  spec joints = request.limits.size
  spec waypoint_count = request.waypoints.size / max(joints, 1)
  spec is_bad_clearance = clearance is some(given) and not 1e-6 <= given <= F64.max_value()
  spec is_bad_duration = duration is some(seconds) and not 0.0 < seconds <= F64.max_value()

  claim terminates

  // A refusal changes nothing.
  claim if fails {
    identical(positions, old positions)
      and identical(velocities, old velocities)
      and identical(accelerations, old accelerations)
      and identical(stretches, old stretches)
  }

  // A success leaves any room to spare as it was.
  claim if succeeds {
    (filled, count) = (result.counts.samples * joints, result.counts.stretches)
    identical(positions[filled..], (old positions)[filled..])
      and identical(velocities[filled..], (old velocities)[filled..])
      and identical(accelerations[filled..], (old accelerations)[filled..])
      and identical(stretches[count..], (old stretches)[count..])
  }

  // No output is ever filled with, or asked to have room for, over 100,000,000 numbers.
  claim if succeeds { result.counts.samples * joints <= 100_000_000 }
  claim if fails :no_room(needed) { needed.samples * joints <= 100_000_000 }

  // Every sample is within its joint's limits.
  claim if succeeds {
    every at in 0..result.counts.samples * joints {
      velocities[at].abs() <= request.limits[at % joints].max_speed
        and accelerations[at].abs() <= request.limits[at % joints].max_acceleration
    }
  }

  // The positions never jump.
  claim if succeeds {
    every at in joints..result.counts.samples * joints {
      moved = positions[at] - positions[at - joints]
      rules.is_in_reach(request, at, moved, velocities[at - joints], velocities[at])
    }
  }

  // The arm starts at the speed that was asked for. So with the two claims above, a start is only
  // accepted along with a motion that keeps the limits from it.
  claim if succeeds { rules.has_speed(velocities[..joints], request.start_speed) }

  // A start is refused as too fast just when it's over a speed that depends only on the path, the
  // limits and the clearance, and the refusal names that speed.
  claim if not is_bad_duration and Route.of_request(request, clearance) returns path {
    if max_start_speed(path, request.limits) returns most {
      if request.start_speed > most * (1.0 + 1e-8) {
        fails :start_too_fast(named) and identical(named, most)
      } else {
        never fails :start_too_fast(_)
      }
    }
  }

  // A start from rest is never too fast, and a stop at the first waypoint rules out any other.
  claim if fails :start_too_fast(_) { request.start_speed > 0.0 }
  claim if request.stops.has(0) and request.start_speed > 0.0 { fails }

  // The first and last samples are the path's ends, bit for bit, and the arm ends at rest.
  claim if succeeds { result.counts.samples >= 2 }
  claim if succeeds {
    every joint in 0..joints {
      last = (result.counts.samples - 1) * joints + joint
      identical(positions[joint], request.waypoints[joint])
        and identical(positions[last], request.waypoints[request.waypoints.size - joints + joint])
        and velocities[last] == 0.0
    }
  }

  // The arm rests at each stop, or at a repeat of it. If that's also a repeat of the last waypoint,
  // the last sample may stand for it.
  claim if succeeds {
    every stop in request.stops {
      any waypoint in 0..waypoint_count {
        rules.is_repeat(request.waypoints, joints, waypoint, stop)
          and (rules.is_repeat(request.waypoints, joints, waypoint, waypoint_count - 1)
            or any sample in 0..result.counts.samples {
              rules.rests_at(request, positions, velocities, sample, waypoint)
            })
      }
    }
  }

  // Each stretch names one of the arm's joints.
  claim if succeeds {
    every stretch in stretches[..result.counts.stretches] { 0 <= stretch.joint < joints }
  }

  // The stretches cover the path, up to its last waypoint or a repeat of that. There are only none
  // if the first waypoint is such a repeat.
  claim if succeeds {
    any end in 0..waypoint_count {
      rules.lead_to(stretches[..result.counts.stretches], end)
        and rules.is_repeat(request.waypoints, joints, end, waypoint_count - 1)
    }
  }

  // Each ends after it starts.
  claim if succeeds {
    every stretch in stretches[..result.counts.stretches] { stretch.start_time < stretch.end_time }
  }

  // They last until the last sample.
  claim if succeeds {
    if stretches[..result.counts.stretches].last() is some(last) {
      identical(last.end_time, F64(result.counts.samples - 1) * request.period)
    } else {
      duration is not none or result.counts.samples == 2
    }
  }

  // The deviation that's reported covers every span of every leg's curve.
  claim if succeeds {
    path = Route.of_request(request, clearance)
    every i, (first, last) in leg_ends(path) {
      every span in Curve.of_leg(path, first, last, i == 0 and request.start_speed > 0.0).spans {
        span.deviation <= result.max_deviation
      }
    }
  }

  // With no clearance, it's within any bound that all the legs' allowances are.
  claim if succeeds and clearance is none {
    path = Route.of_request(request, clearance)
    every bound: F64 {
      is_enough = bound >= 0.0
        and every (first, last) in leg_ends(path) { leg_allowance(path, first, last) <= bound }

      if is_enough { result.max_deviation <= bound }
    }
  }

  // With a clearance, it's no more than that, and the samples follow the path in order within it.
  claim if succeeds and clearance is some(given) {
    result.max_deviation <= given
      and rules.follows_path(
        request,
        positions[..result.counts.samples * joints],
        result.max_deviation,
      )
  }

  // A bad clearance is always refused, and no other is called bad.
  claim if is_bad_clearance { fails }
  claim if fails :bad_clearance { is_bad_clearance }

  // So is a bad duration.
  claim if is_bad_duration { fails }
  claim if fails :bad_duration { is_bad_duration }

  // The last sample is at the whole number of periods that's nearest to the duration.
  claim if succeeds and duration is some(seconds) {
    F64(result.counts.samples - 1) == (seconds / request.period).round()
  }

  // With no duration, the motion has the periods of the fastest schedule. A duration is refused as
  // too short just when it rounds to fewer, and the refusal names their time.
  claim if not is_bad_duration and Route.of_request(request, clearance) returns path {
    if Schedule.of_route(path, request) returns fastest {
      least = fastest.sample_count() - 1
      if duration is some(seconds) and (seconds / request.period).round() < F64(least) {
        fails :duration_too_short(named) and identical(named, F64(least) * request.period)
      } else {
        never fails :duration_too_short(_)
      }
    }
  }

  claim if succeeds and duration is none {
    fastest = Schedule.of_route(Route.of_request(request, clearance), request)
    result.counts.samples == fastest.sample_count()
  }

  // No duration is too long for a start from rest.
  claim if fails :duration_too_long(_) { duration is not none and request.start_speed > 0.0 }

  route = Route.of_request(request, clearance, duration)
  var schedule = Schedule.of_route(route, request)
  if duration is some(seconds) { schedule = schedule.slowed_to(seconds, request) }
  prove schedule.legs.size == leg_ends(route).size and every i, (first, last) in leg_ends(route) {
    identical(
      schedule.legs[i].curve(),
      Curve.of_leg(route, first, last, i == 0 and request.start_speed > 0.0).spans,
    )
  }

  prove every i, (first, last) in leg_ends(route) {
    is_within_allowance(schedule.legs[i].curve(), route, first, last)
  }

  named = naming.find(schedule, request.limits, request.period)
  counts = Counts { samples: schedule.sample_count(), stretches: named.size }
  prove counts.samples * joints <= 100_000_000
  room = min(positions.size, min(velocities.size, accelerations.size))
  if counts.samples > room / route.joint_count or counts.stretches > stretches.size {
    fail :no_room(counts)
  }

  max_deviation = schedule.max_deviation()
  if max_deviation.is_nan() { fail :out_of_range }

  // The outputs aren't touched until nothing more can go wrong.
  states = sampling.sample(schedule, route, request.period)
  check.approve(states, request, clearance, max_deviation)
  for at, state in states {
    positions[at] = state.position
    velocities[at] = state.velocity
    accelerations[at] = state.acceleration
  }

  prove identical(positions[..counts.samples * joints], states.map(state => state.position))
  prove identical(velocities[..joints], states[..joints].map(state => state.velocity))

  prove waypoint_count == route.waypoint_count
  prove every number, leg in schedule.legs {
    sample = sampling.ticks(schedule.legs[..number])
    0 <= sample < counts.samples
      and (leg.start_speed != 0.0
        or rules.rests_at(request, positions, velocities, sample, leg.first_waypoint))
  }

  stretches[..named.size].copy_from(named)
  Summary { counts, max_deviation }
}

// Calls `time_path_with`, with no clearance and no duration.
export fn time_path(
  request: Request,
  edit positions: [F64],
  edit velocities: [F64],
  edit accelerations: [F64],
  edit stretches: [Stretch],
) -> Summary fails Refusal {
  time_path_with(
    request,
    none,
    none,
    edit positions,
    edit velocities,
    edit accelerations,
    edit stretches,
  )
}

// Calls `time_path_with`, with a clearance and no duration.
export fn time_path_within(
  request: Request,
  clearance: F64,
  edit positions: [F64],
  edit velocities: [F64],
  edit accelerations: [F64],
  edit stretches: [Stretch],
) -> Summary fails Refusal {
  time_path_with(
    request,
    clearance,
    none,
    edit positions,
    edit velocities,
    edit accelerations,
    edit stretches,
  )
}

// Says what a refusal means, in English.
export fn describe(refusal: Refusal) -> Text { refusal.text() }
