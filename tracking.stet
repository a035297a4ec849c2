// The part of the last check that's for a clearance. It reads only the samples' positions and the
// request.
//
// Two searches match the samples with the path, each by taking the earliest match every time.

import ./request { Request }
import ./rules

// The point that's a share of the way from a waypoint to the next.
pub data Place { waypoint: Int, share: F64 }

// Says whether the samples follow the whole path in order, within `reach`.
pub fn follows_path(request: Request, positions: [F64], reach: F64) -> Bool {
  require request.limits.size > 0
  claim if result { rules.follows_path(request, positions, reach) }

  // The second part only matters at huge angles.
  slack = 1e-9 + 1e-14 * (request.waypoints.map(angle => angle.abs()).max() else 0.0)

  // The search rounds differently from the check of what it found, so it gets less of the slack.
  places = find_places(request, positions, reach + slack / 2.0)
  keeps_to(request, positions, places, reach + slack)
    and find_visits(request, positions, reach + slack) is not none
}

// Returns the earliest place that each sample could stand for, up to the first that has none.
fn find_places(request: Request, positions: [F64], reach: F64) -> List<Place> {
  require request.limits.size > 0

  joints = request.limits.size
  (samples, waypoints) = (positions.size / joints, request.waypoints.size / joints)
  var places = List<Place>(), waypoint = 0, share = 0.0
  while places.size < samples and waypoint < waypoints {
    decreases samples - places.size + waypoints - waypoint

    var highest = 1.0
    for joint in 0..joints {
      (from, to) = line_of(request, waypoint, joint)
      away = positions[places.size * joints + joint] - from

      // If the joint stands still on this line, these are infinite, and allow all of it or none.
      (one, other) = ((away - reach) / (to - from), (away + reach) / (to - from))
      (share, highest) = (max(share, min(one, other)), min(highest, max(one, other)))
    }

    if share <= highest {
      places.push(Place { waypoint, share })
    } else {
      (waypoint, share) = (waypoint + 1, 0.0)
    }
  }

  places
}

fn keeps_to(request: Request, positions: [F64], places: [Place], reach: F64) -> Bool {
  require request.limits.size > 0
  claim if result { rules.keeps_to(request, positions, places, reach) }

  joints = request.limits.size
  if places.size != positions.size / joints { return false }

  var before = Place { waypoint: 0, share: 0.0 }
  for sample, place in places {
    invariant sample == 0 or identical(before, places[sample - 1])
    invariant every i in 0..sample { rules.is_near(request, positions, i, places[i], reach) }
    invariant every i in 1..sample { rules.is_onward(places[i - 1], places[i]) }

    is_onward = place.waypoint > before.waypoint
      or (place.waypoint == before.waypoint and place.share >= before.share)
    is_on_path = 0 <= place.waypoint < request.waypoints.size / joints and 0.0 <= place.share <= 1.0
    if not (is_onward and is_on_path) { return false }

    for joint in 0..joints {
      (from, to) = line_of(request, place.waypoint, joint)
      away = positions[sample * joints + joint] - (from + place.share * (to - from))
      if not away.abs() <= reach { return false }
    }

    before = place
  }

  true
}

// Returns a joint's angles at a waypoint and at the next. The last waypoint leads to itself.
fn line_of(request: Request, waypoint: Size, joint: Size) -> (F64, F64) {
  require joint < request.limits.size, waypoint < request.waypoints.size / request.limits.size

  joints = request.limits.size
  next = min(waypoint + 1, request.waypoints.size / joints - 1)
  (request.waypoints[waypoint * joints + joint], request.waypoints[next * joints + joint])
}

// Returns the earliest sample at which the arm passes each waypoint in turn, if it passes them all.
fn find_visits(request: Request, positions: [F64], reach: F64) -> List<Int>? {
  require request.limits.size > 0
  claim if result is some(visits) { rules.passes_by(request, positions, visits, reach) }

  joints = request.limits.size
  (samples, waypoints) = (positions.size / joints, request.waypoints.size / joints)
  var visits = List<Int>(), sample = 0
  while visits.size < waypoints {
    decreases waypoints - visits.size + samples - sample

    if sample >= samples { return none }
    if is_passing(request, positions, sample, visits.size, reach) {
      visits.push(sample)
    } else {
      sample += 1
    }
  }

  visits
}

fn is_passing(
  request: Request,
  positions: [F64],
  sample: Size,
  waypoint: Size,
  reach: F64,
) -> Bool {
  require request.limits.size > 0, sample < positions.size / request.limits.size
  require waypoint < request.waypoints.size / request.limits.size
  claim if result {
    rules.is_passing(request, positions, sample, waypoint, reach)
  }

  joints = request.limits.size
  for joint, limits in request.limits {
    away = positions[sample * joints + joint] - request.waypoints[waypoint * joints + joint]
    if not away.abs() <= reach + limits.max_speed * request.period { return false }
  }

  true
}
