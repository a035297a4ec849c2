// Finds a few straight lines that stand for all of a leg's, which leaves out its noise.
//
// A line *follows* some waypoints if a point that goes along it, never backward, can come within
// a tolerance of each in turn. It's then as near to the straight lines between them, too.
//
// The route that's given here is just one leg, and has no repeats.

import ./request { Route }
import ./span { Cubic, Span, joins }

// The lines may stray by this share of the reach. The rest is for cutting their corners.
const line_share = 0.5

// Returns lines that are within `reach` of a leg. If one will do, it has no corners to leave room
// for. It has no length if the leg comes back to where it began.
pub fn from_rest(route: Route, reach: F64) -> List<Span> {
  require route.waypoint_count > 1
  claim every line in result { line.cubics.size == route.joint_count }
  claim joins(result, 0, route.waypoint_count - 1)

  last = route.waypoint_count - 1
  whole = chord(route, route.waypoint(0), 0, last)
  if follows(whole, route, reach) { return [measured(whole, route, reach)] }

  var lines = List<Span>()
  add_lines(edit lines, route, route.waypoint(0), 0, last, line_share * reach)
  lines
}

// Returns lines that are within `reach` of a leg, the first of which heads for the next waypoint.
pub fn from_moving(route: Route, reach: F64) -> List<Span> {
  require route.waypoint_count > 1
  claim every line in result { line.cubics.size == route.joint_count }
  claim joins(result, 0, route.waypoint_count - 1)

  (last, tolerance) = (route.waypoint_count - 1, line_share * reach)
  path = List.filled_by(last, from => chord(route, route.waypoint(from), from, from + 1))
  heading = path[0]
  if last == 1 { return [measured(heading, route, tolerance)] }

  // Even if the path turns at once, the arm may carry on by the tolerance. On a leg that's shorter
  // than that, it would only have to come back.
  room = min(tolerance, path.sum(line => line.length) / 2.0)
  var lead = measured(lead_in(route, heading, last, room, tolerance), route, tolerance)
  (end, next) = (lead.cubics.map(cubic => cubic.angle_at(lead.length)), lead.to_waypoint)
  lead.deviation = max(lead.max_deviation(), gap(end, route.waypoint(next)))

  var lines: List<Span> = [lead]
  add_lines(edit lines, route, end, next, last, tolerance)
  lines
}

// Extends a leg's first line to `room`, and on for as long as it follows the path. It ends near a
// waypoint and not at it, so it takes at most half of them, and leaves the rest for coming back.
fn lead_in(route: Route, heading: Span, last: Size, room: F64, tolerance: F64) -> Span {
  require heading.from_waypoint < heading.to_waypoint < last < route.waypoint_count
  require heading.cubics.size == route.joint_count
  claim result.cubics.size == route.joint_count
  claim result.from_waypoint == heading.from_waypoint < result.to_waypoint < last

  ray = Span { ..heading, length: F64.infinity() }
  var along = max(heading.length, room), to = heading.to_waypoint
  while to < heading.to_waypoint + (last - heading.to_waypoint) / 2 {
    along = first_near(ray, along, route.waypoint(to + 1), tolerance) else break
    to += 1
  }

  // It's better to end beside that waypoint than at the first place that's near enough.
  angles = route.waypoint(to)
  var beside = 0.0
  for joint, cubic in ray.cubics { beside += cubic.slope * (angles[joint] - cubic.angle) }
  length = first_near(ray, max(along, beside), angles, tolerance) else along
  Span { ..heading, to_waypoint: to, length }
}

// Adds lines that lead to waypoint `last` from `start`, which is near waypoint `first`.
fn add_lines(
  edit lines: List<Span>,
  route: Route,
  start: [F64],
  first: Size,
  last: Size,
  tolerance: F64,
) {
  spec origin = if (old lines).first() is some(line) { line.from_waypoint } else { first }
  spec is_joined = (old lines).is_empty() or joins(old lines, origin, first)

  require first < last < route.waypoint_count, start.size == route.joint_count
  require every line in lines { line.cubics.size == route.joint_count }
  claim every line in lines { line.cubics.size == route.joint_count }
  claim if is_joined { joins(lines, origin, last) }

  var from = first
  while from < last {
    invariant if is_joined {
      if lines.is_empty() { from == first == origin } else { joins(lines, origin, from) }
    }

    decreases last - from

    angles = if from == first { start } else { route.waypoint(from) }
    to = furthest(route, angles, from, last, tolerance)
    line = measured(chord(route, angles, from, to), route, tolerance)

    // A line with no length has no direction, so the one before it stands for its waypoints too.
    if line.length == 0.0 and edit lines.last() is some(before) {
      before.to_waypoint = to
      before.deviation = max(before.max_deviation(), line.max_deviation())
    } else {
      lines.push(line)
    }

    from = to
  }
}

// Returns a waypoint that a line from `start` can follow the path to, and no further. The stride
// doubles until it's too long, and is then halved, so a line over n waypoints costs n log n.
fn furthest(route: Route, start: [F64], from: Size, last: Size, tolerance: F64) -> Size {
  require from < last < route.waypoint_count, start.size == route.joint_count
  claim from < result <= last

  var good = from + 1, bad = last + 1
  while bad - good > 1 {
    invariant from < good < bad <= last + 1
    decreases bad - good

    to = good + min(good - from, (bad - good) / 2)
    if follows(chord(route, start, from, to), route, tolerance) { good = to } else { bad = to }
  }

  good
}

// Returns the line from `start`, which stands for waypoint `from`, to waypoint `to`.
fn chord(route: Route, start: [F64], from: Size, to: Size) -> Span {
  require to < route.waypoint_count, start.size == route.joint_count

  changes = List.filled_by(start.size, joint => route.waypoint(to)[joint] - start[joint])
  length = changes.sum(change => change * change).sqrt()
  cubics = List.filled_by(start.size, joint => {
    slope = if length == 0.0 { 0.0 } else { changes[joint] / length }
    Cubic { angle: start[joint], slope, bend: 0.0, twist: 0.0 }
  })

  Span { from_waypoint: from, to_waypoint: to, length, cubics }
}

// Says whether a line follows the waypoints between its two ends.
fn follows(line: Span, route: Route, tolerance: F64) -> Bool {
  require line.to_waypoint < route.waypoint_count, line.cubics.size == route.joint_count

  var along = 0.0
  for number in line.from_waypoint + 1..line.to_waypoint {
    along = first_near(line, along, route.waypoint(number), tolerance) else return false
  }

  true
}

// Returns the first place on a line, from `along` onward, that's within `tolerance` of the angles.
fn first_near(line: Span, along: F64, angles: [F64], tolerance: F64) -> F64? {
  require line.cubics.size == angles.size

  var low = along, high = line.length
  for joint, cubic in line.cubics {
    away = angles[joint] - cubic.angle
    if cubic.slope == 0.0 {
      if away.abs() > tolerance { return none }
    } else {
      (one, other) = ((away - tolerance) / cubic.slope, (away + tolerance) / cubic.slope)
      (low, high) = (max(low, min(one, other)), min(high, max(one, other)))
    }
  }

  if low <= high { low } else { none }
}

// Gives a line its deviation, which is nearly the least tolerance within which it still follows.
fn measured(take line: Span, route: Route, tolerance: F64) -> Span {
  require line.from_waypoint < line.to_waypoint < route.waypoint_count
  require line.cubics.size == route.joint_count

  start_gap = gap(line.cubics.map(cubic => cubic.angle), route.waypoint(line.from_waypoint))
  if follows(line, route, start_gap) { return Span { ..line, deviation: start_gap } }

  // A tolerance may be of any size, so this halves the range of its logarithm.
  var low = max(start_gap, F64.epsilon()), high = tolerance
  for _ in 0..14 {
    middle = low.sqrt() * high.sqrt()
    if follows(line, route, middle) { high = middle } else { low = middle }
  }

  Span { ..line, deviation: high }
}

// Returns the most that any joint differs by.
fn gap(angles: [F64], others: [F64]) -> F64 {
  require angles.size == others.size

  var greatest = 0.0
  for joint, angle in angles { greatest = max(greatest, (others[joint] - angle).abs()) }
  greatest
}
