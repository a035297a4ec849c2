// Finds a few straight lines that stand for all of a leg's, which leaves out its noise.
//
// A line *follows* some waypoints if a point that goes along it, never backward, can come within
// a tolerance of each in turn. It's then as near to the straight lines between them, too.
//
// Waypoints are given here by their indexes among the leg's distinct ones.

import ./span { Span, joins }
import ./waypoints { Distinct }

// The lines may stray by this share of the reach. The rest is for cutting their corners.
const line_share = 0.5

// Returns lines that are within `reach` of a leg. If one will do, it has no corners to leave room
// for. It has no length if the leg comes back to where it began.
pub fn from_rest(leg: Distinct, reach: F64) -> List<Span> {
  require leg.numbers.size > 1
  claim every line in result { line.cubics.size == leg.route.joint_count }
  claim leg.is_joined_by(result)

  last = leg.last_index()
  whole = leg.line(leg.angles(0), 0, last)
  if follows(whole, leg, 0, last, reach) { return [measured(whole, leg, 0, last, reach)] }

  var lines = List<Span>()
  add_lines(edit lines, leg, leg.angles(0), 0, line_share * reach)
  lines
}

// Returns lines that are within `reach` of a leg, the first of which heads for the next waypoint.
pub fn from_moving(leg: Distinct, reach: F64) -> List<Span> {
  require leg.numbers.size > 1
  claim every line in result { line.cubics.size == leg.route.joint_count }
  claim leg.is_joined_by(result)

  (heading, tolerance) = (leg.line(leg.angles(0), 0, 1), line_share * reach)
  if leg.last_index() == 1 { return [measured(heading, leg, 0, 1, tolerance)] }

  (length, next) = lead_in(leg, heading, tolerance)
  extended = Span { ..heading, to_waypoint: leg.numbers[next], length }
  var lead = measured(extended, leg, 0, next, tolerance)
  end = lead.cubics.map(cubic => cubic.angle_at(length))
  lead.deviation = max(lead.deviation, gap(end, leg.angles(next)))

  var lines: List<Span> = [lead]
  add_lines(edit lines, leg, end, next, tolerance)
  lines
}

// Returns how far a leg's first line can carry on while it follows the path, and the waypoint that
// it then ends near. It doesn't end at that, so it takes at most half of the waypoints, and leaves
// the rest for coming back.
fn lead_in(leg: Distinct, heading: Span, tolerance: F64) -> (F64, Size) {
  require leg.last_index() > 1, heading.cubics.size == leg.route.joint_count
  claim 0 < result.1 < leg.last_index()

  // Even if the path turns at once, the arm may carry on by the tolerance. On a leg that's shorter
  // than that, it would only have to come back.
  room = min(tolerance, leg.lines().sum(line => line.length) / 2.0)

  ray = Span { ..heading, length: F64.infinity() }
  var along = max(heading.length, room), to: Size = 1
  while to < leg.numbers.size / 2 {
    along = first_near(ray, along, leg.angles(to + 1), tolerance) else break
    to += 1
  }

  // It's better to end beside that waypoint than at the first place that's near enough.
  angles = leg.angles(to)
  var beside = 0.0
  for joint, cubic in ray.cubics { beside += cubic.slope * (angles[joint] - cubic.angle) }
  length = first_near(ray, max(along, beside), angles, tolerance) else along
  (length, to)
}

// Adds lines that lead to the leg's end from `start`, which is near waypoint `first`.
fn add_lines(edit lines: List<Span>, leg: Distinct, start: [F64], first: Size, tolerance: F64) {
  spec origin = leg.numbers[0]
  spec is_joined = if first == 0 {
    (old lines).is_empty()
  } else {
    joins(old lines, origin, leg.numbers[first])
  }

  require first < leg.last_index(), start.size == leg.route.joint_count
  require every line in lines { line.cubics.size == leg.route.joint_count }
  claim every line in lines { line.cubics.size == leg.route.joint_count }
  claim if is_joined { leg.is_joined_by(lines) }

  var from = first
  while from < leg.last_index() {
    invariant if is_joined {
      if from == 0 { lines.is_empty() } else { joins(lines, origin, leg.numbers[from]) }
    }

    decreases leg.last_index() - from

    angles = if from == first { start } else { leg.angles(from) }
    to = furthest(leg, angles, from, tolerance)
    line = measured(leg.line(angles, from, to), leg, from, to, tolerance)

    // A line with no length has no direction, so the one before it stands for its waypoints too.
    if line.length == 0.0 and edit lines.last() is some(before) {
      before.to_waypoint = line.to_waypoint
      before.deviation = max(before.deviation, line.deviation)
    } else {
      lines.push(line)
    }

    from = to
  }
}

// Returns a waypoint that a line from `start` can follow the path to, and no further. The stride
// doubles until it's too long, and is then halved, so a line over n waypoints costs n log n.
fn furthest(leg: Distinct, start: [F64], from: Size, tolerance: F64) -> Size {
  require from < leg.last_index(), start.size == leg.route.joint_count
  claim from < result <= leg.last_index()

  var good = from + 1, bad = leg.numbers.size
  while bad - good > 1 {
    decreases bad - good

    to = good + min(good - from, (bad - good) / 2)
    if follows(leg.line(start, from, to), leg, from, to, tolerance) { good = to } else { bad = to }
  }

  good
}

// Says whether a line follows the waypoints between `from` and `to`.
fn follows(line: Span, leg: Distinct, from: Size, to: Size, tolerance: F64) -> Bool {
  require from < to <= leg.last_index(), line.cubics.size == leg.route.joint_count

  var along = 0.0
  for index in from + 1..to {
    along = first_near(line, along, leg.angles(index), tolerance) else return false
  }

  true
}

// Returns the first place on a line, from `along` onward, that's within `tolerance` of the angles.
fn first_near(line: Span, along: F64, angles: [F64], tolerance: F64) -> F64? {
  require line.cubics.size == angles.size

  var low = along, high = line.length
  for joint, cubic in line.cubics {
    away = angles[joint] - cubic.angle
    if cubic.slope == 0.0 {
      if away.abs() > tolerance { return none }
    } else {
      (one, other) = ((away - tolerance) / cubic.slope, (away + tolerance) / cubic.slope)
      (low, high) = (max(low, min(one, other)), min(high, max(one, other)))
    }
  }

  if low <= high { low } else { none }
}

// Gives a line its deviation, which is nearly the least tolerance within which it still follows.
fn measured(take line: Span, leg: Distinct, from: Size, to: Size, tolerance: F64) -> Span {
  require from < to <= leg.last_index(), line.cubics.size == leg.route.joint_count

  start_gap = gap(line.cubics.map(cubic => cubic.angle), leg.angles(from))
  if follows(line, leg, from, to, start_gap) { return Span { ..line, deviation: start_gap } }

  // A tolerance may be of any size, so this halves the range of its logarithm.
  var low = max(start_gap, F64.epsilon()), high = tolerance
  for _ in 0..14 {
    middle = low.sqrt() * high.sqrt()
    if follows(line, leg, from, to, middle) { high = middle } else { low = middle }
  }

  Span { ..line, deviation: high }
}

// Returns the most that any joint differs by.
fn gap(angles: [F64], others: [F64]) -> F64 {
  require angles.size == others.size

  var greatest = 0.0
  for joint, angle in angles { greatest = max(greatest, (others[joint] - angle).abs()) }
  greatest
}
