// Fits a cubic spline through a leg's waypoints, which is its curve if there's no clearance.
//
// Its distances are those along the straight lines between the waypoints. Where a short line meets
// a long one, a spline holds the short one's direction far into the long one. So wherever it strays
// by more than the leg's allowance, it's made to pass through more points of the lines.

import ./span { Cubic, Span, joins }
import ./waypoints { Distinct }

// Returns a leg's spline, which is empty if the arm doesn't move. At both ends it's directed along
// the straight line to the neighboring waypoint.
pub fn fit(leg: Distinct) -> List<Span> {
  claim every span in result { span.cubics.size == leg.route.joint_count }
  claim if leg.numbers.size > 1 { leg.is_joined_by(result) }
  claim are_measured(result)

  // No span strays beyond the leg's allowance. One that has overflowed gives NaN, and is refused
  // when it's timed.
  claim every span in result { not span.deviation > allowance(leg.lines()) }

  lines = leg.lines()
  allowed = allowance(lines)
  spans = smoothed(lines, leg.route.joint_count)
  if not spans.any(span => span.deviation > allowed) { return spans }

  // Few legs get this far, so it's faster to find the lines again than to keep a copy of them.
  tighten(leg.lines(), leg.route.joint_count, allowed)
}

// Halving a span can push the next one over the allowance, and so on down the leg, at the cost of a
// fit for each. So the spans that are over this share of it are all halved at once.
const halving_share = 0.75

// Returns a spline that's within `allowed` of the lines, by halving those that it strays from.
fn tighten(take lines: List<Span>, joint_count: Size, allowed: F64) -> List<Span> {
  spec first = if (old lines).first() is some(line) { line.from_waypoint } else { 0 }
  spec last = if (old lines).last() is some(line) { line.to_waypoint } else { 0 }

  require every line in lines { line.cubics.size == joint_count }
  require not allowed < 0.0
  claim every span in result {
    span.cubics.size == joint_count and not span.deviation > allowed
  }

  claim are_measured(result)
  claim if joins(old lines, first, last) { joins(result, first, last) }

  near = halving_share * allowed
  prove allowed.is_nan() or near <= allowed

  loop {
    // A span strays by no more than its length, so the halving soon ends. The proof only uses that
    // each pass adds a span.
    decreases Size.max_items() - lines.size

    spans = spline(lines, joint_count, allowed)
    if not spans.any(span => span.deviation > allowed) { return spans }

    var finer = List<Span>()
    for i, line in lines {
      invariant finer.size >= i + Int(any done in 0..i { spans[done].deviation > allowed })
      invariant i > 0 or finer.is_empty()
      invariant if i > 0 and joins(lines, first, last) {
        joins(finer, first, lines[i - 1].to_waypoint)
          and finer[finer.size - 1].from_waypoint == lines[i - 1].from_waypoint
      }

      if spans[i].deviation > near { finer.extend(halves(line)) } else { finer.push(line) }
    }

    lines = finer
  }
}

// A deviation that's less than this share of a span's length is only the rounding of its slopes.
const rounding_share = 1e-14

fn spline(lines: [Span], joint_count: Size, allowed: F64) -> List<Span> {
  require every line in lines { line.cubics.size == joint_count }
  claim result.size == lines.size and every span in result { span.cubics.size == joint_count }
  claim have_same_ends(result, lines) and are_measured(result)

  var spans = smoothed(lines, joint_count)

  // Over a huge span, rounding alone is more than the allowance, and it would take millions of
  // halves to mend that. Such a span is as good as straight already.
  for i, line in lines {
    if allowed < spans[i].deviation < rounding_share * line.length {
      spans[i] = Span { ..line, deviation: bulge(line.cubics, line.length) }
    }
  }

  spans
}

// Bends the lines into the spline that passes through their ends.
fn smoothed(take lines: List<Span>, joint_count: Size) -> List<Span> {
  require every line in lines { line.cubics.size == joint_count }
  claim every span in result { span.cubics.size == joint_count }
  claim have_same_ends(result, old lines) and are_measured(result)

  for joint in 0..joint_count { smooth(edit lines, joint) }
  for edit span in lines { span.deviation = bulge(span.cubics, span.length) }
  lines
}

// Returns an angle that no cubic strays beyond, from the straight line between its own ends.
fn bulge(cubics: [Cubic], length: F64) -> F64 {
  // A cubic's distance from that line is t * (1 - t) * length times a blend of how far its two end
  // slopes are from the line's, where t goes from 0 to 1.
  var turn = 0.0
  for cubic in cubics {
    straight = cubic.slope + length * (cubic.bend / 2.0 + length * cubic.twist / 6.0)
    turn = max(turn, max((cubic.slope - straight).abs(), (cubic.slope_at(length) - straight).abs()))
  }

  turn * length / 4.0
}

// Says that each span's deviation is the one that its cubics give.
pub spec fn are_measured(spans: [Span]) -> Bool {
  every span in spans { identical(span.deviation, bulge(span.cubics, span.length)) }
}

spec fn have_same_ends(spans: [Span], others: [Span]) -> Bool {
  spans.size == others.size and every i, span in spans {
    span.from_waypoint == others[i].from_waypoint and span.to_waypoint == others[i].to_waypoint
  }
}

// Cuts a straight span in two. Both keep its slopes, which their rounded ends would only blur.
fn halves(line: Span) -> [Span; 2] {
  length = line.length / 2.0
  onward = line.cubics.map(cubic => Cubic { ..cubic, angle: cubic.angle_at(length) })
  [Span { ..line, length }, Span { ..line, length, cubics: onward }]
}

// Returns how far a joint may stray from a leg's straight lines.
pub fn allowance(lines: [Span]) -> F64 {
  require every i in 1..lines.size { lines[i].cubics.size == lines[i - 1].cubics.size }
  claim not result < 0.0

  var greatest = 0.0
  for i in 1..lines.size { greatest = max(greatest, offset(lines[i - 1], lines[i])) }
  greatest + 1e-9
}

// Returns the distance of the waypoint where two straight spans meet, from the segment between
// their other ends.
fn offset(before: Span, after: Span) -> F64 {
  require before.cubics.size == after.cubics.size

  // This measures from the segment's start, in a unit that keeps the squares from overflowing.
  unit = before.length + after.length
  (first, second) = (before.length / unit, after.length / unit)
  var along = 0.0, square = 0.0
  for joint, cubic in before.cubics {
    waypoint = first * cubic.slope
    end = waypoint + second * after.cubics[joint].slope
    along += waypoint * end
    square += end * end
  }

  // The nearest point is this share of the way along. If the arm comes straight back, it's the only
  // point.
  share = if square > 0.0 { (along / square).clamp(0.0, 1.0) } else { 0.0 }
  var sum = 0.0
  for joint, cubic in before.cubics {
    away = (1.0 - share) * first * cubic.slope - share * second * after.cubics[joint].slope
    sum += away * away
  }

  unit * sum.sqrt()
}

// Bends one joint's straight lines so that its slope and its bend are continuous. The slopes at the
// waypoints solve a tridiagonal system, by elimination forward and substitution backward.
fn smooth(edit spans: [Span], joint: Size) {
  require every span in spans { joint < span.cubics.size }
  claim every i in 0..spans.size { spans[i].cubics.size == (old spans)[i].cubics.size }
  claim have_same_ends(spans, old spans)

  if spans.is_empty() { return }

  // After elimination, the slope where span i starts is `slopes[i] - couplings[i] * the next one`.
  var slopes: List<F64> = [spans[0].cubics[joint].slope], couplings: List<F64> = [0.0]
  for i in 1..spans.size {
    (before, after) = (spans[i - 1].length, spans[i].length)
    target =
      3.0 * (after * spans[i - 1].cubics[joint].slope + before * spans[i].cubics[joint].slope)
    pivot = 2.0 * (before + after) - after * couplings[i - 1]
    slopes.push((target - after * slopes[i - 1]) / pivot)
    couplings.push(before / pivot)
  }

  var end_slope = spans[spans.size - 1].cubics[joint].slope
  for i in reverse 0..spans.size {
    start_slope = slopes[i] - couplings[i] * end_slope
    length = spans[i].length
    bend_to(edit spans[i].cubics[joint], start_slope, end_slope, length)
    end_slope = start_slope
  }
}

// Turns a straight line into the cubic that has the same ends, and the given slopes there.
fn bend_to(edit line: Cubic, start_slope: F64, end_slope: F64, length: F64) {
  (start_turn, end_turn) = (start_slope - line.slope, end_slope - line.slope)
  line.slope = start_slope
  line.bend = -(4.0 * start_turn + 2.0 * end_turn) / length
  line.twist = 6.0 * (start_turn + end_turn) / (length * length)
}
