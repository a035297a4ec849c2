// Fits a smooth curve through the waypoints, for a request that gives no clearance.
//
// The stops divide the path into legs. Each leg gets a cubic spline of its own, so the path may
// have a corner at a stop, and nowhere else. A place on a spline is given by the distance along the
// straight lines between its waypoints, and slopes and bends are derivatives by that distance.
//
// Where a short line meets a long one, a spline holds the short one's direction far into the long
// one. So wherever it strays by more than the leg's allowance, it's made to pass through more
// points of the lines.

import ./request { Route }

// One joint's angle over a span, by its value and derivatives at the span's start.
pub data Cubic { angle: F64, slope: F64, bend: F64, twist: F64 }

pub fn Cubic.angle_at(self, at: F64) -> F64 {
  @angle + at * (@slope + at * (@bend / 2.0 + at * @twist / 6.0))
}

pub fn Cubic.slope_at(self, at: F64) -> F64 { @slope + at * (@bend + at * @twist / 2.0) }

pub fn Cubic.bend_at(self, at: F64) -> F64 { @bend + at * @twist }

// The curve from one waypoint to a later one, or a part of that, with a cubic for each joint.
pub data Span {
  from_waypoint: Size,
  to_waypoint: Size,
  length: F64,
  cubics: List<Cubic>,
  // How far it may be from the path, if it was made within a clearance. A spline's span has none,
  // since both of its ends are on the straight line between its waypoints.
  deviation: F64? = none,
}

pub fn Span.is_in_clearance(self) -> Bool { @deviation is not none }

// Returns an angle that no joint strays beyond, from the straight lines between the waypoints.
pub fn Span.max_deviation(self) -> F64 {
  if @deviation is some(bound) { return bound }

  // A cubic's distance from the line between its ends is t * (1 - t) * length times a blend of how
  // far its two end slopes are from the line's, where t goes from 0 to 1.
  var turn = 0.0
  for cubic in @cubics {
    straight = cubic.slope + @length * (cubic.bend / 2.0 + @length * cubic.twist / 6.0)
    turn =
      max(turn, max((cubic.slope - straight).abs(), (cubic.slope_at(@length) - straight).abs()))
  }

  turn * @length / 4.0
}

// Waypoints that are closer than this many radians count as one. The direction between two such is
// only rounding noise, and a spline that followed it would swing far from the path.
const same_place = 1e-9

// Returns the numbers of the first and last waypoint of each leg. Each leg starts where the one
// before it ends, and the arm moves on all of them.
pub fn leg_ends(route: Route) -> List<(Size, Size)> {
  claim every ends in result { ends.0 < ends.1 < route.waypoint_count }
  claim every i, ends in result { ends.0 == reached(result[..i]) }
  claim every ends in result { moves(route, ends.0, ends.1) }

  // No leg runs through a stop, other than a repeat of its start. Once the legs are done, so is the
  // path.
  claim every ends in result {
    every stop in route.stops {
      if ends.0 <= stop < ends.1 { route.is_repeat(ends.0, stop) }
    }
  }

  claim every stop in route.stops {
    if stop >= reached(result) { route.is_repeat(reached(result), stop) }
  }

  claim route.is_repeat(reached(result), route.waypoint_count - 1)

  var is_stop = List.filled(route.waypoint_count, false)
  for stop in route.stops { is_stop[stop] = true }
  is_stop[route.waypoint_count - 1] = true

  var ends = List<(Size, Size)>(), first: Size = 0, previous_stop: Size = 0
  for last in 1..route.waypoint_count {
    invariant first == reached(ends) and first <= previous_stop < last
    invariant every stop in first..last {
      if is_stop[stop] { route.is_repeat(first, stop) }
    }

    if not is_stop[last] { continue }

    // A stop at a repeat of the one before needs no leg. But near repeats can add up, so it also
    // has to be a repeat of the waypoint at which the arm is resting.
    is_repeat = arrival(route, previous_stop, last) == previous_stop
    if not (is_repeat and is_same_place(route, first, last)) {
      ends.push((first, last))
      first = last
    }

    previous_stop = last
  }

  ends
}

// Returns the waypoint at which some legs leave the arm.
pub spec fn reached(legs: [(Size, Size)]) -> Int {
  if legs.last() is some(ends) { ends.1 } else { 0 }
}

// Says that a leg is more than the repeats of its last waypoint.
pub spec fn moves(route: Route, first: Int, last: Int) -> Bool {
  0 <= first <= last < route.waypoint_count
    and any number in first..last { not is_same_place(route, number, last) }
}

// Says that spans lead from one waypoint to another, in order and with no gap.
pub spec fn joins(spans: [Span], first: Int, last: Int) -> Bool {
  spans.size > 0
    and spans[0].from_waypoint == first
    and spans[spans.size - 1].to_waypoint == last
    and (every span in spans { span.from_waypoint < span.to_waypoint <= last })
    and every i in 1..spans.size { follows(spans[i - 1], spans[i]) }
}

pub spec fn follows(before: Span, after: Span) -> Bool {
  before.from_waypoint <= after.from_waypoint <= before.to_waypoint <= after.to_waypoint
}

pub spec fn have_same_ends(spans: [Span], others: [Span]) -> Bool {
  spans.size == others.size and every i, span in spans {
    span.from_waypoint == others[i].from_waypoint and span.to_waypoint == others[i].to_waypoint
  }
}

// Returns the first of the repeats that lead up to waypoint `last`, looking back as far as `first`.
fn arrival(route: Route, first: Size, last: Size) -> Size {
  require first <= last < route.waypoint_count
  claim first <= result <= last
  claim (result > first) == moves(route, first, last)

  var number = last
  while number > first and is_same_place(route, number - 1, last) { number -= 1 }
  number
}

fn is_same_place(route: Route, one: Size, other: Size) -> Bool {
  require one < route.waypoint_count, other < route.waypoint_count
  claim if result { route.is_repeat(one, other) }

  distance(route, one, other) < same_place
}

// Returns the spline from waypoint `first` to waypoint `last`, which is empty if the arm doesn't
// move. At both ends it's directed along the straight line to the neighboring waypoint.
pub fn fit(route: Route, first: Size, last: Size) -> List<Span> {
  require first <= last < route.waypoint_count
  claim every span in result { span.cubics.size == route.joint_count }

  claim if moves(route, first, last) { joins(result, first, last) }

  // No span strays beyond the leg's allowance. One that has overflowed gives NaN, and is refused
  // when it's timed.
  claim every span in result { not span.max_deviation() > leg_allowance(route, first, last) }

  var spans = straight_spans(route, first, last)
  allowed = allowance(spans)
  for joint in 0..route.joint_count { smooth(edit spans, joint) }
  if not spans.any(span => span.max_deviation() > allowed) { return spans }

  // Few legs get this far, so it's faster to find the lines again than to keep a copy of them.
  tighten(straight_spans(route, first, last), route.joint_count, allowed)
}

// Only claims call this.
pub fn leg_allowance(route: Route, first: Size, last: Size) -> F64 {
  require first <= last < route.waypoint_count

  allowance(straight_spans(route, first, last))
}

// Halving a span can push the next one over the allowance, and so on down the leg, at the cost of a
// fit for each. So the spans that are over this share of it are all halved at once.
const halving_share = 0.75

// Returns a spline that's within `allowed` of the lines, by halving those that it strays from.
fn tighten(take lines: List<Span>, joint_count: Size, allowed: F64) -> List<Span> {
  spec first = if (old lines).first() is some(line) { line.from_waypoint } else { 0 }
  spec last = if (old lines).last() is some(line) { line.to_waypoint } else { 0 }

  require every line in lines { line.cubics.size == joint_count }
  require not allowed < 0.0
  claim every span in result {
    span.cubics.size == joint_count and not span.max_deviation() > allowed
  }

  claim if joins(old lines, first, last) { joins(result, first, last) }

  near = halving_share * allowed
  prove allowed.is_nan() or near <= allowed

  loop {
    // A span strays by no more than its length, so the halving soon ends. The proof only uses that
    // each pass adds a span.
    decreases Size.max_items() - lines.size

    spans = spline(lines, joint_count, allowed)
    if not spans.any(span => span.max_deviation() > allowed) { return spans }

    var finer = List<Span>()
    for i, line in lines {
      invariant finer.size >= i + Int(any done in 0..i { spans[done].max_deviation() > allowed })
      invariant i > 0 or finer.is_empty()
      invariant if i > 0 and joins(lines, first, last) {
        joins(finer, first, lines[i - 1].to_waypoint)
          and finer[finer.size - 1].from_waypoint == lines[i - 1].from_waypoint
      }

      if spans[i].max_deviation() > near { finer.extend(line.halves()) } else { finer.push(line) }
    }

    lines = finer
  }
}

// A deviation that's less than this share of a span's length is only the rounding of its slopes.
const rounding_share = 1e-14

fn spline(lines: [Span], joint_count: Size, allowed: F64) -> List<Span> {
  require every line in lines { line.cubics.size == joint_count }
  claim result.size == lines.size and every span in result { span.cubics.size == joint_count }
  claim have_same_ends(result, lines)

  var spans = copy lines
  for joint in 0..joint_count { smooth(edit spans, joint) }

  // Over a huge span, rounding alone is more than the allowance, and it would take millions of
  // halves to mend that. Such a span is as good as straight already.
  for i, line in lines {
    if allowed < spans[i].max_deviation() < rounding_share * line.length { spans[i] = line }
  }

  spans
}

// Cuts a straight span in two. Both keep its slopes, which their rounded ends would only blur.
fn Span.halves(self) -> [Span; 2] {
  length = @length / 2.0
  onward = @cubics.map(cubic => Cubic { ..cubic, angle: cubic.angle_at(length) })
  [Span { ..self, length }, Span { ..self, length, cubics: onward }]
}

// Returns how far a joint may stray from a leg's straight lines.
fn allowance(lines: [Span]) -> F64 {
  require every i in 1..lines.size { lines[i].cubics.size == lines[i - 1].cubics.size }
  claim not result < 0.0

  var greatest = 0.0
  for i in 1..lines.size { greatest = max(greatest, offset(lines[i - 1], lines[i])) }
  greatest + 1e-9
}

// Returns the distance of the waypoint where two straight spans meet, from the segment between
// their other ends.
fn offset(before: Span, after: Span) -> F64 {
  require before.cubics.size == after.cubics.size

  // This measures from the segment's start, in a unit that keeps the squares from overflowing.
  unit = before.length + after.length
  (first, second) = (before.length / unit, after.length / unit)
  var along = 0.0, square = 0.0
  for joint, cubic in before.cubics {
    waypoint = first * cubic.slope
    end = waypoint + second * after.cubics[joint].slope
    along += waypoint * end
    square += end * end
  }

  // The nearest point is this share of the way along. If the arm comes straight back, it's the only
  // point.
  share = if square > 0.0 { (along / square).clamp(0.0, 1.0) } else { 0.0 }
  var sum = 0.0
  for joint, cubic in before.cubics {
    away = (1.0 - share) * first * cubic.slope - share * second * after.cubics[joint].slope
    sum += away * away
  }

  unit * sum.sqrt()
}

fn straight_spans(route: Route, first: Size, last: Size) -> List<Span> {
  require first <= last < route.waypoint_count
  claim every span in result { span.cubics.size == route.joint_count }
  claim if moves(route, first, last) { joins(result, first, last) }

  numbers = Distinct.of_leg(route, first, last).numbers

  // With `filled_by`, the prover can't tell that this returns, which the claims on allowances need.
  var spans = List<Span>()
  for i in 0..numbers.size - 1 {
    invariant spans.size == i
    invariant every k, span in spans {
      span.from_waypoint == numbers[k] and span.to_waypoint == numbers[k + 1]
    }

    (from, to) = (numbers[i], numbers[i + 1])
    length = distance(route, from, to)
    cubics = List.filled_by(route.joint_count, joint => {
      angle = route.waypoint(from)[joint]
      Cubic { angle, slope: (route.waypoint(to)[joint] - angle) / length, bend: 0.0, twist: 0.0 }
    })

    spans.push(Span { from_waypoint: from, to_waypoint: to, length, cubics })
  }

  spans
}

// A leg's waypoints without their repeats. Every curve is made from these alone.
pub data Distinct {
  numbers: List<Size>,
  // No waypoint that's left out is further than this from the one that stands for it.
  spread: F64,
}

pub fn Distinct.of_leg(route: Route, first: Size, last: Size) -> Distinct {
  require first <= last < route.waypoint_count
  claim result.numbers.first() == first and every number in result.numbers { number <= last }
  claim every i in 0..result.numbers.size {
    every earlier in 0..i { result.numbers[earlier] < result.numbers[i] }
  }

  claim if moves(route, first, last) { result.numbers.size > 1 and result.numbers.last() == last }

  // The leg ends exactly at `last`, so the repeats that lead up to it are left out.
  end = arrival(route, first, last)

  var numbers: List<Size> = [first], spread = 0.0
  for next in first + 1..end {
    away = distance(route, numbers[numbers.size - 1], next)
    if away < same_place { spread = max(spread, away) } else { numbers.push(next) }
  }

  for repeat in end..last { spread = max(spread, distance(route, repeat, last)) }
  if end > first { numbers.push(last) }
  Distinct { numbers, spread }
}

fn distance(route: Route, from: Size, to: Size) -> F64 {
  require from < route.waypoint_count, to < route.waypoint_count
  claim if result < same_place {
    every joint, angle in route.waypoint(from) {
      (route.waypoint(to)[joint] - angle).abs() <= 1.01e-9
    }
  }

  var sum = 0.0
  for joint, angle in route.waypoint(from) {
    invariant not sum < 0.0
    invariant if sum.sqrt() < same_place {
      every done in 0..joint {
        (route.waypoint(to)[done] - route.waypoint(from)[done]).abs() <= 1.01e-9
      }
    }

    change = route.waypoint(to)[joint] - angle
    prove if (sum + change * change).sqrt() < same_place {
      sum.sqrt() < same_place and change.abs() <= 1.01e-9
    } by {
      short_parts(sum, change)
    }

    sum += change * change
  }

  sum.sqrt()
}

proof fn short_parts(sum: F64, change: F64) {
  require not sum < 0.0, (sum + change * change).sqrt() < same_place
  claim sum.sqrt() < same_place
  claim change.abs() <= 1.01e-9
}

// Bends one joint's straight lines so that its slope and its bend are continuous. The slopes at the
// waypoints solve a tridiagonal system, by elimination forward and substitution backward.
fn smooth(edit spans: [Span], joint: Size) {
  require every span in spans { joint < span.cubics.size }
  claim every i in 0..spans.size { spans[i].cubics.size == (old spans)[i].cubics.size }
  claim have_same_ends(spans, old spans)

  if spans.is_empty() { return }

  // After elimination, the slope where span i starts is `slopes[i] - couplings[i] * the next one`.
  var slopes: List<F64> = [spans[0].cubics[joint].slope], couplings: List<F64> = [0.0]
  for i in 1..spans.size {
    (before, after) = (spans[i - 1].length, spans[i].length)
    target =
      3.0 * (after * spans[i - 1].cubics[joint].slope + before * spans[i].cubics[joint].slope)
    pivot = 2.0 * (before + after) - after * couplings[i - 1]
    slopes.push((target - after * slopes[i - 1]) / pivot)
    couplings.push(before / pivot)
  }

  var end_slope = spans[spans.size - 1].cubics[joint].slope
  for i in reverse 0..spans.size {
    start_slope = slopes[i] - couplings[i] * end_slope
    length = spans[i].length
    spans[i].cubics[joint].bend_to(start_slope, end_slope, length)
    end_slope = start_slope
  }
}

// Turns a straight line into the cubic that has the same ends, and the given slopes there.
fn Cubic.bend_to(edit self, start_slope: F64, end_slope: F64, length: F64) {
  (start_turn, end_turn) = (start_slope - @slope, end_slope - @slope)
  @slope = start_slope
  @bend = -(4.0 * start_turn + 2.0 * end_turn) / length
  @twist = 6.0 * (start_turn + end_turn) / (length * length)
}
