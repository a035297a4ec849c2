// Divides the waypoints into legs at the stops, and leaves out their repeats.

import ./request { Route }
import ./span { Cubic, Span, joins }

// Waypoints that are closer than this many radians count as one. The direction between two such is
// only rounding noise, and a spline that followed it would swing far from the path.
const same_place = 1e-9

// Returns the numbers of the first and last waypoint of each leg. Each leg starts where the one
// before it ends, and the arm moves on all of them.
pub fn leg_ends(route: Route) -> List<(Size, Size)> {
  claim every ends in result { ends.0 < ends.1 < route.waypoint_count }
  claim every i, ends in result { ends.0 == reached(result[..i]) }
  claim every ends in result { moves(route, ends.0, ends.1) }

  // No leg runs through a stop, other than a repeat of its start. Once the legs are done, so is the
  // path.
  claim every ends in result {
    every stop in route.stops {
      if ends.0 <= stop < ends.1 { route.is_repeat(ends.0, stop) }
    }
  }

  claim every stop in route.stops {
    if stop >= reached(result) { route.is_repeat(reached(result), stop) }
  }

  claim route.is_repeat(reached(result), route.waypoint_count - 1)

  var is_stop = List.filled(route.waypoint_count, false)
  for stop in route.stops { is_stop[stop] = true }
  is_stop[route.waypoint_count - 1] = true

  var ends = List<(Size, Size)>(), first: Size = 0, previous_stop: Size = 0
  for last in 1..route.waypoint_count {
    invariant first == reached(ends) and first <= previous_stop < last
    invariant every stop in first..last {
      if is_stop[stop] { route.is_repeat(first, stop) }
    }

    if not is_stop[last] { continue }

    // A stop at a repeat of the one before needs no leg. But near repeats can add up, so it also
    // has to be a repeat of the waypoint at which the arm is resting.
    is_repeat = arrival(route, previous_stop, last) == previous_stop
    if not (is_repeat and is_same_place(route, first, last)) {
      ends.push((first, last))
      first = last
    }

    previous_stop = last
  }

  ends
}

// Returns the waypoint at which some legs leave the arm.
pub spec fn reached(legs: [(Size, Size)]) -> Int {
  if legs.last() is some(ends) { ends.1 } else { 0 }
}

// Says that a leg is more than the repeats of its last waypoint.
pub spec fn moves(route: Route, first: Int, last: Int) -> Bool {
  0 <= first <= last < route.waypoint_count
    and any number in first..last { not is_same_place(route, number, last) }
}

// A leg's waypoints without their repeats. Every curve is made from these alone. An index counts
// just these, and a number counts all of the route's waypoints, as a span's ends do.
pub type Distinct {
  pub readonly route: Route,
  pub readonly numbers: List<Size>,
  // No waypoint that's left out is further than this from the one that stands for it.
  pub readonly spread: F64,
}
  claim @numbers.size > 0 and every number in @numbers { number < @route.waypoint_count }
  claim every i in 0..@numbers.size {
    every earlier in 0..i { @numbers[earlier] < @numbers[i] }
  }

pub fn Distinct.of_leg(route: Route, first: Size, last: Size) -> Distinct {
  require first <= last < route.waypoint_count
  claim identical(result.route, route) and result.numbers.size <= route.waypoint_count
  claim result.numbers.first() == first and every number in result.numbers { number <= last }
  claim if moves(route, first, last) { result.numbers.size > 1 and result.numbers.last() == last }

  // The leg ends exactly at `last`, so the repeats that lead up to it are left out.
  end = arrival(route, first, last)

  var numbers: List<Size> = [first], spread = 0.0
  for next in first + 1..end {
    invariant every number in numbers { number < next }

    away = distance(route.waypoint(numbers[numbers.size - 1]), route.waypoint(next))
    if away < same_place { spread = max(spread, away) } else { numbers.push(next) }
  }

  for repeat in end..last {
    spread = max(spread, distance(route.waypoint(repeat), route.waypoint(last)))
  }

  if end > first { numbers.push(last) }
  Distinct { route, numbers, spread }
}

pub fn Distinct.last_index(self) -> Size { @numbers.size - 1 }

pub fn Distinct.angles(self, index: Size) -> [F64] {
  require index < @numbers.size

  @route.waypoint(@numbers[index])
}

// Returns the straight line from `start`, which stands for the waypoint at index `from`, to the one
// at index `to`. If it skips any, or starts beside the path, the caller has to set its deviation.
pub fn Distinct.line(self, start: [F64], from: Size, to: Size) -> Span {
  require from < to < @numbers.size, start.size == @route.joint_count

  end = @angles(to)
  length = distance(start, end)
  cubics = List.filled_by(start.size, joint => {
    slope = if length == 0.0 { 0.0 } else { (end[joint] - start[joint]) / length }
    Cubic { angle: start[joint], slope, bend: 0.0, twist: 0.0 }
  })

  Span { from_waypoint: @numbers[from], to_waypoint: @numbers[to], length, cubics, deviation: 0.0 }
}

// Returns the straight line from each waypoint to the next.
pub fn Distinct.lines(self) -> List<Span> {
  claim result.size == @last_index()
  claim every line in result { line.cubics.size == @route.joint_count }
  claim if @numbers.size > 1 { @is_joined_by(result) }

  // With `filled_by`, the prover can't tell that this returns, which the claims on allowances need.
  var lines = List<Span>()
  for i in 0..@last_index() { lines.push(@line(@angles(i), i, i + 1)) }

  lines
}

// Says that spans lead from the leg's first waypoint to its last.
pub spec fn Distinct.is_joined_by(self, spans: [Span]) -> Bool {
  joins(spans, @numbers[0], @numbers[@numbers.size - 1])
}

// Returns the first of the repeats that lead up to waypoint `last`, looking back as far as `first`.
fn arrival(route: Route, first: Size, last: Size) -> Size {
  require first <= last < route.waypoint_count
  claim first <= result <= last
  claim (result > first) == moves(route, first, last)

  var number = last
  while number > first and is_same_place(route, number - 1, last) { number -= 1 }
  number
}

fn is_same_place(route: Route, one: Size, other: Size) -> Bool {
  require one < route.waypoint_count, other < route.waypoint_count
  claim if result { route.is_repeat(one, other) }

  distance(route.waypoint(one), route.waypoint(other)) < same_place
}

fn distance(from: [F64], to: [F64]) -> F64 {
  require from.size == to.size
  claim if result < same_place {
    every joint, angle in from { (to[joint] - angle).abs() <= 1.01e-9 }
  }

  var sum = 0.0
  for joint, angle in from {
    invariant not sum < 0.0
    invariant if sum.sqrt() < same_place {
      every done in 0..joint { (to[done] - from[done]).abs() <= 1.01e-9 }
    }

    change = to[joint] - angle
    prove if (sum + change * change).sqrt() < same_place {
      sum.sqrt() < same_place and change.abs() <= 1.01e-9
    } by {
      short_parts(sum, change)
    }

    sum += change * change
  }

  sum.sqrt()
}

proof fn short_parts(sum: F64, change: F64) {
  require not sum < 0.0, (sum + change * change).sqrt() < same_place
  claim sum.sqrt() < same_place
  claim change.abs() <= 1.01e-9
}
