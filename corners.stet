// Rounds the corners between straight lines, as widely as a clearance allows.
//
// A corner is replaced by a parabola that begins and ends at the same distance from it, which is
// its cut. Over the parabola each joint's slope changes evenly, from one line's to the other's. So
// it keeps step with a point that goes along the lines, and is furthest from that at the corner.

import ./span { Cubic, Span, joins }

// Returns a curve with no jump in its slopes, that's within `reach` of the path that the lines
// stand for. It leaves along the first line.
pub fn round(lines: [Span], joint_count: Size, reach: F64) -> List<Span> {
  spec first = if lines.first() is some(line) { line.from_waypoint } else { 0 }
  spec last = if lines.last() is some(line) { line.to_waypoint } else { 0 }

  require every line in lines { line.cubics.size == joint_count }
  claim every span in result { span.cubics.size == joint_count }
  claim if joins(lines, first, last) { joins(result, first, last) }

  var spans = List<Span>(), entry_cut = 0.0
  for i, line in lines {
    invariant if i > 0 and joins(lines, first, last) {
      joins(spans, first, lines[i - 1].to_waypoint)
        and spans[spans.size - 1].from_waypoint == lines[i - 1].from_waypoint
    }

    if i > 0 { spans.push(second_half(lines[i - 1], line, entry_cut)) }

    is_last = i == lines.size - 1
    exit_cut = if is_last { 0.0 } else { cut(lines, i, reach) }
    spans.push(straight_part(line, entry_cut, exit_cut))
    if not is_last { spans.push(first_half(line, lines[i + 1], exit_cut)) }
    entry_cut = exit_cut
  }

  spans
}

// A little of each line stays straight. Otherwise rounding could leave a sliver of it, and the arm
// would have to crawl over that.
const cuttable_share = 0.998

// Returns the cut of the corner at the end of line `i`. Two corners share a line equally.
fn cut(lines: [Span], i: Size, reach: F64) -> F64 {
  require i + 1 < lines.size, lines[i].cubics.size == lines[i + 1].cubics.size

  (before, after) = (lines[i], lines[i + 1])
  room = min(
    if i == 0 { before.length } else { before.length / 2.0 },
    if i + 2 == lines.size { after.length } else { after.length / 2.0 },
  )

  spare = reach - max(before.deviation, after.deviation)
  min(cuttable_share * room, spare / depth(before, after))
}

// Returns how far a joint is from a corner at the middle of its parabola, as a share of the cut.
fn depth(before: Span, after: Span) -> F64 {
  require before.cubics.size == after.cubics.size

  var turn = 0.0
  for joint, cubic in before.cubics {
    turn = max(turn, (after.cubics[joint].slope - cubic.slope).abs())
  }

  turn / 4.0
}

fn straight_part(line: Span, entry_cut: F64, exit_cut: F64) -> Span {
  cubics = line.cubics.map(cubic => Cubic { ..cubic, angle: cubic.angle_at(entry_cut) })
  Span { ..line, length: line.length - entry_cut - exit_cut, cubics }
}

// Each half of a parabola is a span, with the waypoint numbers of the line that it runs beside.
fn first_half(before: Span, after: Span, length: F64) -> Span {
  require before.cubics.size == after.cubics.size

  cubics = List.filled_by(before.cubics.size, joint => {
    (from, to) = (before.cubics[joint], after.cubics[joint])
    bend = (to.slope - from.slope) / (2.0 * length)
    Cubic { ..from, angle: from.angle_at(before.length - length), bend }
  })

  deviation = before.deviation + length * depth(before, after)
  Span { ..before, length, cubics, deviation }
}

fn second_half(before: Span, after: Span, length: F64) -> Span {
  require before.cubics.size == after.cubics.size

  cubics = List.filled_by(after.cubics.size, joint => {
    (from, to) = (before.cubics[joint], after.cubics[joint])
    turn = to.slope - from.slope
    Cubic {
      angle: to.angle + turn * length / 4.0,
      slope: (from.slope + to.slope) / 2.0,
      bend: turn / (2.0 * length),
      twist: 0.0,
    }
  })

  deviation = after.deviation + length * depth(before, after)
  Span { ..after, length, cubics, deviation }
}
