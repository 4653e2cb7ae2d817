// Finds where points lie beside a line, which is a list of traceable pieces in order.

import ./geometry { Piece, Position, Trace, can_follow_within }

// The place on a line that's abreast of a point.
pub data Foot {
  piece: Size,
  trace: Trace,
  // How far the point is to the right of the line.
  offset: F64,
  // How far the point is ahead of the foot. It's about zero unless the point is beyond an end of
  // the line, or in a gap between two pieces.
  overshoot: F64,
}

// A key that orders feet from the line's start to its end.
pub fn order_along(foot: Foot) -> (Size, F64) { (foot.piece, foot.trace.distance) }

pub spec fn Foot.is_on(self, line: [Piece]) -> Bool {
  @piece < line.size and 0.0 <= @trace.distance <= line[@piece].length
}

// Whether the offset and the overshoot are this point's, as seen from the foot.
pub spec fn Foot.measures(self, point: Position, piece_start: Position) -> Bool {
  gap = point - piece_start - @trace.travel
  identical(@offset, gap.dot(@trace.ahead.turned_right()))
    and identical(@overshoot, gap.dot(@trace.ahead))
}

// Whether each point has a foot of its own, in the same order.
pub spec fn are_feet_of(feet: [Foot], points: [Position], line: [Piece]) -> Bool {
  feet.size == points.size and every i in 0..feet.size {
    feet[i].is_on(line) and feet[i].measures(points[i], line[feet[i].piece].start.position)
  }
}

// A point counts as abreast of its foot when it's this close to that, in meters.
const abreast = 1e-6

// Newton's method needs two or three. It would never settle on a point in a gap.
const max_steps = 12

// Enough to close in by halves on the foot of a point that's many kilometers off.
const max_far_steps = 100

// Each point's search begins at the foot of the one before it, so a line that loops back near
// itself can't capture the points of its other branch. No search begins at the foot of a point that
// may lie anywhere, as one that's left out of the plain fit may.
pub fn find_feet(line: [Piece], points: [Position], may_lie_anywhere: [Bool] = []) -> List<Foot> {
  require not line.is_empty()
  proved require line.all(piece => piece.is_traceable())
  claim result.size == points.size
  claim are_feet_of(result, points, line)

  var feet = List<Foot>(), piece: Size = 0, trace = line[0].trace(0.0)
  for i, point in points {
    may_be_far = may_lie_anywhere.get(i) == true
    var foot = measure(point, line, piece, trace), reach = F64.infinity()
    for _ in 0..if may_be_far { max_far_steps } else { max_steps } {
      if foot.overshoot.abs() <= abreast { break }
      curvature = line[foot.piece].curvature_at(foot.trace.distance)
      var step = along_circle(curvature, foot.overshoot, foot.offset)
      if step.abs() > reach { step = reach * step.sign() }
      next = step_from(foot, step, point, line) else break

      // Far from the line, Newton's method can jump back and forth over the foot.
      if may_be_far and next.overshoot * foot.overshoot < 0.0 { reach = step.abs() / 2.0 }
      foot = next
    }

    if not may_be_far { (piece, trace) = (foot.piece, foot.trace) }
    feet.push(foot)
  }

  feet
}

// Moves a point's foot along the line. Returns none if it stays where it is, as at an end.
fn step_from(foot: Foot, step: F64, point: Position, line: [Piece]) -> Foot? {
  proved require foot.is_on(line) and line.all(piece => piece.is_traceable())
  claim if result is some(next) {
    next.is_on(line) and next.measures(point, line[next.piece].start.position)
  }

  Foot { piece, trace, .. } = foot
  (next, distance) = walk(line, piece, trace.distance + step)
  if next == piece and distance == trace.distance { return none }
  proof can_follow_within(line[next], if next == piece { trace.distance } else { 0.0 }, distance)
  moved = if next == piece {
    line[piece].trace_on(trace, distance)
  } else {
    line[next].trace(distance)
  }

  measure(point, line, next, moved)
}

fn measure(point: Position, line: [Piece], piece: Size, trace: Trace) -> Foot {
  require piece < line.size

  gap = point - line[piece].start.position - trace.travel
  Foot {
    piece,
    trace,
    offset: gap.dot(trace.ahead.turned_right()),
    overshoot: gap.dot(trace.ahead),
  }
}

// How far to go along a circle to be abreast of a point that's ahead and to the right.
pub fn along_circle(curvature: F64, ahead: F64, right: F64) -> F64 {
  (rise, run) = (curvature * ahead, 1.0 - curvature * right)
  if rise.abs() >= 0.003 * run { return rise.atan2(run) / curvature }

  // For a small angle the series is as good and faster, and it works for a straight too.
  ahead / run * (1.0 - (rise / run).powi(2) / 3.0)
}

// Carries a distance that's outside its piece over to the neighbors, and stops at the line's ends.
fn walk(line: [Piece], from: Size, wanted: F64) -> (Size, F64) {
  require from < line.size
  claim result.0 < line.size
  claim if line[result.0].length > 0.0 { 0.0 <= result.1 <= line[result.0].length }

  var piece = from, distance = wanted
  while distance > line[piece].length and piece + 1 < line.size {
    distance -= line[piece].length
    piece += 1
  }

  while distance < 0.0 and piece > 0 {
    piece -= 1
    distance += line[piece].length
  }

  (piece, distance.max_ignoring_nan(0.0).min_ignoring_nan(line[piece].length))
}
