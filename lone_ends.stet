// Finds an end point that's so far from the rest that the survey is refused as `lone_end`.

import ./geometry { Position }

// An end point is too far out if the step to it is over this many meters, and also over this many
// times each of the next three steps.
const safe_step = 50.0
const safe_ratio = 3.0

// The index of an end point that's too far out. It may be mistyped, or be a true shot beyond a gap.
// The points can't say which, and a line that's drawn on to reach a mistyped one can miss the sound
// ones by meters. The ends of the whole survey come first, and then those of the points in the fit.
pub fn find_lone_end(points: [Position], left_out: [Bool]) -> Size? {
  require left_out.size == points.size

  if lone_end_of(points) is some(end) { return end }

  first = try left_out.find_where(is_out => not is_out)
  last = try left_out.find_last_where(is_out => not is_out)
  first + try lone_end_of(points[first..=last])
}

// The index of the first point if it's too far out, or else of the last if that is.
fn lone_end_of(points: [Position]) -> Size? {
  if points is [end, a, b, c, d, ..] and is_lone(end, a, b, c, d) { return 0 }
  if points is [.., d, c, b, a, end] and is_lone(end, a, b, c, d) { return points.size - 1 }
  none
}

// The other four follow inward from the end.
fn is_lone(end: Position, a: Position, b: Position, c: Position, d: Position) -> Bool {
  gap = step(end, a)
  gap > safe_step
    and gap > safe_ratio * step(a, b)
    and gap > safe_ratio * step(b, c)
    and gap > safe_ratio * step(c, d)
}

// Unlike a Position's length, this doesn't overflow for a wild coordinate.
fn step(from: Position, to: Position) -> F64 { (to.north - from.north).hypot(to.east - from.east) }
