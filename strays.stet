// Finds a bad point at either end of a survey.
//
// Elsewhere a bad point has neighbors on both sides to hold the line in place. At an end it has the
// leverage to swing a whole element toward itself, however lightly it pulls.

import ./geometry { Position }
import ./stations { Chord }

// An end point is too far out if the step to it is over this many meters, and also over this many
// times each of the next three steps.
const safe_step = 50.0
const safe_ratio = 3.0

// The index of an end point that's too far out. It may be mistyped, or be a true shot beyond a gap.
// The points can't say which, and a line that's drawn on to reach a mistyped one can miss the sound
// ones by meters. The ends of the whole survey come first, and then those of the points in the fit.
pub fn find_lone_end(points: [Position], left_out: [Bool]) -> Size? {
  require left_out.size == points.size

  if lone_end_of(points) is some(end) { return end }

  first = try left_out.find_where(is_out => not is_out)
  last = try left_out.find_last_where(is_out => not is_out)
  first + try lone_end_of(points[first..=last])
}

// The index of the first point if it's too far out, or else of the last if that is.
fn lone_end_of(points: [Position]) -> Size? {
  if points is [end, a, b, c, d, ..] and is_lone(end, a, b, c, d) { return 0 }
  if points is [.., d, c, b, a, end] and is_lone(end, a, b, c, d) { return points.size - 1 }
  none
}

// The other four follow inward from the end.
fn is_lone(end: Position, a: Position, b: Position, c: Position, d: Position) -> Bool {
  gap = step(end, a)
  gap > safe_step
    and gap > safe_ratio * step(a, b)
    and gap > safe_ratio * step(b, c)
    and gap > safe_ratio * step(c, d)
}

// Unlike a Position's length, this doesn't overflow for a wild coordinate.
fn step(from: Position, to: Position) -> F64 { (to.north - from.north).hypot(to.east - from.east) }

// Whether the first and last points are far off the course of the rest.
pub data Strays { first: Bool = false, last: Bool = false }

// The items that don't belong to a stray, given one for each point or each chord.
pub fn Strays.left_out_of<T>(self, items: [T]) -> [T] {
  claim result.is_empty() == items.is_empty()

  if items.size < 3 { return items }
  items[(if @first { 1 } else { 0 })..items.size - (if @last { 1 } else { 0 })]
}

// In meters. A point that misses by less does no harm, and may only be noise.
const least_miss = 0.1

// A stray misses by this many times more than its neighbor. If it's the neighbor that's bad, the
// ratio is about three, and in a transition it's about one.
const contrast = 8.0

pub fn find_strays(chords: [Chord]) -> Strays {
  Strays { first: is_stray(chords), last: is_stray(chords.last_items(4).reversed()) }
}

// The chords begin with the outermost.
fn is_stray(chords: [Chord]) -> Bool {
  [first, second, third, fourth, ..] = chords else return false
  miss(first, second, third) > max(least_miss, contrast * miss(second, third, fourth))
}

// About how far a chord ends to the side of the circle that the two beside it lie on.
fn miss(chord: Chord, near: Chord, far: Chord) -> F64 {
  curvature = (near.heading - far.heading) / (near.middle() - far.middle())
  expected = near.heading + curvature * (chord.middle() - near.middle())
  (chord.heading - expected).abs() * chord.length
}
