// Finds a bad point at either end of a survey.
//
// Elsewhere a bad point has neighbors on both sides to hold the line in place. At an end it has the
// leverage to swing a whole element toward itself, however lightly it pulls.

import ./stations { Chord }

// Whether the first and last points are far off the course of the rest.
pub data Strays { first: Bool = false, last: Bool = false }

// The items that don't belong to a stray, given one for each point or each chord.
pub fn without_strays<T>(items: [T], strays: Strays) -> [T] {
  claim result.is_empty() == items.is_empty()

  if items.size < 3 { return items }
  items[(if strays.first { 1 } else { 0 })..items.size - (if strays.last { 1 } else { 0 })]
}

// In meters. A point that misses by less does no harm, and may only be noise.
const least_miss = 0.1

// A stray misses by this many times more than its neighbor. If it's the neighbor that's bad, the
// ratio is about three, and in a transition it's about one.
const contrast = 8.0

pub fn find_strays(chords: [Chord]) -> Strays {
  Strays { first: is_stray(chords), last: is_stray(chords.last_items(4).reversed()) }
}

// The chords begin with the outermost.
fn is_stray(chords: [Chord]) -> Bool {
  [first, second, third, fourth, ..] = chords else return false
  miss(first, second, third) > max(least_miss, contrast * miss(second, third, fourth))
}

// About how far a chord ends to the side of the circle that the two beside it lie on.
fn miss(chord: Chord, near: Chord, far: Chord) -> F64 {
  curvature = (near.heading - far.heading) / (near.middle() - far.middle())
  expected = near.heading + curvature * (chord.middle() - near.middle())
  (chord.heading - expected).abs() * chord.length
}
