// Thins a survey to points that are far enough apart for the heading between them to be read.

import math { pi, tau }
import ./geometry { Position }
import ./problem { Problem }

// The step from one station to the next.
pub data Chord {
  from: Position,
  to: Position,
  // The length of all the chords before this one.
  chainage: F64,
  length: F64,
  // It runs on from the last chord's without wrapping.
  heading: F64,
}

pub fn Chord.middle(self) -> F64 { @chainage + @length / 2.0 }

// In meters. This is the spacing at which track is measured by hand, with a 20 m string.
pub const usual_spacing = 10.0

// A short survey gets closer stations, so that it can still show a bend.
const wanted_chords = 16.0

// A chord is cut short rather than grow past this many spacings. Otherwise points that are just
// under one apart would be thinned to nearly two, and a short element could fall between stations.
const stretch = 1.2

// The chords run from the first point to the last, unless that's a step back. Points within the
// usual spacing of each other may be repeated or out of order, since no chord runs back to one.
pub fn chords_of(points: [Position]) -> List<Chord> fails Problem {
  claim if succeeds { not result.is_empty() }
  claim if fails {
    fails :too_few_points or (fails :doubles_back(i) and i < points.size)
  }

  first = points.first() else fail :too_few_points
  reach = points.map(point => (point - first).length()).max() else 0.0
  if reach == 0.0 { fail :too_few_points }

  var chords = List<Chord>()
  stations = pick_stations(points, reach)
  for i in 1..stations.size {
    (from, to) = (points[stations[i - 1]], points[stations[i]])
    step = to - from
    var chord = Chord {
      from,
      to,
      chainage: 0.0,
      length: step.length(),
      heading: step.east.atan2(step.north),
    }

    if chords.last() is some(last) {
      turn = (chord.heading - last.heading + pi).floor_mod(tau) - pi
      if turn.abs() > pi / 2.0 { fail :doubles_back(stations[i - 1]) }
      chord.chainage = last.chainage + last.length
      chord.heading = last.heading + turn
    }

    chords.push(chord)
  }

  if chords.is_empty() { fail :too_few_points }
  chords
}

// `reach` is how far the survey gets from its first point.
fn pick_stations(points: [Position], reach: F64) -> List<Size> {
  require not points.is_empty()

  spacing = min(usual_spacing, reach / wanted_chords)

  // A point that's this far from the last station is the next one, whichever way it lies.
  slack = min(usual_spacing, reach / 2.0)
  far = points.first_where(point => (point - points[0]).length() >= slack) else return [0]
  var stations: List<Size> = [0], course = far - points[0]
  for i, point in points {
    station = points[stations[stations.size - 1]]
    step = point - station
    is_last_chance =
      points.get(i + 1) is some(next) and (next - station).length() > stretch * spacing
    shortest = if is_last_chance { stretch * spacing / 2.0 } else { spacing }
    if step.length() >= slack or (step.length() >= shortest and step.dot(course) > 0.0) {
      stations.push(i)
      course = step
    }
  }

  // What's left over would be too short to have a heading, so it joins the last chord.
  left_over = points[points.size - 1] - points[stations[stations.size - 1]]
  if left_over.dot(course) > 0.0 { stations[stations.size - 1] = points.size - 1 }
  stations
}
