// Builds known lines and surveys of them, for the other tests.

import random
import ./geometry { Kind, Piece, Pose, Position }
import ./limits { Limits }

pub const high_speed = Limits {
  min_radius: 2500.0,
  min_transition_length: 100.0,
  min_arc_or_straight_length: 100.0,
  wander: 0.02,
}

// Coordinates as large as a real grid's, so that tests meet the same rounding.
pub const origin = Position { north: 3_512_000.0, east: 486_000.0 }

// Joins pieces that are each given as a length and the curvature at its end.
pub fn line_of(first_curvature: F64, shapes: [(F64, F64)]) -> List<Piece> {
  var line = List<Piece>()
  var start = Pose { position: origin, heading: 2.9, curvature: first_curvature }
  for (length, end_curvature) in shapes {
    kind: Kind = if end_curvature != start.curvature {
      :clothoid
    } else if end_curvature == 0.0 {
      :straight
    } else {
      :arc
    }

    piece = Piece { kind, length, start, end_curvature }
    line.push(piece)
    start = piece.end()
  }

  line
}

// Two straights, and between them an arc with a transition at each end.
pub fn simple_curve(radius: F64) -> List<Piece> {
  bend = 1.0 / radius
  line_of(0.0, [(600.0, 0.0), (400.0, bend), (800.0, bend), (400.0, 0.0), (600.0, 0.0)])
}

// The point that's `offset` to the right of a line, at a distance from its start.
pub fn beside(line: [Piece], chainage: F64, offset: F64) -> Position {
  var at = 0, left = chainage
  while at + 1 < line.size and left > line[at].length {
    left -= line[at].length
    at += 1
  }

  trace = line[at].trace(left)
  line[at].start.position + trace.travel + trace.ahead.turned_right() * offset
}

// Points at even steps along a line, whose sideways errors have `noise` as their deviation.
pub fn survey_of(line: [Piece], spacing: F64, noise: F64 = 0.0, seed: Int = 1) -> List<Position> {
  var rng = random.new(seed), points = List<Position>()
  length = line.sum(piece => piece.length)
  while F64(points.size) * spacing <= length {
    points.push(beside(line, F64(points.size) * spacing, noise * rng.normal()))
  }

  points
}
