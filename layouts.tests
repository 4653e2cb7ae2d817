// Builds known lines and surveys of them, for the other tests.

import random
import ./geometry { Kind, Piece, Pose, Position }
import ./limits { Limits }

pub const high_speed = Limits {
  min_radius: 2500.0,
  min_transition_length: 100.0,
  min_arc_or_straight_length: 100.0,
  wander: 0.02,
}

pub const main_line = Limits {
  min_radius: 5000.0,
  min_transition_length: 200.0,
  min_arc_or_straight_length: 200.0,
  wander: 0.02,
}

// Coordinates as large as a real grid's, so that tests meet the same rounding.
pub const origin = Position { north: 3_512_000.0, east: 486_000.0 }

// Joins pieces that are each given as a length and the curvature at its end.
pub fn line_of(first_curvature: F64, shapes: [(F64, F64)]) -> List<Piece> {
  line_from(Pose { position: origin, heading: 2.9, curvature: first_curvature }, shapes)
}

// The same, from north 0 and east 0, heading north.
pub fn northward_line(shapes: [(F64, F64)], first_curvature: F64 = 0.0) -> List<Piece> {
  zero = Position { north: 0.0, east: 0.0 }
  line_from(Pose { position: zero, heading: 0.0, curvature: first_curvature }, shapes)
}

pub fn straight(length: F64) -> List<(F64, F64)> { [(length, 0.0)] }

// An arc with a transition at each end. It turns left if the radius is negative.
pub fn curve(transition: F64, arc: F64, radius: F64) -> List<(F64, F64)> {
  [(transition, 1.0 / radius), (arc, 1.0 / radius), (transition, 0.0)]
}

fn line_from(first: Pose, shapes: [(F64, F64)]) -> List<Piece> {
  var line = List<Piece>(), start = first
  for (length, end_curvature) in shapes {
    kind: Kind = if end_curvature != start.curvature {
      :clothoid
    } else if end_curvature == 0.0 {
      :straight
    } else {
      :arc
    }

    piece = Piece { kind, length, start, end_curvature }
    line.push(piece)
    start = piece.end()
  }

  line
}

// Two straights, and between them an arc with a transition at each end.
pub fn simple_curve(radius: F64) -> List<Piece> {
  bend = 1.0 / radius
  line_of(0.0, [(600.0, 0.0), (400.0, bend), (800.0, bend), (400.0, 0.0), (600.0, 0.0)])
}

// These two are 3,200 m long, so they have piers 0 to 100.
pub fn the_straight() -> List<Piece> { northward_line(straight(3200.0)) }

pub fn the_bend() -> List<Piece> {
  northward_line(straight(640.0) + curve(540.0, 900.0, 7000.0) + straight(580.0))
}

// The point that's `offset` to the right of a line, at a distance from its start.
pub fn beside(line: [Piece], chainage: F64, offset: F64) -> Position {
  var at = 0, left = chainage
  while at + 1 < line.size and left > line[at].length {
    left -= line[at].length
    at += 1
  }

  trace = line[at].trace(left)
  line[at].start.position + trace.travel + trace.ahead.turned_right() * offset
}

// Points at even steps along a line, each as far to the right as `offset_at` says for its chainage.
pub fn shifted_survey(line: [Piece], spacing: F64, offset_at: fn(F64) -> F64) -> List<Position> {
  var points = List<Position>()
  length = line.sum(piece => piece.length)
  while F64(points.size) * spacing <= length {
    chainage = F64(points.size) * spacing
    points.push(beside(line, chainage, offset_at(chainage)))
  }

  points
}

// The same, with sideways errors that have `noise` as their deviation.
pub fn survey_of(line: [Piece], spacing: F64, noise: F64 = 0.0, seed: Int = 1) -> List<Position> {
  var rng = random.new(seed)
  shifted_survey(line, spacing, _ => noise * rng.normal())
}
