// The geometry of one straight, arc or clothoid. Lengths are in meters and angles in radians.

// A place on the survey grid, or a step between two.
pub data Position { north: F64, east: F64 }

pub Position is vector

pub fn Position.dot(self, other: Position) -> F64 { @north * other.north + @east * other.east }

pub fn Position.length(self) -> F64 { @dot(self).sqrt() }

// The same step, turned a quarter turn to the right.
pub fn Position.turned_right(self) -> Position { Position { north: -@east, east: @north } }

// The step of one meter along a heading.
pub fn direction(heading: F64) -> Position {
  Position { north: heading.cos(), east: heading.sin() }
}

// Where the line is, where it points and how it bends.
pub data Pose {
  position: Position,
  // Radians clockwise from grid north. It doesn't wrap, so it may be negative or over a full turn.
  heading: F64,
  // One over the radius in meters. It's positive where the line turns right.
  curvature: F64,
}

// How far a place is ahead of the pose, along its heading.
pub fn Pose.distance_ahead(self, place: Position) -> F64 {
  (place - @position).dot(direction(@heading))
}

pub type Kind = straight | arc | clothoid

// A stretch of line whose curvature changes steadily, if at all.
pub data Piece { kind: Kind, length: F64, start: Pose, end_curvature: F64 }

// A pose on a piece, with the integrals of u and of u^2 / 2 times the direction, where u is the
// distance from the piece's start. They say how the position responds to a change of curvature.
pub data Trace { pose: Pose, first_moment: Position, second_moment: Position }

// Five-point Gauss-Legendre quadrature, as places from 0 to 1 and their weights.
const quadrature: [(F64, F64); 5] = [
  (0.046910077030668004, 0.11846344252809454),
  (0.23076534494715845, 0.23931433524968324),
  (0.5, 0.28444444444444444),
  (0.7692346550528415, 0.23931433524968324),
  (0.953089922969332, 0.11846344252809454),
]

// Over this much turning, the quadrature is good to about a part in a trillion.
const turn_per_panel = 0.125

// Sixteen full turns, which is far more than any railway's curve. It bounds the work that a wild
// trial fit can cause.
const max_turn = 100.0

// The change of curvature in each meter.
pub fn Piece.sharpness(self) -> F64 { (@end_curvature - @start.curvature) / @length }

pub fn Piece.peak_curvature(self) -> F64 { max(@start.curvature.abs(), @end_curvature.abs()) }

// Only a piece that passes this may be traced. A NaN in its shape doesn't pass.
pub fn Piece.is_traceable(self) -> Bool {
  @length > 0.0 and @peak_curvature() * @length <= max_turn
}

pub fn Piece.end(self) -> Pose { Pose { ..@trace(@length).pose, curvature: @end_curvature } }

// Follows the piece for a distance between zero and its length.
pub fn Piece.trace(self, distance: F64) -> Trace {
  sharpness = @sharpness()
  panels = (@peak_curvature() * distance / turn_per_panel).to_int(0, 1000)
    else panic("the piece isn't traceable")
  width = distance / F64(panels + 1)

  zero = Position { north: 0.0, east: 0.0 }
  var travel = zero, first_moment = zero, second_moment = zero
  for panel in 0..=panels {
    for (place, weight) in quadrature {
      u = (F64(panel) + place) * width
      step = direction(@heading_at(u, sharpness)) * (weight * width)
      travel += step
      first_moment += step * u
      second_moment += step * (u * u / 2.0)
    }
  }

  pose = Pose {
    position: @start.position + travel,
    heading: @heading_at(distance, sharpness),
    curvature: @start.curvature + sharpness * distance,
  }

  Trace { pose, first_moment, second_moment }
}

fn Piece.heading_at(self, distance: F64, sharpness: F64) -> F64 {
  @start.heading + (@start.curvature + sharpness * distance / 2.0) * distance
}
