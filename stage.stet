// A linear model of one piece: how its points' offsets and its end respond to small changes.
//
// The first two unknowns are the piece's own, which are the changes to its length and to its end
// curvature. The other four are the change to its start, which it inherits from the piece before.

import ./geometry { Piece, Pose, Position, Trace, direction }
import ./least_squares { Equation, Triangle, unknowns }
import ./projection { Foot, along_circle }

pub const length = 0
pub const end_curvature = 1
pub const north = 2
pub const east = 3
pub const heading = 4
pub const curvature = 5

pub data Stage {
  // What the piece's points ask of it.
  wishes: Triangle = Triangle {},
  // For each part of the next piece's start, its change is the factors' sum less the target.
  handover: [Equation; 4] = [Equation {}; 4],
}

// Asks for the line to pass through a foot's point.
pub fn Stage.wish_for(edit self, piece: Piece, foot: Foot, weight: F64) {
  var equation = rightward_movement(piece, foot)
  equation.cells[unknowns] = foot.offset
  @wishes.add(equation * weight)
}

// How far the line moves to the right at a foot.
pub fn rightward_movement(piece: Piece, foot: Foot) -> Equation {
  movement(piece, foot.trace, foot.trace.ahead.turned_right())
}

// Asks for the piece to start abreast of a place.
pub fn Stage.wish_start(edit self, piece: Piece, place: Position, weight: F64) {
  proved require piece.is_traceable()

  var equation = movement(piece, piece.trace(0.0), direction(piece.start.heading))
  equation.cells[unknowns] = piece.start.distance_ahead(place)
  @wishes.add(equation * weight)
}

// Asks for the piece to end abreast of a place.
pub fn Stage.wish_end(edit self, piece: Piece, place: Position, weight: F64) {
  proved require piece.is_traceable()

  end = piece.trace(piece.length)
  var equation = end_movement(piece, end, end.ahead)
  equation.cells[unknowns] = piece.end().distance_ahead(place)
  @wishes.add(equation * weight)
}

// Ties the next piece's start to this one's end, which closes any gap between them.
pub fn Stage.hand_over(edit self, piece: Piece, next_start: Pose) {
  proved require piece.is_traceable()

  end = piece.trace(piece.length)
  var turning = sharpening(piece) * (piece.length.powi(2) / 2.0)
  turning.cells[length] += piece.end_curvature
  turning.cells[heading] += 1.0
  turning.cells[curvature] += piece.length

  @handover = [
    end_movement(piece, end, Position { north: 1.0, east: 0.0 }),
    end_movement(piece, end, Position { north: 0.0, east: 1.0 }),
    turning,
    Equation.fixing(if piece.kind == :clothoid { end_curvature } else { curvature }, 0.0),
  ]

  gap = change_of_start(next_start, piece.end())
  for i in 0..4 { @handover[i].cells[unknowns] = -gap[north + i] }
}

// The unknowns that the next piece inherits, given this one's.
pub fn Stage.next_start(self, x: [F64; 6]) -> [F64; 6] {
  var next = [0.0; 6]
  for i, equation in @handover {
    next[north + i] = -equation.cells[unknowns]
    for unknown in 0..unknowns { next[north + i] += equation.cells[unknown] * x[unknown] }
  }

  next
}

// Rewrites an equation about the next piece's start as one about this piece.
pub fn Stage.pull_back(self, later: Equation) -> Equation {
  var equation = Equation {}
  equation.cells[unknowns] = later.cells[unknowns]
  for i in 0..4 { equation += @handover[i] * later.cells[north + i] }
  equation
}

// The unknowns for a piece whose start has moved. They're measured along the old start's circle, so
// that a join which only slides along a curve doesn't seem to have left it.
pub fn change_of_start(from: Pose, to: Pose) -> [F64; 6] {
  ahead = direction(from.heading)
  gap = to.position - from.position
  (forward, right) = (gap.dot(ahead), gap.dot(ahead.turned_right()))
  slide = along_circle(from.curvature, forward, right)
  aside = (2.0 * right - from.curvature * gap.dot(gap))
    / (1.0 + (from.curvature * forward).hypot(1.0 - from.curvature * right))
  moved = ahead * slide + ahead.turned_right() * aside
  [0.0, 0.0, moved.north, moved.east, to.heading - from.heading, to.curvature - from.curvature]
}

// How far a traced place moves toward a direction.
fn movement(piece: Piece, trace: Trace, toward: Position) -> Equation {
  var equation = sharpening(piece) * trace.second_moment.turned_right().dot(toward)
  equation.cells[north] += toward.north
  equation.cells[east] += toward.east
  equation.cells[heading] += trace.travel.turned_right().dot(toward)
  equation.cells[curvature] += trace.first_moment.turned_right().dot(toward)
  equation
}

// The end also moves when the length changes.
fn end_movement(piece: Piece, end: Trace, toward: Position) -> Equation {
  var equation = movement(piece, end, toward)
  equation.cells[length] += end.ahead.dot(toward)
  equation
}

// How the piece's sharpness changes.
fn sharpening(piece: Piece) -> Equation {
  var equation = Equation {}
  if piece.kind == :clothoid {
    equation.cells[length] = -piece.sharpness() / piece.length
    equation.cells[end_curvature] = 1.0 / piece.length
    equation.cells[curvature] = -1.0 / piece.length
  }

  equation
}
