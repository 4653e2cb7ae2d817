// The geometry of one straight, arc or clothoid. Lengths are in meters and angles in radians.

// A place on the survey grid, or a step between two.
pub data Position { north: F64, east: F64 }

pub Position is vector

pub fn Position.dot(self, other: Position) -> F64 { @north * other.north + @east * other.east }

pub fn Position.length(self) -> F64 { @dot(self).sqrt() }

// The same step, turned a quarter turn to the right.
pub fn Position.turned_right(self) -> Position { Position { north: -@east, east: @north } }

// The step of one meter along a heading.
pub fn direction(heading: F64) -> Position {
  Position { north: heading.cos(), east: heading.sin() }
}

// Where the line is, where it points and how it bends.
pub data Pose {
  position: Position,
  // Radians clockwise from grid north. It doesn't wrap, so it may be negative or over a full turn.
  heading: F64,
  // One over the radius in meters. It's positive where the line turns right.
  curvature: F64,
}

// How far a place is ahead of the pose, along its heading.
pub fn Pose.distance_ahead(self, place: Position) -> F64 {
  (place - @position).dot(direction(@heading))
}

pub type Kind = straight | arc | clothoid

// A stretch of line whose curvature changes steadily, if at all.
pub data Piece { kind: Kind, length: F64, start: Pose, end_curvature: F64 }

// A place on a piece, with what it takes to carry on from there.
pub data Trace {
  // From the piece's start, along it and as the crow flies.
  distance: F64,
  travel: Position,
  // The step of one meter along the piece.
  ahead: Position,
  // The integrals of u and of u^2 / 2 times that step, where u is the distance. They say how the
  // place responds to a change of curvature.
  first_moment: Position,
  second_moment: Position,
}

const nowhere = Position { north: 0.0, east: 0.0 }

// Over this much turning, the terms of a power series shrink from the first.
const turn_per_stride = 0.25

// Sixteen full turns, which is far more than any railway's curve. It bounds the work that a wild
// trial fit can cause.
const max_turn = 100.0

// The change of curvature in each meter.
pub fn Piece.sharpness(self) -> F64 { (@end_curvature - @start.curvature) / @length }

// Whether it was free to change its curvature, and didn't.
pub fn Piece.is_flat_clothoid(self) -> Bool { @kind == :clothoid and @sharpness() == 0.0 }

pub fn Piece.peak_curvature(self) -> F64 { max(@start.curvature.abs(), @end_curvature.abs()) }

pub fn peak_curvature(line: [Piece]) -> F64 {
  line.map(piece => piece.peak_curvature()).max() else 0.0
}

// Only a piece that passes this may be traced. A NaN in its shape doesn't pass.
pub fn Piece.is_traceable(self) -> Bool { @length > 0.0 and @can_follow(@length) }

// Whether it turns little enough to be traced over this distance, forward or back.
pub fn Piece.can_follow(self, span: F64) -> Bool { @peak_curvature() * span.abs() <= max_turn }

// Whether each piece starts exactly where the one before it ends, and none bends more than this.
pub spec fn is_sound(line: [Piece], max_curvature: F64) -> Bool {
  not line.is_empty()
    and every piece in line {
      piece.is_traceable()
        and piece.start.curvature.abs() <= max_curvature
        and piece.end_curvature.abs() <= max_curvature
    }
    and every i in 1..line.size { identical(line[i].start, line[i - 1].end()) }
}

// Whether clothoids take turns with the other pieces.
pub spec fn alternates(line: [Piece]) -> Bool {
  every i in 1..line.size {
    (line[i].kind == :clothoid) != (line[i - 1].kind == :clothoid)
  }
}

// Whether its curvature changes. A clothoid is free to come out flat.
pub spec fn Piece.eases(self) -> Bool { @start.curvature != @end_curvature }

pub proof fn can_follow_within(piece: Piece, from: F64, to: F64) {
  require piece.is_traceable() and 0.0 <= from <= piece.length and 0.0 <= to <= piece.length
  claim piece.can_follow(to - from) and piece.can_follow(to)
}

pub fn Piece.end(self) -> Pose {
  proved require @is_traceable()

  Pose { ..@pose_at(@length), curvature: @end_curvature }
}

pub fn Piece.pose_at(self, distance: F64) -> Pose {
  proved require @can_follow(distance)

  curvature = @curvature_at(distance)
  Pose {
    position: @start.position + @trace(distance).travel,
    heading: @start.heading + (@start.curvature + curvature) / 2.0 * distance,
    curvature,
  }
}

pub fn Piece.curvature_at(self, distance: F64) -> F64 { @start.curvature + @sharpness() * distance }

// Follows the piece for no more than its length. An arc or a straight can be followed back too.
pub fn Piece.trace(self, distance: F64) -> Trace {
  proved require @can_follow(distance)
  claim identical(result.distance, distance)

  start = Trace {
    distance: 0.0,
    travel: nowhere,
    ahead: direction(@start.heading),
    first_moment: nowhere,
    second_moment: nowhere,
  }

  @trace_on(start, distance)
}

// The same from an earlier trace, forward or back. From one that's near, it takes just a few terms.
pub fn Piece.trace_on(self, from: Trace, distance: F64) -> Trace {
  proved require @can_follow(distance - from.distance)
  claim identical(result.distance, distance)

  span = distance - from.distance
  extra_strides = (@peak_curvature() * span.abs() / turn_per_stride).to_int(0, 1000) else never
  var trace = from
  for _ in 0..extra_strides { trace = @stride(trace, span / F64(extra_strides + 1)) }
  Trace { ..@stride(trace, distance - trace.distance), distance }
}

// Sums the power series of the direction, and of its integrals. The direction's rate of change is
// the curvature times itself turned right, which gives each term from the two before it.
fn Piece.stride(self, from: Trace, span: F64) -> Trace {
  (bend, tightening) = (@curvature_at(from.distance) * span, @sharpness() * span * span)
  var term = from.ahead, earlier = nowhere, ahead = nowhere, sums = [nowhere; 3]
  var shares = [1.0, 1.0 / 2.0, 1.0 / 3.0], divisor = 3.0
  while term.dot(term) + earlier.dot(earlier) * tightening * tightening > 1e-34 {
    ahead += term
    for i in 0..3 { sums[i] += term * shares[i] }
    (term, earlier) = ((term * bend + earlier * tightening).turned_right() * shares[0], term)
    divisor += 1.0
    shares = [shares[1], shares[2], 1.0 / divisor]
  }

  at = from.distance
  (plain, first, second) = (sums[0] * span, sums[1] * span.powi(2), sums[2] * span.powi(3))
  Trace {
    distance: at + span,
    travel: from.travel + plain,
    ahead,
    first_moment: from.first_moment + plain * at + first,
    second_moment: from.second_moment + plain * (at * at / 2.0) + first * at + second / 2.0,
  }
}

// One piece that's as long as these, and lies near them. It may turn too far to be traced, and then
// no fit will accept it.
pub fn fused(pieces: [Piece], kind: Kind) -> Piece {
  require not pieces.is_empty()
  claim result.kind == kind

  length = length_of(pieces)
  if kind == :clothoid {
    return Piece {
      kind,
      length,
      start: pieces[0].start,
      end_curvature: pieces[pieces.size - 1].end_curvature,
    }
  }

  // An arc or a straight is drawn back from the middle of the longest, which is the best known.
  at = pieces.find_max_by(piece => piece.length) else never
  (longest, half) = (pieces[at], pieces[at].length / 2.0)
  if not longest.can_follow(half) { return Piece { ..longest, kind, length } }
  var middle = longest.pose_at(half)
  if kind == :straight { middle.curvature = 0.0 }
  behind = length_of(pieces[..at]) + half
  piece = Piece { kind, length, start: middle, end_curvature: middle.curvature }
  if piece.can_follow(-behind) { Piece { ..piece, start: piece.pose_at(-behind) } } else { piece }
}

pub fn length_of(pieces: [Piece]) -> F64 { pieces.sum(piece => piece.length) }
