// For the tests of `fit` and `steer`. It turns known lines into the points that a caller would
// pass, and compares the answers with those lines.

import ./alignment { Alignment, Point }
import ./geometry { Piece, Position }
import ./layouts { shifted_survey }

// Unless told otherwise, each support can move 10 mm either way.
pub fn supports(positions: [Position], left: F64 = 0.01, right: F64 = 0.01) -> List<Point> {
  positions.map(at => Point {
    north: at.north,
    east: at.east,
    adjustment_left: left,
    adjustment_right: right,
  })
}

// Supports that are this far north of the grid's zero.
pub fn northward(norths: [F64]) -> List<Point> {
  supports(norths.map(north => Position { north, east: 0.0 }))
}

// A pier's index, and how many meters it is to the right of the line.
pub type Shift = (Size, F64)

// A support every 32 m along the whole line, which is on the line unless it's shifted.
pub fn piers(line: [Piece], shifts: [Shift] = [], adjustment: F64 = 0.01) -> List<Point> {
  positions = shifted_survey(line, 32.0, at => shift_of(at / 32.0, shifts))
  supports(positions, adjustment, adjustment)
}

fn shift_of(pier: F64, shifts: [Shift]) -> F64 {
  for (i, meters) in shifts {
    if F64(i) == pier { return meters }
  }

  0.0
}

pub fn shifted(moved: [Size], meters: F64) -> List<Shift> { moved.map(i => (i, meters)) }

pub fn indexes(first: Size, last: Size) -> List<Size> {
  List.filled_by(last - first + 1, i => first + i)
}

pub fn leaving_out(marked: [Size], take points: List<Point>) -> List<Point> {
  for i in marked { points[i].left_out = true }
  points
}

// Each slip is an index, and the meters that are added to that point's north.
pub fn mistyping(slips: [(Size, F64)], take points: List<Point>) -> List<Point> {
  for (i, meters) in slips { points[i].north += meters }
  points
}

// Whether, of piers 0 to 100, those in `moved` have this offset and the rest have none, to 0.1 mm.
pub fn has_offsets(alignment: Alignment, moved: [Size] = [], meters: F64 = 0.0) -> Bool {
  indexes(0, 100).all(i => {
    alignment.measurements[i].offset.is_near(if moved.has(i) { meters } else { 0.0 }, 1e-4)
  })
}

// Whether it has the line's kinds of element, and their lengths and radii to within `meters`.
pub fn is_as_built(alignment: Alignment, line: [Piece], meters: F64 = 0.1) -> Bool {
  alignment.elements.size == line.size and indexes(0, line.size - 1).all(at => {
    (element, piece) = (alignment.elements[at], line[at])
    element.kind == piece.kind
      and (element.end_chainage - element.start_chainage).is_near(piece.length, meters)
      and (piece.kind != :arc
        or (1.0 / element.end.curvature).is_near(1.0 / piece.end_curvature, meters))
  })
}
