// What a caller is told about a fitted line and its points.

import ./geometry { Kind, Piece, Pose }
import ./projection { Foot }

// A straight, arc or clothoid of the fitted line. Its curvature changes steadily from its start's
// to its end's. A chainage is a distance along the line from its start, in meters.
pub data Element { kind: Kind, start_chainage: F64, end_chainage: F64, start: Pose, end: Pose }

// Where a point lies, in meters. Left and right are as seen facing the later points.
pub data Measurement {
  // The index of its element. A point that's exactly at a join belongs to the later one.
  element: Size,
  chainage: F64,
  // How far it is to the right of the line. It's negative on the left.
  offset: F64,
  // How far to move it to the right to put it on the line.
  correction: F64,
}

pub fn elements_of(line: [Piece]) -> List<Element> {
  var elements = List<Element>(), chainage = 0.0
  for piece in line {
    end_chainage = chainage + piece.length
    elements.push(Element {
      kind: kind_of(piece),
      start_chainage: chainage,
      end_chainage,
      start: piece.start,
      end: piece.end(),
    })

    chainage = end_chainage
  }

  elements
}

// A piece's own kind says what it was free to be. An arc could still have come out straight.
fn kind_of(piece: Piece) -> Kind {
  if piece.start.curvature != piece.end_curvature { return :clothoid }
  if piece.end_curvature == 0.0 { :straight } else { :arc }
}

pub fn measurement_of(foot: Foot, elements: [Element]) -> Measurement {
  chainage = elements[foot.piece].start_chainage + foot.trace.distance
  var element = foot.piece
  while element + 1 < elements.size and chainage >= elements[element].end_chainage { element += 1 }
  Measurement { element, chainage, offset: foot.offset, correction: -foot.offset }
}
