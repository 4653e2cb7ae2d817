// What a caller is told about a fitted line and its points.

import ./geometry { Kind, Piece, Pose }
import ./projection { Foot }

// A straight, arc or clothoid of the fitted line. Its curvature changes steadily from its start's
// to its end's. A chainage is a distance along the line from its start, in meters.
pub data Element { kind: Kind, start_chainage: F64, end_chainage: F64, start: Pose, end: Pose }

// Whether a chainage is in an element. Only the last one includes its end.
pub spec fn is_in(chainage: F64, elements: [Element], at: Int) -> Bool {
  0 <= at < elements.size
    and elements[at].start_chainage <= chainage
    and (chainage < elements[at].end_chainage
      or (at == elements.size - 1 and chainage == elements[at].end_chainage))
}

// Where a point lies, in meters. Left and right are as seen facing the later points.
pub data Measurement {
  // The index of its element. A point that's exactly at a join belongs to the later one.
  element: Size,
  chainage: F64,
  // How far it is to the right of the line. It's negative on the left.
  offset: F64,
  // How far to move it to the right to put it on the line.
  correction: F64,
}

// Whether a measurement reports this foot.
pub spec fn Measurement.is_at(self, foot: Foot, elements: [Element]) -> Bool {
  foot.piece < elements.size
    and @chainage == elements[foot.piece].start_chainage + foot.trace.distance
    and identical(@offset, foot.offset)
    and identical(@correction, -foot.offset)
}

pub spec fn are_rising_indexes(indexes: [Size], count: Int) -> Bool {
  every i in 0..indexes.size {
    indexes[i] < count and (i == 0 or indexes[i - 1] < indexes[i])
  }
}

// Whether each element's chainages carry on from the one before.
pub spec fn are_chained(elements: [Element]) -> Bool {
  every i in 0..elements.size {
    0.0 <= elements[i].start_chainage <= elements[i].end_chainage
      and (i == 0 or elements[i].start_chainage == elements[i - 1].end_chainage)
  }
}

pub spec fn Element.describes(self, piece: Piece) -> Bool {
  identical(@start, piece.start)
    and identical(@end, piece.end())
    and identical(@end.curvature, piece.end_curvature)
    and @end_chainage == @start_chainage + piece.length
    and @kind == kind_of(piece)
}

pub fn elements_of(line: [Piece]) -> List<Element> {
  proved require line.all(piece => piece.is_traceable())
  claim result.size == line.size and are_chained(result)
  claim result.is_empty() or result[0].start_chainage == 0.0
  claim every i in 0..line.size { result[i].describes(line[i]) }

  var elements = List<Element>(), chainage = 0.0
  for at, piece in line {
    invariant elements.size == at and are_chained(elements)
    invariant chainage == if at == 0 { 0.0 } else { elements[at - 1].end_chainage }

    end_chainage = chainage + piece.length
    elements.push(Element {
      kind: kind_of(piece),
      start_chainage: chainage,
      end_chainage,
      start: piece.start,
      end: piece.end(),
    })

    chainage = end_chainage
  }

  elements
}

// A piece's own kind says what it was free to be. An arc could still have come out straight.
fn kind_of(piece: Piece) -> Kind {
  if piece.start.curvature != piece.end_curvature { return :clothoid }
  if piece.end_curvature == 0.0 { :straight } else { :arc }
}

pub fn measurements_of(feet: [Foot], elements: [Element]) -> List<Measurement> {
  proved require are_chained(elements) and every foot in feet { is_within(foot, elements) }
  claim result.size == feet.size
  claim every i in 0..feet.size { result[i].is_at(feet[i], elements) }
  claim every measured in result {
    identical(measured.correction, -measured.offset) and every at: Int {
      is_in(measured.chainage, elements, at) == (at == measured.element)
    }
  }

  proof elements_never_overlap(elements)
  feet.map(foot => measurement_of(foot, elements))
}

spec fn is_within(foot: Foot, elements: [Element]) -> Bool {
  foot.piece < elements.size
    and foot.trace.distance >= 0.0
    and elements[foot.piece].start_chainage + foot.trace.distance
      <= elements[foot.piece].end_chainage
}

fn measurement_of(foot: Foot, elements: [Element]) -> Measurement {
  proved require are_chained(elements) and is_within(foot, elements)
  claim is_in(result.chainage, elements, result.element)
  claim result.is_at(foot, elements)

  chainage = elements[foot.piece].start_chainage + foot.trace.distance
  var element = foot.piece
  while element + 1 < elements.size and chainage >= elements[element].end_chainage {
    invariant element < elements.size
      and elements[element].start_chainage <= chainage <= elements[element].end_chainage

    element += 1
  }

  Measurement { element, chainage, offset: foot.offset, correction: -foot.offset }
}

proof fn elements_never_overlap(elements: [Element]) {
  require are_chained(elements)
  claim every earlier in 0..elements.size {
    every later in earlier + 1..elements.size {
      elements[earlier].end_chainage <= elements[later].start_chainage
    }
  }
}

// Rounding can't carry a chainage past the end of its element.
pub proof fn stays_within(element: Element, length: F64, distance: F64) {
  require element.start_chainage >= 0.0 and element.end_chainage == element.start_chainage + length
  claim if 0.0 <= distance <= length { element.start_chainage + distance <= element.end_chainage }
}

pub proof fn feet_stay_within(feet: [Foot], line: [Piece], elements: [Element]) {
  require elements.size == line.size and are_chained(elements)
  require every i in 0..line.size {
    elements[i].end_chainage == elements[i].start_chainage + line[i].length
  }

  require every foot in feet { foot.is_on(line) }
  claim every foot in feet { is_within(foot, elements) }
}
