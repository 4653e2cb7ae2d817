import ./layouts { beside, line_of }
import ./projection { find_feet }

// A change to each unknown that moves the end of a 500 m piece by about a millimeter.
const nudges = [1e-3, 1e-8, 1e-3, 1e-3, 1e-6, 1e-8]

fn nudged(piece: Piece, unknown: Int) -> Piece {
  var x = [0.0; 6], changed = piece
  x[unknown] = nudges[unknown]
  changed.length += x[length]
  changed.start.position += Position { north: x[north], east: x[east] }
  changed.start.heading += x[heading]
  changed.start.curvature += x[curvature]
  changed.end_curvature += if piece.kind == :clothoid { x[end_curvature] } else { x[curvature] }
  changed
}

test "the handover predicts how a nudge moves the piece's end" {
  piece = line_of(0.002, [(500.0, each(0.002, -0.001))])[0]
  unknown = each(0..6)
  var stage = Stage {}
  stage.hand_over(piece, piece.end())

  actual = change_of_start(piece.end(), nudged(piece, unknown).end())
  for i in 0..4 {
    predicted = stage.handover[i].cells[unknown] * nudges[unknown]
    expect predicted.is_near(actual[north + i], nudges[north + i] * 1e-4)
  }
}

test "the model predicts how a nudge changes a point's offset" {
  piece = line_of(0.002, [(500.0, each(0.002, -0.001))])[0]
  unknown = each(0..6)
  point = beside([piece], 350.0, 0.01)
  foot = find_feet([piece], [point])[0]

  equation = movement(piece, foot.trace, foot.trace.ahead.turned_right())
  predicted = foot.offset - equation.cells[unknown] * nudges[unknown]
  expect predicted.is_near(find_feet([nudged(piece, unknown)], [point])[0].offset, 1e-7)
}

test "a start that slides along its circle has only moved ahead" {
  arc = line_of(0.002, [(100.0, 0.002)])[0]
  x = change_of_start(arc.start, arc.end())
  moved = Position { north: x[north], east: x[east] }
  expect (moved - direction(arc.start.heading) * 100.0).length() < 1e-8
}
