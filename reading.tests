import ./layouts { beside, high_speed, line_of, simple_curve, survey_of }
import ./projection { find_feet }
import ./stations { chords_of }

fn sketch_of(points: [Position]) -> List<Piece> { sketch(chords_of(points), high_speed) }

test "a noisy straight or arc is read as one piece" {
  curvature = each(0.0, 1.0 / 7000.0)
  line = sketch_of(survey_of(line_of(curvature, [(2000.0, curvature)]), 5.0, 0.002))
  expect line.size == 1 and line[0].end_curvature.is_near(curvature, 1e-7)
}

test "a curve's sketch is flat at its ends, and reaches the arc's curvature" {
  line = sketch_of(survey_of(simple_curve(-7000.0), each(0.65, 32.0), 0.002))
  expect line[0].end_curvature.abs() < 5e-6 and line[line.size - 1].end_curvature.abs() < 5e-6

  // The staircases on the transitions may take in the arc's ends, but not its middle.
  middle = find_feet(line, [beside(simple_curve(-7000.0), 1400.0, 0.0)])[0].piece
  expect line[middle].kind == :arc and line[middle].end_curvature.is_near(-1.0 / 7000.0, 2e-6)
}

test "a sketch spans the survey with arcs and clothoids that keep the limits on length" {
  line = sketch_of(survey_of(simple_curve(3000.0), 10.0))
  expect line.sum(piece => piece.length).is_near(2800.0, 0.01)
  for i, piece in line {
    expect piece.kind == if i % 2 == 0 { :arc } else { :clothoid }
    expect piece.length >= 100.0
  }
}

test "one bad point doesn't start a new run" {
  straight = line_of(0.0, [(2000.0, 0.0)])
  var points = survey_of(straight, 20.0, 0.001)
  points[50] = beside(straight, 1000.0, 1.5)
  expect sketch_of(points).size == 1
}
