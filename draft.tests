import ./layouts { beside, high_speed, line_of, simple_curve, survey_of }
import ./reading { sketch }
import ./stations { chords_of }

fn revised(points: [Position]) -> List<Piece> {
  revise(sketch(chords_of(points), high_speed), points, high_speed)
}

fn expect_recovery(built: [Piece]) {
  line = revised(survey_of(built, 20.0, 0.001))
  expect line.map(piece => piece.kind) == built.map(piece => piece.kind)
  for i, piece in line {
    expect piece.length.is_near(built[i].length, 10.0)
    expect piece.end_curvature.is_near(built[i].end_curvature, 2e-6)
  }
}

const bend = 1.0 / 7000.0

test "a straight or an arc by itself" {
  curvature = each(0.0, bend)
  expect_recovery(line_of(curvature, [(1000.0, curvature)]))
}

test "a simple curve" { expect_recovery(simple_curve(each(7000.0, -2800.0))) }

test "a reverse curve with a short straight in it" {
  expect_recovery(line_of(bend, [
    (500.0, bend),
    (400.0, 0.0),
    (160.0, 0.0),
    (400.0, -bend),
    (500.0, -bend),
  ]))
}

test "a compound curve" {
  expect_recovery(line_of(bend, [(700.0, bend), (200.0, 1.5 * bend), (700.0, 1.5 * bend)]))
}

test "a survey that begins and ends in transitions" {
  expect_recovery(line_of(bend / 3.0, [(400.0, bend), (600.0, bend), (300.0, bend / 2.0)]))
}

test "a survey that's all in one transition" { expect_recovery(line_of(0.0, [(600.0, bend)])) }

test "track that wanders within the limit is still one straight" {
  straight = line_of(0.0, [(3000.0, 0.0)])
  points = List.filled_by(151, i => beside(straight, F64(i) * 20.0, 0.015 * (F64(i) / 4.0).sin()))
  expect revised(points).map(piece => piece.kind) == [:straight]
}

test "a short first straight isn't lost to the transition after it" {
  built = line_of(0.0, [(323.7, 0.0), (439.4, bend), (515.9, bend), (642.7, 0.0), (1271.0, 0.0)])
  points = survey_of(built, 32.7, 0.002, each(1..6))
  limits = Limits { ..high_speed, min_transition_length: 200.0, min_arc_or_straight_length: 200.0 }
  line = revise(sketch(chords_of(points), limits), points, limits)
  expect line.map(piece => piece.kind) == built.map(piece => piece.kind)
}

test "a survey that reaches a little way into an element" {
  shapes: List<(F64, F64)> =
    each([(1200.0, bend), (120.0, 0.7 * bend)], [(700.0, bend), (250.0, 0.0), (130.0, 0.0)])
  expect_recovery(line_of(bend, shapes))
  expect_recovery(line_of(-1.0 / 10537.0, [
    (258.4, -1.0 / 10537.0),
    (209.9, -1.0 / 14631.0),
    (700.0, -1.0 / 14631.0),
  ]))
}

test "a survey that ends just past a short transition gets both, though the sketch has neither" {
  tight = 1.0 / 2500.0
  (built, arc) = each(
    (line_of(tight, [(900.0, tight), (100.0, 0.0), (100.0, 0.0)]), 0),
    (line_of(0.0, [(100.0, 0.0), (100.0, tight), (900.0, tight)]), 2),
  )

  // The sketch is the arc alone, drawn on to both ends of the survey.
  start = built[arc].pose_at(-length_of(built[..arc]))
  rough = Piece { ..built[arc], start, length: 1100.0 }
  line = revise([rough], survey_of(built, 10.0, 0.001), high_speed)
  expect line.map(piece => piece.kind) == built.map(piece => piece.kind)
  for i, piece in line { expect piece.length.is_near(built[i].length, 10.0) }
}

test "bad points at the ends don't get elements of their own" {
  straight = line_of(0.0, [(2000.0, 0.0)])
  var points = survey_of(straight, 20.0, 0.001)
  for (i, offset) in [(0, 0.08), (1, 0.03), (100, -0.2)] {
    points[i] = beside(straight, F64(i) * 20.0, offset)
  }

  expect revised(points).map(piece => piece.kind) == [:straight]
}
