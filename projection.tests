import ./geometry { direction }
import ./layouts { beside, line_of, simple_curve, survey_of }

test "finds the piece, distance and offset of points in any order" {
  line = simple_curve(each(7000.0, -400.0))
  feet = find_feet(line, [
    beside(line, 750.0, 0.02),
    beside(line, 1300.0, -30.0),
    beside(line, 590.0, 1.0),
  ])
  expect feet.map(foot => foot.piece) == [1, 2, 0]
  for i, (distance, offset) in [(150.0, 0.02), (300.0, -30.0), (590.0, 1.0)] {
    expect feet[i].trace.distance.is_near(distance, 1e-5) and feet[i].offset.is_near(offset, 1e-8)
  }
}

test "a point beyond an end has its foot at that end" {
  line = line_of(0.0, [(100.0, 0.0)])
  ahead = direction(line[0].start.heading)
  feet =
    find_feet(line, [line[0].start.position - ahead * 5.0, line[0].end().position + ahead * 7.0])
  expect feet[0].trace.distance == 0.0 and feet[0].overshoot.is_near(-5.0, 1e-8)
  expect feet[1].trace.distance == 100.0 and feet[1].overshoot.is_near(7.0, 1e-8)
}

test "the second lap of a spiral isn't taken for the first" {
  line = line_of(1.0 / 300.0, [(3000.0, 1.0 / 300.0)])
  for i, foot in find_feet(line, survey_of(line, 100.0)) {
    expect foot.trace.distance.is_near(F64(i) * 100.0, 1e-5)
  }
}
