import ./layouts { simple_curve }

test "a point at a join belongs to the later element, and one at the end to the last" {
  line = simple_curve(7000.0)
  (piece, distance, element, chainage) =
    each((0, 0.0, 0, 0.0), (0, 600.0, 1, 600.0), (1, 0.0, 1, 600.0), (4, 600.0, 4, 2800.0))
  foot = Foot { piece, trace: line[piece].trace(distance), offset: 0.25, overshoot: 0.0 }
  expect measurement_of(foot, elements_of(line))
    == Measurement { element, chainage, offset: 0.25, correction: -0.25 }
}
