import ./layouts { beside, high_speed, line_of, simple_curve, survey_of }

fn fit_to(sketch: [Piece], points: [Position], max_curvature: F64 = 0.01) -> Fit {
  goal = Goal {
    points,
    from: points[0],
    to: points[points.size - 1],
    limits: high_speed,
    max_curvature,
  }

  fit(sketch, goal) else panic("there's no fit")
}

// The pieces no longer meet, and each length and curvature is some way out.
fn roughened(line: [Piece]) -> List<Piece> {
  var sketch = copy line
  for edit piece in sketch {
    piece.length += if piece.kind == :clothoid { -60.0 } else { 40.0 }
    piece.start.curvature *= 1.03
    piece.end_curvature *= 1.03
  }

  sketch
}

test "a rough sketch is fitted to the line that was surveyed" {
  built = simple_curve(each(7000.0, -600.0))
  line = fit_to(roughened(built), survey_of(built, 20.0)).line
  for i, piece in line {
    expect piece.length.is_near(built[i].length, 0.001)
    expect piece.end_curvature.is_near(built[i].end_curvature, 1e-10)
    expect i == 0 or piece.start == line[i - 1].end()
  }
}

test "a transition that was built too short is held at the limit" {
  bend = 1.0 / 7000.0
  built = line_of(0.0, [(500.0, 0.0), (70.0, bend), (500.0, bend), (300.0, 0.0), (50.0, 0.0)])
  line = fit_to(built, survey_of(built, 10.0)).line
  expect line[1].length == 100.0 and line[3].length.is_near(300.0, 15.0)
  expect line[4].length < 100.0  // The survey cuts it short, so the limit doesn't apply.
}

test "an arc that was built too tight is held at the limit" {
  built = simple_curve(7000.0)
  line = fit_to(built, survey_of(built, 20.0), 1.0 / 7200.0).line
  expect line[2].end_curvature == 1.0 / 7200.0
}

// Among 101 points, one in the middle that pulls as if it were d off moves a straight by d / 100.
test "a bad point pulls as hard as one that's a quarter of the wander off" {
  wander = each(0.02, 0.4)
  built = line_of(0.0, [(2000.0, 0.0)])
  var points = List.filled_by(101, i => beside(built, F64(i) * 20.0, 0.0))
  points[50] = beside(built, 1000.0, each(wander, 5.0 * wander))
  limits = Limits { ..high_speed, wander }
  goal = Goal { points, from: points[0], to: points[100], limits, max_curvature: 0.01 }
  fitted = fit(built, goal) else panic("there's no fit")
  expect fitted.feet[0].offset.is_near(-wander / 400.0, wander / 10_000.0)
}

test "one bad point hardly moves the line" {
  built = simple_curve(7000.0)
  var points = survey_of(built, 20.0)
  points[70] = beside(built, 1400.0, 2.0)
  for i, foot in fit_to(built, points).feet {
    expect foot.offset.is_near(if i == 70 { 2.0 } else { 0.0 }, 0.001)
  }
}
