import math { tau }
import ./layouts {
  beside, curve, high_speed, line_of, main_line, northward_line, shifted_survey, simple_curve,
  straight, survey_of,
}
import ./surveys { indexes, is_as_built, piers, shifted, supports }

test "recovers a curve, and lists the supports that can't reach it" {
  built = simple_curve(7000.0)
  var positions = survey_of(built, 10.0, 0.0005)
  faults = [(0, 0.05), (30, 0.007), (80, -0.007), (140, 0.3), (141, 0.3), (280, -0.04)]
  for (i, offset) in faults { positions[i] = beside(built, F64(i) * 10.0, offset) }

  alignment = fit(supports(positions, right: 0.004), high_speed)
  expect alignment.elements.map(element => element.kind) == built.map(piece => piece.kind)
  expect (1.0 / alignment.elements[2].start.curvature).is_near(7000.0, 2.0)
  expect alignment.beyond_adjustment == [0, 80, 140, 141, 280]
  for (i, offset) in faults {
    expect alignment.measurements[i].correction.is_near(-offset, 0.002)
  }

  for i, measured in alignment.measurements {
    expect measured.chainage.is_near(F64(i) * 10.0, 0.002)
  }
}

test "two arcs that turn opposite ways may share one clothoid" {
  (right, left) = (1.0 / 7000.0, -1.0 / 9000.0)
  built = northward_line([(800.0, right), (900.0, left), (1500.0, left)], first_curvature: right)
  alignment = fit(piers(built), main_line)
  expect is_as_built(alignment, built, 1.0)
  expect alignment.beyond_adjustment.is_empty() and alignment.doubtful.is_empty()
}

test "a bad last point doesn't bend the short straight that it's on" {
  bend = -1.0 / 8243.0
  built = line_of(0.0, [(477.0, 0.0), (367.0, bend), (1793.0, bend), (204.0, 0.0), (170.0, 0.0)])
  var positions = survey_of(built, 32.7, 0.001)
  last = positions.size - 1
  positions[last] = beside(built, F64(last) * 32.7, 0.68)

  alignment = fit(supports(positions, right: 0.004), high_speed)
  expect alignment.elements.map(element => element.kind) == built.map(piece => piece.kind)
  expect alignment.beyond_adjustment == [last]
  expect alignment.measurements[last].correction.is_near(-0.68, 0.005)
}

test "a curve that was built too tight is opened out, and its supports are listed" {
  radius = each(6900.0, 3000.0)
  bend = 1.0 / radius
  built = line_of(0.0, [(3000.0, 0.0), (400.0, bend), (800.0, bend), (400.0, 0.0), (3000.0, 0.0)])
  points = supports(survey_of(built, 50.0), right: 0.004)
  alignment = fit(points, Limits { ..high_speed, min_radius: 7000.0 })
  expect alignment.elements.map(element => element.kind) == built.map(piece => piece.kind)
  expect 7000.0 <= 1.0 / alignment.elements[2].start.curvature < 7000.001
  expect alignment.beyond_adjustment.any(i => 68 <= i <= 84)

  // The far straights stay put, unless the curve moves so much that turning them fits better.
  if radius == 6900.0 { expect alignment.beyond_adjustment.all(i => 20 <= i <= 132) }
}

test "a compound curve that's all too tight becomes one arc" {
  (wide, tight) = (1.0 / 4000.0, 1.0 / 3000.0)
  built = line_of(wide, [(600.0, wide), (200.0, tight), (600.0, tight)])
  alignment = fit(supports(survey_of(built, 20.0)), Limits { ..high_speed, min_radius: 7000.0 })
  expect alignment.elements.map(element => element.kind) == [:arc]
}

// The track swings from side to side in waves of 2 km, so a straight misses it by their height.
// Between one and two times the wander, it can come out either way (see NOTES.md).
test "a bend is a fault or a curve according to the wander that was given" {
  wander = each(0.004, 0.02, 0.2)
  (miss, is_fault) = each((0.8 * wander, true), (2.0 * wander, false))
  built = line_of(0.0, [(4000.0, 0.0)])
  positions =
    List.filled_by(201, i => beside(built, F64(i) * 20.0, miss * (F64(i) * tau / 100.0).cos()))
  alignment = fit(supports(positions), Limits { ..high_speed, wander })
  expect (alignment.elements.map(element => element.kind) == [:straight]) == is_fault
  expect alignment.measurements.all(measured => measured.offset.abs() < wander)
}

test "a bend of a minute of arc between two long straights is found" {
  bend = 1.0 / 800_000.0
  built = line_of(0.0, [(7000.0, 0.0), (120.0, bend), (120.0, bend), (120.0, 0.0), (7000.0, 0.0)])
  alignment = fit(supports(survey_of(built, 32.7, 0.001)), high_speed)
  expect alignment.measurements.all(measured => measured.offset.abs() < high_speed.wander)
}

// Whether it was lost once hung on the last digits, so it's tried with and without them.
test "a slight curve beside another curve is found" {
  (before, other, between, radius, after, spacing) = each(
    (3700.0, curve(410.0, 2600.0, -11_000.0), 1300.0, 20_000.0, 5200.0, 5.0),
    (4000.0, curve(590.0, 2300.0, 8000.0), 1100.0, -20_000.0, 2500.0, 10.0),
  )
  built = northward_line(
    straight(before) + other + straight(between) + curve(20.0, 20.0, radius) + straight(after)
  )
  scale = each(1e5, 1e12)
  positions = survey_of(built, spacing).map(at => Position {
    north: (at.north * scale).round() / scale,
    east: (at.east * scale).round() / scale,
  })

  limits = Limits { ..main_line, min_transition_length: 20.0, min_arc_or_straight_length: 20.0 }
  alignment = fit(supports(positions), limits)
  expect alignment.elements.map(element => element.kind) == built.map(piece => piece.kind)
  expect alignment.measurements.all(measured => measured.offset.abs() < 0.005)
  expect alignment.beyond_adjustment.is_empty()
}

// The next three lines are wrong, and the points can't show it. A fit that got them right would do
// too.
test "shifted piers that pass for a curve make it doubtful" {
  built = northward_line(straight(1100.0) + curve(370.0, 400.0, 12_000.0) + straight(2600.0))
  positions = shifted_survey(built, 10.0, at => 0.12 * max(0.0, 1.0 - (at - 1200.0).abs() / 160.0))
  alignment = fit(supports(positions), main_line)
  expect alignment.elements.size == 7 and alignment.doubtful == [1, 2]
}

test "five bad points that pass for a curve make it doubtful" {
  built = northward_line(
    straight(800.0)
      + curve(670.0, 1000.0, -7000.0)
      + straight(1900.0)
      + curve(590.0, 1100.0, 8000.0)
      + straight(1300.0)
  )
  alignment = fit(piers(built, shifted(indexes(218, 222), 0.5)), main_line)
  expect alignment.elements.size == 11 and alignment.doubtful == [7, 8, 9]
}

test "a line that a long gap has misled is doubtful" {
  built = northward_line(
    straight(500.0)
      + curve(410.0, 400.0, -11_000.0)
      + straight(200.0)
      + curve(300.0, 400.0, -5500.0)
      + straight(700.0)
  )
  positions = survey_of(built, 10.0)
  alignment = fit(supports(positions[..=90] + positions[190..]), main_line)
  expect alignment.elements.size == 7 and alignment.doubtful == [0, 1, 2, 3, 4, 5]
}

test "a straight is doubtful if 100 m of it is off to one side, whatever its adjustments are" {
  (last_right, last_left, is_long) =
    each((1610.0, 0.0, true), (1590.0, 0.0, false), (1550.0, 1610.0, false))
  positions = shifted_survey(northward_line(straight(3000.0)), 10.0, at => {
    if 1500.0 <= at <= last_right {
      0.03
    } else if last_right < at <= last_left {
      -0.03
    } else {
      0.0
    }
  })

  adjustment = each(0.01, F64.infinity())
  alignment = fit(supports(positions, adjustment, adjustment), main_line)
  expect alignment.elements.map(element => element.kind) == [:straight]
  expect alignment.doubtful == if is_long { [0] } else { [] }
}

test "an arc that was built within 1% of its limit is doubtful, though no support is listed" {
  (arc, doubtful): (F64, List<Size>) = each((201.0, [2]), (205.0, []))
  built = northward_line(straight(1000.0) + curve(540.0, arc, 7000.0) + straight(1000.0))
  alignment = fit(supports(survey_of(built, 10.0), right: 0.004), main_line)
  expect alignment.beyond_adjustment.is_empty() and alignment.doubtful == doubtful
}

test "a correction that takes exactly the adjustment isn't listed" {
  point = supports([Position { north: 0.0, east: 0.0 }], right: 0.004)[0]
  expect point.can_move(0.004) and point.can_move(-0.01)
  expect not point.can_move(0.0040001) and not point.can_move(-0.0100001)
}

test "a point that isn't at a support is never listed" {
  built = line_of(0.0, [(1000.0, 0.0)])
  var points = supports(survey_of(built, 20.0), right: 0.004)
  far = beside(built, 500.0, 1.0)
  points[25] = Point {
    north: far.north,
    east: far.east,
    adjustment_left: F64.infinity(),
    adjustment_right: F64.infinity(),
  }

  expect fit(points, high_speed).beyond_adjustment.is_empty()
}

test "two points make a straight" {
  alignment = fit(supports(survey_of(line_of(0.0, [(32.0, 0.0)]), 32.0)), high_speed)
  expect alignment.elements.map(element => element.kind) == [:straight]
  expect alignment.measurements[1].chainage.is_near(32.0, 1e-6)
}

test "shots that are repeated or a little out of order are measured where they lie" {
  built = line_of(0.001, [(300.0, 0.001)])
  chainages = [3.0, 0.0, 50.0, 50.0, 100.0, 98.0, 150.0, 200.0, 250.0, 300.0, 296.0]
  alignment = fit(supports(chainages.map(at => beside(built, at, 0.0))), Limits {
    ..high_speed,
    min_radius: 500.0,
  })

  for i, measured in alignment.measurements {
    expect measured.chainage.is_near(chainages[i], 1e-4) and measured.offset.abs() < 1e-6
  }
}

test "a bad point is refused by its index" {
  var points = supports(survey_of(simple_curve(7000.0), 100.0))
  points[9].adjustment_right = each(-0.001, F64.nan())
  expect fit(points, high_speed) fails :bad_adjustment(9)
  points[4].east = each(F64.nan(), F64.infinity())
  expect fit(points, high_speed) fails :bad_coordinate(4)
  expect fit(points[..1], high_speed) fails :too_few_points
}

test "each limit has to be a finite length above zero" {
  bad = each(0.0, -1.0, F64.nan(), F64.infinity())
  limits = each(
    Limits { ..high_speed, min_radius: bad },
    Limits { ..high_speed, min_transition_length: bad },
    Limits { ..high_speed, min_arc_or_straight_length: bad },
    Limits { ..high_speed, wander: bad },
  )
  expect fit(supports(survey_of(simple_curve(7000.0), 100.0)), limits) fails :bad_limits
}

test "limits that are next to nothing still give the curve" {
  built = simple_curve(7000.0)
  tiny = Limits {
    ..high_speed,
    min_radius: 1e-73,
    min_transition_length: 1e-242,
    min_arc_or_straight_length: 1e-242,
  }

  points = supports(survey_of(built, 20.0, 0.001))
  expect fit(points, tiny).elements.map(element => element.kind) == built.map(piece => piece.kind)
  expect fit(points[..2], tiny).elements.map(element => element.kind) == [:straight]
}

// Zero and infinity are refused, so these are what a caller passes who means them.
test "a wander that's next to nothing still gives a line through the points" {
  points = supports(survey_of(simple_curve(7000.0), 20.0, 0.001))
  alignment = fit(points, Limits { ..high_speed, wander: F64.epsilon() })
  expect alignment.measurements.all(measured => measured.offset.abs() < 0.005)
}

test "the largest wander gives one straight" {
  points = supports(survey_of(simple_curve(7000.0), 20.0, 0.001))
  alignment = fit(points, Limits { ..high_speed, wander: F64.max_value() })
  expect alignment.elements.map(element => element.kind) == [:straight]
}

// Held at the limit, the arcs join up one by one. Tracing what they'd become once caused a panic.
test "a spiral that would be one arc of a hundred circles is refused" {
  (wide, tight) = (1.0 / 100.0, 1.0 / 99.9)
  var shapes: List<(F64, F64)> = [(7000.0, wide)]
  for _ in 0..4 {
    shapes += [(100.0, tight), (7000.0, tight), (100.0, wide), (7000.0, wide)]
  }

  points = supports(survey_of(line_of(wide, shapes), 30.0))
  expect fit(points, Limits { ..high_speed, min_radius: 100.001 }) fails :no_fit
}

test "coordinates too large to work with are refused" {
  far = Position { north: 1e300, east: -1e300 }
  expect fit(supports([far * -1.0, far * 0.5, far]), high_speed) fails :no_fit
}

// It may be refused, but it mustn't panic or give an answer with a number missing.
test "any numbers at all" (steps: List<(F64, F64)>, radius: F64, length: F64, wander: F64) {
  var positions = List<Position>(), at = Position { north: 0.0, east: 0.0 }
  for (north, east) in steps {
    at += Position { north: north.abs(), east }
    positions.push(at)
  }

  limits = Limits {
    min_radius: radius.abs(),
    min_transition_length: length.abs(),
    min_arc_or_straight_length: length.abs(),
    wander: wander.abs(),
  }

  alignment = fit(supports(positions), limits) catch _ { return }
  expect alignment.measurements.all(
    point => point.chainage.is_finite() and point.offset.is_finite()
  )
}
