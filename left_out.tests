import ./alignment { Alignment, Point, Steered, fit, steer }
import ./geometry { Piece }
import ./layouts {
  beside, curve, high_speed, line_of, main_line, northward_line, straight, the_bend, the_straight,
}
import ./surveys {
  has_offsets, indexes, is_as_built, leaving_out, mistyping, piers, shifted, supports,
}

test "left-out points don't pull the line, and are listed if they can't reach it" {
  five = indexes(48, 52)
  pulled = fit(piers(the_straight(), shifted(five, 0.014)), main_line).measurements
  expect pulled[50].offset.is_near(0.0137, 1e-4) and pulled[0].offset.is_near(-0.0003, 1e-4)

  (meters, listed): (F64, List<Size>) = each((0.014, five), (0.008, []))
  alignment = fit(leaving_out(five, piers(the_straight(), shifted(five, meters))), main_line)
  expect has_offsets(alignment, five, meters) and alignment.beyond_adjustment == listed
}

test "nine shifted piers pass for a curve until they're left out" {
  nine = indexes(40, 48)
  points = piers(the_bend(), shifted(nine, 0.06))
  misled = fit(points, main_line)
  expect misled.elements.size == 7 and misled.beyond_adjustment == indexes(35, 39) + indexes(47, 53)

  alignment = fit(leaving_out(nine, points), main_line)
  expect is_as_built(alignment, the_bend()) and has_offsets(alignment, nine, 0.06)
  expect alignment.beyond_adjustment == nine and alignment.doubtful == [2]
}

test "two bad points on a short curve get their true corrections when they're left out" {
  built = northward_line(straight(1000.0) + curve(260.0, 110.0, 6000.0) + straight(700.0))
  points = leaving_out([41, 42], piers(built, shifted([41, 42], -5.0)))
  alignment = fit(points, Limits { ..high_speed, min_radius: 3000.0 })
  expect alignment.elements.map(element => element.kind) == built.map(piece => piece.kind)
  expect alignment.beyond_adjustment == [41, 42]
  for i in [41, 42] {
    expect alignment.measurements[i].correction.is_near(5.0, 0.001)
  }
}

test "left-out points on both sides of a join are each in their own element" {
  alignment = fit(leaving_out(indexes(34, 40), piers(the_bend(), [(37, -0.02)])), main_line)
  expect is_as_built(alignment, the_bend())
  (before, after) = (alignment.measurements[36], alignment.measurements[37])
  expect before.element == 1 and before.chainage.is_near(1152.0, 0.001)
  expect after.element == 2 and after.chainage.is_near(1184.0, 0.001)
  expect alignment.beyond_adjustment == [37] and has_offsets(alignment, [37], -0.02)
}

test "steering spares a left-out point, or holds it, like any other" {
  five = indexes(48, 52)
  points = leaving_out(five, piers(the_straight(), shifted(five, 0.014)))
  Steered { alignment, shift, spared } = steer(points, main_line, 0.02, [])
  expect spared == five and alignment.beyond_adjustment.is_empty()
  expect shift.size == 101 and shift.all(meters => meters.is_near(0.004, 1e-4))
  expect steer(points, main_line, 0.02, [50])
    == Steered { alignment: fit(points, main_line), shift: points.map(_ => 0.0), spared: [] }
}

test "only the other points decide whether the survey doubles back" {
  points = piers(the_straight(), [(50, 100.0)])
  alignment = fit(leaving_out([50], points), main_line)
  expect is_as_built(alignment, the_straight()) and alignment.beyond_adjustment == [50]
  expect has_offsets(alignment, [50], 100.0)
  expect alignment.measurements[50].chainage.is_near(1600.0, 0.001)
  expect fit(leaving_out(each([], indexes(10, 12)), points), main_line) fails :doubles_back(50)
}

test "a left-out point's numbers are still checked" {
  var points = leaving_out([50], piers(the_straight()))
  points[50].adjustment_left = -0.01
  expect fit(points, main_line) fails :bad_adjustment(50)
  points[50].north = F64.nan()
  expect fit(points, main_line) fails :bad_coordinate(50)
}

test "it takes two different points that aren't left out" {
  var points = leaving_out(indexes(each(0, 1, 2), 100), piers(the_straight()))
  points[1].north = points[0].north
  expect fit(points, main_line) fails :too_few_points
}

fn has_even_chainages(alignment: Alignment) -> Bool {
  indexes(0, 100).all(i => alignment.measurements[i].chainage.is_near(32.0 * F64(i), 0.001))
}

test "the line is drawn on to reach points that are left out at its ends" {
  line = each(
    the_straight(),
    the_bend(),
    line_of(1.0 / 7000.0, [(3200.0, 1.0 / 7000.0)]),
    line_of(-1.0 / 9000.0, [(1000.0, -1.0 / 6000.0), (1200.0, -1.0 / 6000.0), (1000.0, -1e-5)]),
  )
  ends: List<Size> = each([0], [100], indexes(0, 3) + indexes(97, 100))
  points = leaving_out(ends, piers(line, shifted(ends, 0.014)))
  alignment = fit(points, main_line)
  expect is_as_built(alignment, line) and has_offsets(alignment, ends, 0.014)
  expect has_even_chainages(alignment) and alignment.beyond_adjustment == ends
  expect alignment.elements[0].start.heading.is_near(line[0].start.heading, 1e-6)
  expect steer(points, main_line, 0.02, []).spared == ends
}

// Point 20 is at the first join, and the limit of 540 m is the clothoids' own length.
test "a clothoid that's drawn on until it runs out of curvature gives way to a straight" {
  ends = indexes(0, each(19, 24)) + indexes(78, 100)
  limits = Limits { ..main_line, min_transition_length: each(200.0, 540.0) }
  alignment = fit(leaving_out(ends, piers(the_bend())), limits)
  expect is_as_built(alignment, the_bend()) and has_offsets(alignment)
  expect has_even_chainages(alignment)
}

// The survey ends 1,020 m into a curve, and the points in the fit stop 252 m into it.
fn into_a_curve(transition: F64, radius: F64) -> List<Piece> {
  northward_line(straight(2180.0) + curve(transition, 1020.0 - transition, radius)[..2])
}

test "a clothoid that's drawn on until it gets to the minimum radius gives way to an arc" {
  line = into_a_curve(400.0, each(5000.0, -5000.0))
  alignment = fit(leaving_out(indexes(77, 100), piers(line)), main_line)
  expect is_as_built(alignment, line) and has_offsets(alignment)
}

test "a left-out last point may lie just where a clothoid gets to the minimum radius" {
  line = northward_line(straight(2800.0) + [(each(399.9995, 400.0, 400.0005), 1.0 / 5000.0)])

  // The shortest line stops just before its last pier, where `piers` would put none.
  points = supports(List.filled_by(101, i => beside(line, 32.0 * F64(i), 0.0)))
  expect has_offsets(fit(leaving_out(indexes(97, 100), points), main_line))
}

test "there's no fit if a clothoid would get to the minimum radius before it's long enough" {
  points = leaving_out(indexes(77, 100), piers(into_a_curve(400.0, 5000.0)))
  limits = Limits { ..main_line, min_transition_length: 500.0 }
  expect fit(points[..81], limits).elements.size == 2
  expect fit(points, limits) fails :no_fit
}

test "a clothoid that runs out of curvature before it's long enough carries on" {
  line = line_of(1.0 / 7000.0, [(2600.0, 1.0 / 7000.0), (600.0, -1.0 / 7000.0)])
  limits = Limits { ..main_line, min_transition_length: 400.0 }
  alignment = fit(leaving_out(indexes(90, 100), piers(line)), limits)
  expect is_as_built(alignment, line) and has_offsets(alignment)
}

test "a left-out point that's mistyped to before the start moves the zero of chainage" {
  points = leaving_out([50], mistyping([(50, -10_000.0)], piers(the_bend())))
  Alignment { measurements, beyond_adjustment, .. } = fit(points, main_line)
  expect beyond_adjustment == [50] and measurements[50].offset.is_near(35.715, 0.001)
  for (i, chainage) in [(50, 0.0), (0, 8401.13), (100, 11_601.13)] {
    expect measurements[i].chainage.is_near(chainage, 0.001)
  }
}

// Some of these are past the curve's center, and some are beyond an end of the line.
test "a left-out point may be mistyped by any distance, and the others are still steered" {
  var points = leaving_out([20, 50], piers(the_bend(), [(20, 0.012)]))
  points[50].north += each(-3e6, -9000.0, -2000.0, 0.0, 1000.0, 9000.0, 3e6)
  points[50].east += each(-9000.0, 5000.0, 9000.0, 30_000.0)
  Alignment { elements, measurements, beyond_adjustment, .. } = fit(points, main_line)
  expect elements.size == 5 and beyond_adjustment == [20, 50]
  expect (measurements[100].chainage - measurements[0].chainage).is_near(3200.0, 0.001)
  expect steer(points, main_line, 0.02, []).spared == [20]
}

test "a left-out point may be mistyped far beyond a clothoid that ends the survey" {
  var points = leaving_out([10], piers(the_bend())[..30])
  points[10].north += each(3000.0, 3e6)
  expect fit(points, main_line).beyond_adjustment == [10]
}
