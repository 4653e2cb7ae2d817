import ./alignment { Point, fit, steer }
import ./layouts { curve, main_line, northward_line, straight, survey_of, the_bend }
import ./limits { Limits }
import ./surveys {
  has_offsets, indexes, is_as_built, leaving_out, mistyping, northward, piers, supports,
}

test "a mistyped first point is refused, and doesn't spoil the line" {
  built = northward_line(straight(100.0) + curve(590.0, 1000.0, 8000.0) + straight(500.0))
  var positions = survey_of(built, 10.0)
  sound = fit(supports(positions), main_line)
  expect sound.elements.size == 5 and sound.beyond_adjustment.is_empty()
  expect sound.doubtful.is_empty()

  positions[0] = Position { north: -300.0, east: -3.0 }
  expect fit(supports(positions), main_line) fails :lone_end(0)
  expect fit(supports(positions.reversed()), main_line) fails :lone_end(278)
}

test "an end point may be 50 m out, or three times the longest of the next three steps" {
  norths: List<F64> = each(
    [0.0, 50.0, 60.0, 70.0, 80.0],
    [0.0, 96.0, 128.0, 160.0, 192.0],
    [0.0, 200.0, 400.0, 600.0, 800.0],
    [0.0, 300.0, 310.0, 320.0],
    [0.0, 90.0, 120.0, 130.0, 140.0],
    [0.0, 90.0, 100.0, 130.0, 140.0],
    [0.0, 90.0, 100.0, 110.0, 140.0],
  )
  points = each(northward(norths), northward(norths.reversed()))
  expect fit(points, main_line).elements.map(element => element.kind) == [:straight]
}

test "an end point that's any further out is refused, and the first if both are" {
  (norths, end): (List<F64>, Size) = each(
    ([0.0, 51.0, 61.0, 71.0, 81.0], 0),
    ([0.0, 97.0, 129.0, 161.0, 193.0], 0),
    ([0.0, 100.0, 110.0, 120.0, 130.0, 230.0], 0),
    ([0.0, 10.0, 20.0, 30.0, 81.0], 4),
    ([0.0, 90.0, 100.0, 110.0, 120.0, 170.0], 0),
    ([0.0, 0.0, 0.0, 0.0, 51.0], 4),
  )
  expect fit(northward(norths), main_line) fails :lone_end(i) and i == end
}

test "a lone end is refused after bad input, and before a line that doubles back or has no fit" {
  var points = northward(each([100.0, 0.0, 10.0, 20.0, 30.0], [-1e300, 0.0, 1e200, 2e200, 3e200]))
  expect fit(points, main_line) fails :lone_end(0)
  expect fit(points, Limits { ..main_line, wander: 0.0 }) fails :bad_limits
  points[4].adjustment_left = -1.0
  expect fit(points, main_line) fails :bad_adjustment(4)
  points[4].east = F64.nan()
  expect fit(points, main_line) fails :bad_coordinate(4)
}

test "an end of the whole survey is judged with its left-out points in place" {
  gaps = leaving_out(indexes(1, 5) + indexes(95, 99), piers(the_bend()))
  expect has_offsets(fit(gaps, main_line))

  end = each(0, 100)
  expect fit(leaving_out([end], piers(the_bend(), [(end, 300.0)])), main_line) fails :lone_end(i)
    and i == end
}

test "a mistyped point beside a left-out end is refused" {
  part = leaving_out([0], mistyping([(1, -1000.0)], piers(the_bend())[25..]))
  (points, end): (List<Point>, Size) = each(
    (part, 1),
    (part.reversed(), 74),
    (leaving_out([0, 1], mistyping([(2, -1000.0)], piers(the_bend()))), 2),
  )
  expect fit(points, main_line) fails :lone_end(i) and i == end
  expect steer(points, main_line, 0.02, []) fails :lone_end(i) and i == end
}

test "an end of the whole survey is blamed before one beside a left-out end" {
  points = leaving_out([0], mistyping([(1, -1000.0)], piers(the_bend())))
  expect fit(mistyping([(100, 1000.0)], points), main_line) fails :lone_end(100)
  expect fit(leaving_out([100], mistyping([(99, 1000.0)], points)), main_line) fails :lone_end(1)
}

test "a point isn't blamed for a gap that left-out points make" {
  marked: List<Size> = each([1, 2, 3], [0, 2, 3, 4])
  alignment = fit(leaving_out(marked, piers(the_bend())), main_line)
  expect is_as_built(alignment, the_bend()) and alignment.beyond_adjustment.is_empty()
}

test "beside a left-out end, it takes a step of over 50 m and five points to be too far out" {
  too_far = leaving_out([0], northward([-20.0, 0.0, 51.0, 61.0, 71.0, 81.0]))
  expect fit(too_far, main_line) fails :lone_end(1)

  norths: List<F64> = each([-20.0, 0.0, 50.0, 60.0, 70.0, 80.0], [-20.0, 0.0, 51.0, 61.0, 71.0])
  elements = fit(leaving_out([0], northward(norths)), main_line).elements
  expect elements.map(element => element.kind) == [:straight]
}
