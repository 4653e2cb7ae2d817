// Surveys of sound track that stop in awkward places.

import ./alignment { Point, fit }
import ./geometry { Kind, Piece }
import ./layouts { curve, northward_line, straight, the_bend }
import ./limits { Limits }
import ./surveys { piers }

// A line's piers from `first` to `last`, with their coordinates rounded to 0.1 mm.
fn stretch(line: [Piece], first: Size, last: Size) -> List<Point> {
  piers(line)[first..=last].map(pier => Point {
    ..pier,
    north: (pier.north * 1e4).round() / 1e4,
    east: (pier.east * 1e4).round() / 1e4,
  })
}

fn limits_of(min_radius: F64, transition: F64, arc_or_straight: F64) -> Limits {
  Limits {
    min_radius,
    min_transition_length: transition,
    min_arc_or_straight_length: arc_or_straight,
    wander: 0.02,
  }
}

// In either direction, the elements are these, each to 1 m, and no point is 5 mm off.
fn expect_elements(points: [Point], limits: Limits, built: [(Kind, F64)]) {
  is_reversed = each(false, true)
  alignment = fit(if is_reversed { points.reversed() } else { copy points }, limits)
  elements = if is_reversed { alignment.elements.reversed() } else { alignment.elements }
  expect elements.map(element => element.kind) == built.map(((kind, _)) => kind)
  for i, element in elements {
    expect (element.end_chainage - element.start_chainage).is_near(built[i].1, 1.0)
  }

  expect alignment.beyond_adjustment.is_empty()
  expect alignment.measurements.all(measured => measured.offset.abs() < 0.005)
}

fn reverse_curve(right: List<(F64, F64)>, between: F64, left: List<(F64, F64)>) -> List<Piece> {
  northward_line(straight(600.0) + right + straight(between) + left + straight(600.0))
}

test "a short survey keeps the straight between two clothoids" {
  line = reverse_curve(curve(360.0, 460.0, 9000.0), 290.0, curve(360.0, 360.0, -7000.0))
  built: List<(Kind, F64)> = [(:clothoid, 308.0), (:straight, 290.0), (:clothoid, 330.0)]
  expect_elements(stretch(line, 46, 75), limits_of(5500.0, 300.0, 200.0), built)
}

test "a short survey keeps the straight between two gentle clothoids" {
  line = reverse_curve(curve(370.0, 320.0, 12_000.0), 420.0, curve(340.0, 400.0, -12_000.0))
  built: List<(Kind, F64)> = [(:clothoid, 220.0), (:straight, 420.0), (:clothoid, 224.0)]
  expect_elements(stretch(line, 45, 72), limits_of(5500.0, 300.0, 200.0), built)
}

test "a survey may end just inside an arc at the minimum radius" {
  built: List<(Kind, F64)> = [(:straight, 640.0), (:clothoid, 540.0), (:arc, 68.0)]
  expect_elements(stretch(the_bend(), 0, 39), limits_of(7000.0, 200.0, 200.0), built)
}

test "a survey may have just its last point in an arc at the minimum radius" {
  line = northward_line(straight(700.0) + curve(300.0, 400.0, 5500.0) + straight(600.0))
  built: List<(Kind, F64)> = [(:straight, 700.0), (:clothoid, 300.0), (:arc, 24.0)]
  expect_elements(stretch(line, 0, 32), limits_of(5500.0, 300.0, 200.0), built)
}

test "a long survey keeps its last straight" {
  line = reverse_curve(curve(580.0, 700.0, 9000.0), 350.0, curve(660.0, 380.0, -9000.0))
  middle: List<(Kind, F64)> = [
    (:arc, 700.0),
    (:clothoid, 580.0),
    (:straight, 350.0),
    (:clothoid, 660.0),
    (:arc, 380.0),
    (:clothoid, 660.0),
  ]

  (points, limits, built): (List<Point>, Limits, List<(Kind, F64)>) = each(
    (
      stretch(line, 32, 154),
      limits_of(5500.0, 450.0, 300.0),
      [(Kind.clothoid, 156.0)] + middle + [(Kind.straight, 418.0)],
    ),
    (
      stretch(line, 0, 148),
      limits_of(5500.0, 500.0, 200.0),
      [(Kind.straight, 600.0), (Kind.clothoid, 580.0)] + middle + [(Kind.straight, 226.0)],
    ),
  )
  expect_elements(points, limits, built)
}
