import ./layouts { curve, main_line, northward_line, straight }
import ./report { elements_of }

// Takes each point's chainage and offset. The line's joins are at 300, 600, 900 and 1,200 m.
fn doubtful_for(points: [(F64, F64)], wander: F64 = 0.02) -> List<Size> {
  elements =
    elements_of(northward_line(straight(300.0) + curve(300.0, 300.0, 7000.0) + straight(300.0)))
  measurements = points.map(((chainage, offset)) => Measurement {
    element: elements.find_last_where(element => element.start_chainage <= chainage) else 0,
    chainage,
    offset,
    correction: -offset,
  })

  find_doubtful(elements, measurements, Limits { ..main_line, wander })
}

test "a run is long from exactly 100 m, and a point that's exactly the wander off isn't in it" {
  side = each(1.0, -1.0)
  off = side * 0.021
  expect doubtful_for([(0.0, off), (100.0, off)]) == [0]
  expect doubtful_for([(0.0, off), (99.999, off)]).is_empty()
  expect doubtful_for([(0.0, off), (50.0, each(side * 0.02, -off)), (100.0, off)]).is_empty()
}

test "a run's points may be out of order" {
  expect doubtful_for([(5.0, 0.03), (0.0, 0.03), (100.0, 0.03), (95.0, 0.03)]) == [0]
  expect doubtful_for([(302.0, 0.03), (298.0, 0.03), (400.0, 0.03)]) == [0, 1]
}

test "a run marks just the elements that hold its points, and each only once" {
  expect doubtful_for([(290.0, 0.0), (590.0, 0.03), (910.0, 0.03), (1210.0, 0.0)]) == [1, 3]
  expect doubtful_for([(0.0, 0.03), (100.0, 0.03), (110.0, -0.03), (210.0, -0.03)]) == [0]
}

test "a wander that's next to nothing counts as 0.1 mm here too" {
  expect doubtful_for([(0.0, 0.00009), (100.0, 0.00009)], 1e-12).is_empty()
  expect doubtful_for([(0.0, 0.00011), (100.0, 0.00011)], 1e-12) == [0]
}

test "each inner element is held to its own limit, and the first and last to none" {
  line = elements_of(northward_line(straight(1.0) + curve(404.0, 202.0, 7000.0) + straight(1.0)))
  limits = Limits { ..main_line, min_transition_length: 400.0 }
  expect find_doubtful(line, [], limits).is_empty()
  expect find_doubtful(line, [], Limits { ..limits, min_transition_length: 400.1 }) == [1, 3]
  expect find_doubtful(line, [], Limits { ..limits, min_arc_or_straight_length: 200.1 }) == [2]
}
