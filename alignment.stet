// Recovers a railway's straights, arcs and transitions from surveyed points on its centerline.

import ./geometry { Position }
import ./limits { Limits }
import ./problem { Problem }
import ./recovery { recover }
import ./report { Element, Measurement, elements_of, measurement_of }

// A surveyed point on the centerline, in meters on a plane grid.
pub data Point {
  north: F64,
  east: F64,
  // How far its support can still move the track each way, as seen facing the later points. Use
  // infinity for a point that isn't at a support.
  adjustment_left: F64,
  adjustment_right: F64,
}

pub data Alignment {
  // In order along the line.
  elements: List<Element>,
  // One for each point, in the order that they were given.
  measurements: List<Measurement>,
  // The index of each point whose correction is more than its support's adjustment, in order.
  beyond_adjustment: List<Size>,
}

// Fits one unbroken line to points that are in order along it, and measures each point against it.
export fn fit(points: [Point], limits: Limits) -> Alignment fails Problem {
  if not limits.are_valid() { fail :bad_limits }
  for i, point in points {
    if not (point.north.is_finite() and point.east.is_finite()) { fail :bad_coordinate(i) }
    if not (point.adjustment_left >= 0.0 and point.adjustment_right >= 0.0) {
      fail :bad_adjustment(i)
    }
  }

  fitted = recover(points.map(point => Position { north: point.north, east: point.east }), limits)
  elements = elements_of(fitted.line)
  measurements = fitted.feet.map(foot => measurement_of(foot, elements))
  Alignment {
    elements,
    measurements,
    beyond_adjustment: find_beyond_adjustment(points, measurements),
  }
}

fn find_beyond_adjustment(points: [Point], measurements: [Measurement]) -> List<Size> {
  require points.size == measurements.size

  var found = List<Size>()
  for i, point in points {
    if not point.can_move(measurements[i].correction) { found.push(i) }
  }

  found
}

fn Point.can_move(self, rightward: F64) -> Bool {
  -@adjustment_left <= rightward <= @adjustment_right
}
