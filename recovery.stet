// The steps from a survey to its line: sketch it, prune it, and fit it within the limit on radius.

import ./fitting { Fit, Goal, fit }
import ./geometry { Position, direction }
import ./limits { Limits }
import ./problem { Problem }
import ./pruning { prune }
import ./reading { sketch }
import ./stations { chords_of, usual_spacing }

// In meters. The fit leaves far less than this between an end of the line and the outermost point.
const max_overshoot = 0.001

// The line has a foot for each point.
pub fn recover(points: [Position], limits: Limits) -> Fit fails Problem {
  chords = chords_of(points)
  (first, last) = (chords[0], chords[chords.size - 1])
  stations = chords.map(chord => chord.from) + [last.to]
  line = prune(sketch(chords, limits), stations, limits)

  goal = Goal {
    points,
    from: outermost(points, direction(first.heading) * -1.0),
    to: outermost(points.reversed(), direction(last.heading)),
    limits,
    max_curvature: limits.max_curvature(),
  }

  fitted = fit(line, goal) else fail :no_fit
  if not fitted.feet.all(foot => foot.overshoot.abs() <= max_overshoot) { fail :no_fit }
  fitted
}

// The first few points may be out of order, so the first isn't always the one at the line's end.
fn outermost(points: [Position], outward: Position) -> Position {
  require not points.is_empty()

  var found = points[0]
  for point in points {
    if (point - points[0]).length() > 2.0 * usual_spacing { break }
    if (point - found).dot(outward) > 0.0 { found = point }
  }

  found
}
