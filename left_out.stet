// Fits a line to the points that aren't left out, and then measures all of them against it.

import ./fitting { Fit, Goal, measure }
import ./geometry { Position }
import ./limits { Limits }
import ./problem { Problem }
import ./recovery { max_overshoot, recover }

// The line has a foot for each point, whether or not it's left out.
pub fn recover_without(left_out: [Bool], points: [Position], limits: Limits) -> Fit fails Problem {
  require limits.are_valid() and left_out.size == points.size

  if not left_out.has(true) { return recover(points, limits) }

  kept = find_kept(left_out)
  shaped = recover(kept.map(i => points[i]), limits) catch :doubles_back(at) {
    fail :doubles_back(kept[at])
  }

  goal = Goal {
    points,
    from: shaped.line[0].start.position,
    to: shaped.line[shaped.line.size - 1].end().position,
    limits,
    max_curvature: limits.max_curvature(),
  }

  whole = measure(shaped.line, goal)
  if not whole.feet.all(foot => foot.overshoot.abs() <= max_overshoot) { fail :no_fit }
  whole
}

// The index of each point that isn't left out.
fn find_kept(left_out: [Bool]) -> List<Size> {
  var kept = List<Size>()
  for i, is_left_out in left_out {
    if not is_left_out { kept.push(i) }
  }

  kept
}
