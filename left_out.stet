// Fits a line to the points that aren't left out, and then measures all of them against it.

import ./extension { extend }
import ./fitting { Fit, Goal }
import ./geometry { Position }
import ./limits { Limits }
import ./problem { Problem }
import ./recovery { is_finished, recover }
import ./report { are_rising_indexes }

// In meters. How far a left-out point may change another's offset.
const max_pull = 1e-4

// The line has a foot for each point, whether or not it's left out.
pub fn recover_without(left_out: [Bool], points: [Position], limits: Limits) -> Fit fails Problem {
  require limits.are_valid() and left_out.size == points.size
  claim if succeeds { is_finished(result, points, limits) }
  claim if succeeds and not left_out.has(true) { identical(result, recover(points, limits)) }
  claim if succeeds and left_out.has(true) {
    others = find_kept(left_out)
    feet = recover(pick(points, others), limits).feet
    every at, i in others { (result.feet[i].offset - feet[at].offset).abs() <= 0.0001 }
  }

  claim if fails :doubles_back(i) { i < points.size and not left_out[i] }
  claim never fails :bad_limits | :bad_coordinate(_) | :bad_adjustment(_) | :lone_end(_) | :bad_hold

  if not left_out.has(true) { return recover(points, limits) }

  kept = find_kept(left_out)
  shaped = recover(pick(points, kept), limits) catch :doubles_back(at) {
    fail :doubles_back(kept[at])
  }

  goal = Goal {
    points,
    from: shaped.line[0].start.position,
    to: shaped.line[shaped.line.size - 1].end().position,
    limits,
    max_curvature: limits.max_curvature(),
    may_lie_anywhere: left_out,
  }

  whole = extend(shaped.line, goal) else fail :no_fit
  for at, i in kept {
    if not ((whole.feet[i].offset - shaped.feet[at].offset).abs() <= max_pull) { fail :no_fit }
  }

  whole
}

// The index of each point that isn't left out.
pub fn find_kept(left_out: [Bool]) -> List<Size> {
  claim are_rising_indexes(result, left_out.size)
  claim every i in 0..left_out.size { result.has(i) == not left_out[i] }

  var kept = List<Size>()
  for i, is_left_out in left_out {
    if not is_left_out { kept.push(i) }
  }

  kept
}

pub fn pick(points: [Position], indexes: [Size]) -> List<Position> {
  proved require every i in indexes { i < points.size }

  indexes.map(i => points[i])
}
