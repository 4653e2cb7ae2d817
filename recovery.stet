// The steps from a survey to its line: sketch it, revise it, and fit it within the limit on radius.

import ./draft { revise }
import ./fitting { Fit, Goal, fit, keeps_lengths }
import ./geometry { Kind, Piece, Position, alternates, direction, fused, is_sound, peak_curvature }
import ./limits { Limits, shortest_piece }
import ./problem { Problem }
import ./projection { are_feet_of, order_along }
import ./reading { sketch }
import ./stations { chords_of, usual_spacing }
import ./strays { find_strays, without_strays }

// In meters. The fit leaves far less than this between an end of the line and the outermost point.
pub const max_overshoot = 0.001

// In meters. A line that the limits hold far from its points may end this far past the last.
pub const max_overrun = 1000.0

// The share of its curvature that a tight curve keeps at each stage of being opened out.
const share_kept = 0.85

// One is nearly always enough. A fit after which pieces are dropped isn't counted.
const max_final_fits = 8

// The line has a foot for each point.
pub fn recover(points: [Position], limits: Limits) -> Fit fails Problem {
  require limits.are_valid()
  claim if succeeds { is_finished(result, points, limits) }
  claim if fails :doubles_back(i) { i < points.size }
  claim never fails :bad_limits | :bad_coordinate(_) | :bad_adjustment(_) | :lone_end(_) | :bad_hold

  all_chords = chords_of(points)
  strays = find_strays(all_chords)
  chords = without_strays(all_chords, strays)
  (first, last) = (chords[0], chords[chords.size - 1])
  stations = chords.map(chord => chord.from) + [last.to]
  goal = Goal {
    points,
    from: outermost(points, direction(first.heading) * -1.0),
    to: outermost(points.reversed(), direction(last.heading)),
    limits,
    max_curvature: limits.max_curvature(),
  }

  rough = sketch(chords, limits.for_sketch())
  if not rough.all(piece => piece.is_traceable()) { fail :no_fit }
  built = revise(rough, stations, limits)
  opened = open_out(built, Goal { ..goal, points: stations }) else fail :no_fit
  fit_to_cover(opened, Goal { ..goal, strays }) else fail :no_fit
}

// Whether a line is fit to be an answer.
pub spec fn is_finished(fitted: Fit, points: [Position], limits: Limits) -> Bool {
  are_feet_of(fitted.feet, points, fitted.line)
    and (every foot in fitted.feet { foot.overshoot.abs() <= max_overshoot })
    and is_finished_line(fitted.line, limits)
}

pub spec fn is_finished_line(line: [Piece], limits: Limits) -> Bool {
  is_sound(line, limits.max_curvature())
    and keeps_lengths(line, limits)
    and alternates(line)
    and kinds_match_curvatures(line)
}

// Whether the curvature changes along every clothoid, and along no other piece.
spec fn kinds_match_curvatures(line: [Piece]) -> Bool {
  every piece in line { (piece.kind == :clothoid) == piece.eases() }
}

// Opens out curves that were built too tight, a little at a time, since that may move the line too
// far for one fit to follow. The last of the way is left to the final fit.
fn open_out(built: [Piece], goal: Goal) -> List<Piece>? {
  proved require alternates(built)
  claim if result is some(opened) { alternates(opened) }

  var line = copy built, allowed = peak_curvature(built) * share_kept
  while allowed > goal.max_curvature {
    line = trimmed(try fit(line, Goal { ..goal, max_curvature: allowed }))
    allowed = min(allowed, peak_curvature(line)) * share_kept
  }

  line
}

// The final fit, which has to reach every point, and leave no clothoid that's really an arc.
fn fit_to_cover(sketch: [Piece], first_goal: Goal) -> Fit? {
  proved require alternates(sketch)
  claim if result is some(found) {
    found.meets(first_goal) and alternates(found.line) and kinds_match_curvatures(found.line)
  }

  claim if result is some(found) {
    every foot in found.feet { foot.overshoot.abs() <= max_overshoot }
  }

  var line = copy sketch, goal = first_goal, fits_left = max_final_fits
  while fits_left > 0 {
    invariant alternates(line)

    fitted = try fit(line, goal)
    line = without_flat_clothoids(trimmed(fitted))
    is_covered = fitted.feet.all(foot => foot.overshoot.abs() <= max_overshoot)
    if is_covered and line == fitted.line { return fitted }
    if line.size >= fitted.line.size { fits_left -= 1 }

    // Where the limits hold the line far from its points, it can settle short of them.
    behind = min(fitted.feet.map(foot => foot.overshoot).min() else 0.0, 0.0)
    beyond = max(fitted.feet.map(foot => foot.overshoot).max() else 0.0, 0.0)
    goal.from += direction(fitted.line[0].start.heading) * (2.0 * behind)
    goal.to += direction(fitted.line[fitted.line.size - 1].end().heading) * (2.0 * beyond)
  }

  none
}

// A clothoid is left flat when both of its ends are held at the limit on radius. It's then part of
// one arc with its neighbors.
fn without_flat_clothoids(line: [Piece]) -> List<Piece> {
  claim if alternates(line) { alternates(result) }
  claim every piece in result { not (piece.kind == :clothoid and piece.sharpness() == 0.0) }

  var rest = copy line
  while rest.find_where(piece => piece.is_flat_clothoid()) is some(at) {
    (from, to) = (max(at - 1, 0), min(at + 2, rest.size))
    kind: Kind = if rest[at].end_curvature == 0.0 { :straight } else { :arc }
    rest = rest[..from] + [fused(rest[from..to], kind)] + rest[to..]
  }

  rest
}

// Opening out a curve lengthens it, which can push its neighbors off an end of the survey. No point
// holds them there, so they could curl round for many kilometers to end abreast of the last one.
fn trimmed(fitted: Fit) -> List<Piece> {
  proved require every foot in fitted.feet { foot.piece < fitted.line.size }
  claim if alternates(fitted.line) { alternates(result) }

  first = fitted.feet.map(foot => foot.piece).min() else return fitted.line
  furthest = fitted.feet.max_by(order_along) else never
  last = fitted.line[furthest.piece]
  if last.length <= furthest.trace.distance + max_overrun {
    return fitted.line[first..furthest.piece + 1]
  }

  length = max(furthest.trace.distance, shortest_piece)
  fitted.line[first..furthest.piece]
    + [Piece { ..last, length, end_curvature: last.curvature_at(length) }]
}

// The first few points may be out of order, so the first isn't always the one at the line's end.
fn outermost(points: [Position], outward: Position) -> Position {
  require not points.is_empty()

  var found = points[0]
  for point in points {
    if (point - points[0]).length() > 2.0 * usual_spacing { break }
    if (point - found).dot(outward) > 0.0 { found = point }
  }

  found
}
