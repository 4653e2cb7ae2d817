// Draws a line on past its ends to reach more points, and leaves the part that's there as it is.

import math { pi }
import ./fitting { Fit, Goal, follow, measure }
import ./geometry { Kind, Piece, Pose, alternates }
import ./least_squares { Triangle }
import ./limits { Limits, shortest_piece }
import ./projection { along_circle, are_feet_of }
import ./recovery { is_finished, is_finished_line, max_overshoot }

// In meters. An end grows by no more than this at a try, or than it has grown already. A clothoid
// that went at once as far as a distant point seems to be would coil past it.
const first_stride = 1000.0

// Two or three are enough, except for a point that's many kilometers off.
const max_tries = 40

// In meters. An end clothoid may be bent this far, so that it can lead into another piece.
const max_nudge = 5e-5

// The line has a foot for each of the goal's points, and runs on no further than that takes.
pub fn extend(line: [Piece], goal: Goal) -> Fit? {
  proved require goal.max_curvature == goal.limits.max_curvature()
  proved require is_finished_line(line, goal.limits)
  claim if result is some(found) { is_finished(found, goal.points, goal.limits) }

  var fitted = measure(line, goal), before = 0.0, after = 0.0
  for _ in 0..max_tries {
    invariant are_feet_of(fitted.feet, goal.points, fitted.line)
    invariant is_finished_line(fitted.line, goal.limits)

    (behind, beyond) = try shortfalls_of(fitted)
    (next_before, next_after) = (grown(before, behind), grown(after, beyond))
    is_covered = fitted.feet.all(foot => foot.overshoot.abs() <= max_overshoot)
    if is_covered and max(before - next_before, after - next_after) <= max_overshoot {
      return fitted
    }

    (before, after) = (next_before, next_after)

    // A step that changes nothing lays the pieces end to end.
    longer = try lengthened(line, before, after, goal.limits)
    fitted = try follow(longer, List.filled(longer.size, Triangle {}), goal)
    if fitted.line.any(piece => piece.is_flat_clothoid()) { return none }
  }

  none
}

fn grown(extra: F64, shortfall: F64) -> F64 {
  max(extra + min(shortfall, max(extra, first_stride)), 0.0)
}

// About how far short of the outermost point each end is. It's negative where the line runs past.
fn shortfalls_of(fitted: Fit) -> (F64, F64)? {
  proved require fitted.has_line()

  var starts = List<F64>(), length = 0.0
  for piece in fitted.line {
    starts.push(length)
    length += piece.length
  }

  chainages = fitted.feet.map(foot => {
    curvature = fitted.line[foot.piece].curvature_at(foot.trace.distance)
    starts[foot.piece] + foot.trace.distance + along_circle(curvature, foot.overshoot, foot.offset)
  })

  (-(try chainages.min()), (try chainages.max()) - length)
}

// The line with this many meters more at each end. The pieces may miss each other by a rounding.
fn lengthened(line: [Piece], before: F64, after: F64, limits: Limits) -> List<Piece>? {
  proved require not line.is_empty() and alternates(line)
  claim if result is some(drawn) { not drawn.is_empty() and alternates(drawn) }

  longer = try drawn_on(line, after, limits)
  if before == 0.0 { return longer }
  turned_round(try drawn_on(try turned_round(longer, pi), before, limits), -pi)
}

// The same line, from its other end. A half turn one way is undone by one the other way.
fn turned_round(line: [Piece], half_turn: F64) -> List<Piece>? {
  proved require alternates(line)
  claim if result is some(turned) { turned.size == line.size and alternates(turned) }

  if not line.all(piece => piece.is_traceable()) { return none }
  line.reversed().map(piece => {
    Pose { position, heading, curvature } = piece.end()

    // Unlike negation, this keeps a straight's curvature from becoming -0.
    start = Pose { position, heading: heading + half_turn, curvature: 0.0 - curvature }
    Piece { ..piece, start, end_curvature: 0.0 - piece.start.curvature }
  })
}

// The line with this many meters more at its end. A clothoid there gives way to a straight where it
// runs out of curvature, or to an arc where it gets to the limit, if it's long enough by then.
fn drawn_on(line: [Piece], extra: F64, limits: Limits) -> List<Piece>? {
  proved require alternates(line)
  claim if result is some(drawn) { drawn.size >= line.size and alternates(drawn) }

  if extra == 0.0 { return line }
  last = try line.last()
  (earlier, length) = (line[..line.size - 1], last.length + extra)
  if last.kind != :clothoid { return earlier + [Piece { ..last, length }] }

  limit = limits.max_curvature()
  shortest = if earlier.is_empty() { shortest_piece } else { limits.shortest_transition() }
  for curvature in [0.0, limit * last.sharpness().sign()] {
    reach = (curvature - last.start.curvature) / last.sharpness()
    whole = Piece { ..last, length: max(reach, shortest), end_curvature: curvature }
    rest = length - whole.length
    if reach > 0.0 and rest >= shortest_piece and nudge_of(last, whole) <= max_nudge {
      if not whole.is_traceable() { return none }
      kind: Kind = if curvature == 0.0 { :straight } else { :arc }
      steady = Piece { kind, length: rest, start: whole.end(), end_curvature: curvature }
      return earlier + [whole, steady]
    }
  }

  // Keeping it within the limit bends it, which is only of use if it was a hair over.
  end_curvature = last.curvature_at(length)
  longer = Piece { ..last, length, end_curvature: end_curvature.clamp(-limit, limit) }
  if nudge_of(last, longer) <= max_nudge { earlier + [longer] } else { none }
}

// About how far a clothoid's end moves if it's changed, and keeps its curvature past its new end.
fn nudge_of(clothoid: Piece, changed: Piece) -> F64 {
  bent = (changed.sharpness() - clothoid.sharpness()).abs() * clothoid.length.powi(3)
  cut = clothoid.sharpness().abs() * max(clothoid.length - changed.length, 0.0).powi(3)
  (bent + cut) / 6.0
}
