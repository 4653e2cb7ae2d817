// Fits a sketch's lengths and curvatures to surveyed points, as one unbroken line.

import ./geometry { Kind, Piece, Pose, Position, is_sound }
import ./least_squares { Equation, Triangle, Unknown, unknowns }
import ./limits { Limits, shortest_piece }
import ./plan { Bound, Leg, plan }
import ./projection { Foot, are_feet_of, find_feet }
import ./stage { Stage, change_of_start, curvature, east, end_curvature, heading, length, north }
import ./strays { Strays, without_strays }

// What a line is fitted to.
pub data Goal {
  points: [Position],
  // The line begins and ends abreast of these.
  from: Position,
  to: Position,
  limits: Limits,
  max_curvature: F64,
  // Whether the survey stops partway through the first or last piece, which may then be short.
  cuts_first: Bool = true,
  cuts_last: Bool = true,
  // These points are measured, but have no say in the line's shape.
  strays: Strays = Strays {},
  // For each point, whether it may be far from its place in the order, or empty if none may. That
  // only changes how its foot is searched for, so it still pulls like any other.
  may_lie_anywhere: [Bool] = [],
} where max_curvature >= 0.0

// A line, with a foot for each of its goal's points.
pub data Fit { line: List<Piece>, feet: List<Foot>, loss: F64 }

// Whether there's a line that can be traced, and each foot is on one of its pieces.
pub spec fn Fit.has_line(self) -> Bool {
  not @line.is_empty()
    and @line.all(piece => piece.is_traceable())
    and every foot in @feet { foot.piece < @line.size }
}

pub spec fn Fit.meets(self, goal: Goal) -> Bool {
  is_sound(@line, goal.max_curvature)
    and keeps_lengths(@line, goal.limits)
    and arcs_and_straights_are_steady(@line)
    and are_feet_of(@feet, goal.points, @line)
}

// A clothoid may be steady too, until the final fit takes out those that are flat.
pub spec fn arcs_and_straights_are_steady(line: [Piece]) -> Bool {
  every piece in line { piece.kind == :clothoid or not piece.eases() }
}

pub spec fn have_same_kinds(line: [Piece], other: [Piece]) -> Bool {
  line.size == other.size and every i in 0..line.size { line[i].kind == other[i].kind }
}

// The first and last pieces may be cut short by the ends of the survey.
pub spec fn keeps_lengths(line: [Piece], limits: Limits) -> Bool {
  every i in 0..line.size { is_long_enough(line[i], 0 < i < line.size - 1, limits) }
}

spec fn is_long_enough(piece: Piece, is_inner: Bool, limits: Limits) -> Bool {
  limit = if piece.kind == :clothoid {
    limits.min_transition_length
  } else {
    limits.min_arc_or_straight_length
  }

  not (piece.length < shortest_piece or (is_inner and piece.length < limit))
}

// In radians. The linear model says nothing about a line that's swung further than this in one
// step.
const max_swing = 1.0

// Nothing else says where the line ends, so a light pull is enough.
const end_weight = 0.1

const least_damping = 1e-4
const first_damping = 0.1
const settling_damping = 1.0
const max_steps = 100
const steps_per_review = 6

// A step that changes the loss by less than this share of it has made no difference.
const least_progress = 1e-4

// Returns none if no unbroken line could be found near the sketch. The sketch has clothoids and
// other pieces in turn, and they needn't meet or keep their bounds.
// It stops early if the loss is above `ceiling`, and isn't on its way down to that.
pub fn fit(sketch: [Piece], goal: Goal, ceiling: F64 = F64.infinity()) -> Fit? {
  claim if result is some(fitted) { fitted.meets(goal) and have_same_kinds(fitted.line, sketch) }

  if sketch.is_empty() or not sketch.all(piece => piece.is_traceable()) { return none }

  // This is the Levenberg-Marquardt method.
  var best = try close_gaps(measure(sketch, goal), goal)
  var legs = linearize(best, goal), damping = first_damping, idle_steps = 0, last_review = best.loss
  for step in 1..=max_steps {
    var trial = try_step(best.line, edit legs, damping, goal)
    if trial is some(overshot) and overshot.loss > best.loss * (1.0 + least_progress) {
      trial = settle(overshot, goal)
    }

    gain = best.loss - (trial?.loss else F64.infinity())
    idle_steps = if gain.abs() < least_progress * best.loss + 1e-12 { idle_steps + 1 } else { 0 }
    if gain > 0.0 and take trial is some(better) {
      best = better
      legs = linearize(best, goal)
      damping = max(damping / 3.0, least_damping)
    } else {
      damping *= 4.0
    }

    if idle_steps == 2 or damping > 1e6 { break }
    if step % steps_per_review == 0 {
      if best.loss > ceiling and best.loss > last_review / 2.0 { break }
      last_review = best.loss
    }
  }

  best
}

// The first step has to be taken even if it raises the loss, since the sketch owes its low loss to
// its gaps. So a poor one is tried again with more damping, and the best is kept.
fn close_gaps(sketch: Fit, goal: Goal) -> Fit? {
  proved require sketch.has_line()
  claim if result is some(fitted) {
    fitted.meets(goal) and have_same_kinds(fitted.line, sketch.line)
  }

  good_enough = 2.0 * sketch.loss + goal.loss_of_wander()
  var legs = linearize(sketch, goal), best: Fit? = none
  for factor in [1.0, 10.0, 100.0, 1000.0, 1e4, 1e5] {
    // The last two barely move the line, so they're only for when every other step was too wild.
    if factor > 1000.0 and best is not none { break }
    trial = try_step(sketch.line, edit legs, first_damping * factor, goal) else continue
    if trial.loss <= good_enough { return trial }
    if trial.loss < (best?.loss else F64.infinity()) { best = trial }
  }

  best
}

// A long step may find better lengths and still raise the loss, because the curvatures that suit
// them aren't quite the ones that were predicted. A second step, which holds the lengths back,
// mends that.
fn settle(trial: Fit, goal: Goal) -> Fit? {
  proved require trial.has_line()
  claim if result is some(fitted) {
    fitted.meets(goal) and have_same_kinds(fitted.line, trial.line)
  }

  var legs = linearize(trial, goal)
  try_step(trial.line, edit legs, settling_damping, goal)
}

fn try_step(line: [Piece], edit legs: [Leg], damping: F64, goal: Goal) -> Fit? {
  require not line.is_empty() and legs.size == line.size
  claim if result is some(fitted) { fitted.meets(goal) and have_same_kinds(fitted.line, line) }

  for i, piece in line { legs[i].damping = damping_of(piece, damping) }
  follow(line, plan(legs), goal)
}

// Takes a step that's been planned, and measures the line that it leads to.
pub fn follow(line: [Piece], responses: [Triangle], goal: Goal) -> Fit? {
  require not line.is_empty() and responses.size == line.size
  claim if result is some(fitted) { fitted.meets(goal) and have_same_kinds(fitted.line, line) }

  measured = measure(try take_step(line, responses, goal), goal)
  if measured.loss.is_finite() { measured } else { none }
}

// A generous allowance for track that wanders as far as it may at every point.
pub fn Goal.loss_of_wander(self) -> F64 { F64(@points.size) * @limits.working_wander().powi(2) }

pub fn measure(take line: List<Piece>, goal: Goal) -> Fit {
  require not line.is_empty()
  proved require line.all(piece => piece.is_traceable())

  feet = find_feet(line, goal.points, goal.may_lie_anywhere)
  first = line[0].start
  last = line[line.size - 1].end()
  loss = without_strays(feet, goal.strays).sum(foot => loss_of(foot.offset, goal.limits.scatter()))
    + (end_weight * first.distance_ahead(goal.from)).powi(2)
    + (end_weight * last.distance_ahead(goal.to)).powi(2)
  Fit { line, feet, loss }
}

// Huber's loss. A point that's further off than `outlier` pulls no harder for being further, so
// one bad support doesn't drag the line away from its neighbors.
fn loss_of(offset: F64, outlier: F64) -> F64 {
  if offset.abs() <= outlier { offset * offset } else { outlier * (2.0 * offset.abs() - outlier) }
}

// The weight that gives a squared offset the same slope as its loss.
fn weight_of(offset: F64, outlier: F64) -> F64 {
  if offset.abs() <= outlier { 1.0 } else { (outlier / offset.abs()).sqrt() }
}

fn linearize(current: Fit, goal: Goal) -> List<Leg> {
  proved require current.has_line()
  claim result.size == current.line.size

  line = current.line
  var stages = List.filled(line.size, Stage {})
  for foot in without_strays(current.feet, goal.strays) {
    stages[foot.piece].wish_for(
      line[foot.piece],
      foot,
      weight_of(foot.offset, goal.limits.scatter()),
    )
  }

  legs_of(line, stages, goal, end_weight)
}

// Joins up the stages, which have their points' wishes, and pulls the line's ends to the goal's.
pub fn legs_of(line: [Piece], take stages: List<Stage>, goal: Goal, pull: F64) -> List<Leg> {
  require not line.is_empty() and stages.size == line.size
  proved require line.all(piece => piece.is_traceable())
  claim result.size == line.size

  stages[0].wish_start(line[0], goal.from, pull)
  stages[line.size - 1].wish_end(line[line.size - 1], goal.to, pull)
  for i in 1..line.size { stages[i - 1].hand_over(line[i - 1], line[i].start) }

  List.filled_by(line.size, i => Leg {
    stage: stages[i],
    bounds: bounds_of(line, i, goal),
    damping: [Equation {}; 3],
  })
}

// Offsets are nearly linear in the curvatures, so it's mostly the lengths that need holding back.
pub fn damping_of(piece: Piece, damping: F64) -> [Equation; 3] {
  [
    Equation.fixing(length, 0.0) * (damping / min(piece.length + 10.0, 300.0)),
    Equation.fixing(end_curvature, 0.0) * (damping * 100.0),
    Equation.fixing(curvature, 0.0) * (damping * 100.0),
  ]
}

fn bounds_of(line: [Piece], at: Size, goal: Goal) -> List<Bound> {
  require at < line.size

  piece = line[at]
  low = goal.min_length(line, at) - piece.length
  var bounds: List<Bound> = [Bound { unknown: length, low, high: F64.infinity() }]
  if piece.kind == :clothoid {
    bounds.push(
      within_limit(end_curvature, piece.end_curvature, goal.max_curvature_of(line, at + 1))
    )
  }

  if at == 0 {
    bounds.push(within_limit(curvature, piece.start.curvature, goal.max_curvature_of(line, 0)))
  }

  bounds
}

fn within_limit(unknown: Unknown, value: F64, limit: F64) -> Bound {
  Bound { unknown, low: -limit - value, high: limit - value }
}

fn Goal.min_length(self, line: [Piece], at: Size) -> F64 {
  require at < line.size

  if (at == 0 and @cuts_first) or (at == line.size - 1 and @cuts_last) { return shortest_piece }
  match line[at].kind {
    :clothoid => @limits.shortest_transition()
    :straight | :arc => @limits.shortest_arc_or_straight()
  }
}

// The greatest curvature at the start of a piece, or at the end of the line if that's past the
// last.
fn Goal.max_curvature_of(self, line: [Piece], at: Size) -> F64 {
  if line.get(at)?.kind == :straight { 0.0 } else { @max_curvature }
}

// Lays each piece from the very end of the one before, so the result has no gaps. Each responds to
// where it really starts, which keeps small errors from growing along the line. Returns none if the
// step is too wild to follow.
fn take_step(line: [Piece], responses: [Triangle], goal: Goal) -> List<Piece>? {
  require not line.is_empty() and responses.size == line.size
  claim if result is some(stepped) {
    is_sound(stepped, goal.max_curvature) and arcs_and_straights_are_steady(stepped)
  }

  claim if result is some(stepped) {
    keeps_lengths(stepped, goal.limits) and have_same_kinds(stepped, line)
  }

  var x = [0.0; 6]
  responses[0].solve(edit x, north, unknowns)
  if not (x[heading].abs() <= max_swing) { return none }

  first = line[0].start
  start_limit = goal.max_curvature_of(line, 0)
  var start = Pose {
    position: first.position + Position { north: x[north], east: x[east] },
    heading: first.heading + x[heading],
    curvature: (first.curvature + x[curvature]).clamp(-start_limit, start_limit),
  }

  var moved = List<Piece>()
  for i in 0..line.size {
    invariant moved.size == i and not (start.curvature.abs() > goal.max_curvature)
    invariant arcs_and_straights_are_steady(moved)
    invariant i == 0
      or (is_sound(moved, goal.max_curvature) and identical(start, moved[i - 1].end()))
    invariant every at in 0..i {
      is_long_enough(moved[at], 0 < at < line.size - 1, goal.limits)
        and moved[at].kind == line[at].kind
    }

    next = respond(line, i, start, responses[i], goal)
    if not next.is_traceable() { return none }
    moved.push(next)
    start = next.end()
  }

  moved
}

// What a piece becomes when it has to begin at `start`.
fn respond(line: [Piece], at: Size, start: Pose, response: Triangle, goal: Goal) -> Piece {
  require at < line.size
  claim identical(result.start, start) and result.kind == line[at].kind
  claim result.kind == :clothoid or identical(result.end_curvature, start.curvature)
  claim is_long_enough(result, 0 < at < line.size - 1, goal.limits)
  claim start.curvature.abs() > goal.max_curvature
    or not (result.end_curvature.abs() > goal.max_curvature)

  piece = line[at]
  var x = change_of_start(piece.start, start)
  response.solve(edit x, 0, north)
  limit = goal.max_curvature_of(line, at + 1)
  Piece {
    kind: piece.kind,
    length: max(piece.length + x[length], goal.min_length(line, at)),
    start,
    end_curvature: match piece.kind {
      :clothoid => (piece.end_curvature + x[end_curvature]).clamp(-limit, limit)
      :straight | :arc => start.curvature
    },
  }
}
