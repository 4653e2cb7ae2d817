// Looks for a line near the plain fit that more supports can reach.
//
// Each round chooses the supports to spare in a linear model, and then takes smaller and smaller
// steps until the real line agrees with the model. A line is only kept once it's been measured.

import ./fitting { Fit, Goal, follow, have_same_kinds, measure }
import ./geometry { Piece, Pose, Position, direction }
import ./least_squares { Equation }
import ./leeway { Leeway }
import ./limits { Limits }
import ./projection { Foot }
import ./recovery { max_overshoot }
import ./sparing { Puzzle, Window, choose, keep }
import ./stage { curvature, end_curvature, length, rightward_movement }

// What one point allows, in meters.
pub data Site { plain_offset: F64, max_shift: F64, adjustment_left: F64, adjustment_right: F64 }

fn Site.reaches(self, offset: F64) -> Bool { -@adjustment_left <= -offset <= @adjustment_right }

fn Site.is_listed(self) -> Bool { not @reaches(@plain_offset) }

fn Site.shift(self, offset: F64) -> F64 { @plain_offset - offset }

pub fn Site.allows(self, offset: F64) -> Bool {
  @shift(offset).abs() <= @max_shift and (@is_listed() or @reaches(offset))
}

type Job {
  plain: [Piece],
  sites: [Site],
  goal: Goal,
  // The sites that the line is to try for.
  wishes: List<Size>,
} where sites.size == goal.points.size and wishes.all(i => i < sites.size)

// In meters. The line aims this far inside each bound, so that rounding can't carry it over.
const margin = 1e-5

// In meters. About how far the model may be out, for the longest step of each round.
const errors_allowed = [0.001, 0.016, 0.25]

const max_rounds = 4
const max_steps = 20

// In meters. A step that moves the line by less has settled.
const settled = 1e-5

// Returns none if it found no line that spares a support.
pub fn find_line(plain: [Piece], points: [Position], sites: [Site], limits: Limits) -> Fit? {
  require limits.are_valid() and sites.size == points.size

  if plain.is_empty() or not plain.all(piece => piece.is_traceable()) { return none }
  var goal = Goal {
    points,
    from: plain[0].start.position,
    to: plain[plain.size - 1].end().position,
    limits,
    max_curvature: limits.max_curvature(),
  }

  start = measure(plain, goal)
  goal.from =
    level_with(plain[0].start, try start.feet.min_by(foot => (foot.piece, foot.trace.distance)))
  goal.to = level_with(
    plain[plain.size - 1].end(),
    try start.feet.max_by(foot => (foot.piece, foot.trace.distance)),
  )

  var wishes = List<Size>()
  for i, site in sites {
    if site.is_listed() and site.adjustment_left + site.adjustment_right >= 2.0 * margin {
      wishes.push(i)
    }
  }

  if wishes.is_empty() { return none }
  job = Job { plain, sites, goal, wishes }
  var best: Fit? = none, score = (0, 0.0)
  for error in errors_allowed {
    for _ in 0..max_rounds {
      found = job.round_from(best else start, error) else break
      (spared, squares) = job.score_of(found)
      if not (spared > score.0 or (spared == score.0 and squares < 0.99 * score.1)) { break }
      (best, score) = (found, (spared, squares))
    }
  }

  best
}

// The place that an end of the line has to stay abreast of. It's the outermost point, unless the
// plain fit runs past that.
fn level_with(end: Pose, outermost: Foot) -> Position {
  ahead = direction(end.heading)
  end.position + ahead * outermost.overshoot + ahead.turned_right() * outermost.offset
}

// How many supports a line spares, and the sum of its squared shifts.
fn Job.score_of(self, line: Fit) -> (Int, F64) {
  (@spared_by(line).count(is_spared => is_spared), @shifts_of(line).sum(shift => shift * shift))
}

fn Job.spared_by(self, line: Fit) -> List<Bool> {
  @wishes.map(i => @sites[i].reaches(line.feet[i].offset))
}

fn Job.shifts_of(self, line: Fit) -> List<F64> {
  List.filled_by(@sites.size, i => @sites[i].shift(line.feet[i].offset))
}

fn Job.round_from(self, start: Fit, error: F64) -> Fit? {
  var current = start, wanted = @spared_by(start), stride = 1.0, found: Fit? = none
  for step in 0..max_steps {
    puzzle = @puzzle_at(current, error, stride)
    choice = (if step == 0 { choose(puzzle, wanted) } else { keep(puzzle, wanted) }) else break
    wanted = choice.granted()
    next = follow(current.line, puzzle.leeway.responses_to(choice.move()), @goal) else break
    var has_settled = true
    for i, foot in next.feet {
      if not foot.offset.is_near(current.feet[i].offset, settled) { has_settled = false }
    }

    current = next
    if @allows(current) {
      found = current
      spared = @spared_by(current)
      if has_settled and spared == wanted { break }
    }

    stride *= 0.6
  }

  found
}

fn Job.allows(self, line: Fit) -> Bool {
  for i, foot in line.feet {
    if not (@sites[i].allows(foot.offset) and foot.overshoot.abs() <= max_overshoot) {
      return false
    }
  }

  for i, piece in line.line {
    if not is_like(piece, @plain[i]) { return false }
  }

  line.feet.any(foot => foot.piece == 0) and line.feet.any(foot => foot.piece == line.line.size - 1)
}

// Whether a piece has come out as the same kind, and if it's an arc, turns the same way.
pub fn is_like(piece: Piece, plain: Piece) -> Bool {
  match plain.kind {
    :straight => piece.start.curvature == 0.0 and piece.end_curvature == 0.0
    :arc => if plain.end_curvature > 0.0 {
      piece.end_curvature > 0.0
    } else {
      piece.end_curvature < 0.0
    }
    :clothoid => piece.start.curvature != piece.end_curvature
  }
}

fn Job.puzzle_at(self, current: Fit, error: F64, stride: F64) -> Puzzle {
  leeway = Leeway.new(current, @shifts_of(current), @goal)
  var windows = List<Window>()
  for i in @wishes {
    (site, foot) = (@sites[i], current.feet[i])
    windows.push(
      window_at(
        current,
        foot,
        foot.offset - site.adjustment_left,
        foot.offset + site.adjustment_right,
      )
    )
  }

  for i, site in @sites {
    foot = current.feet[i]
    shift = site.shift(foot.offset)
    var low = -site.max_shift - shift, high = site.max_shift - shift
    if not site.is_listed() {
      low = max(low, foot.offset - site.adjustment_left)
      high = min(high, foot.offset + site.adjustment_right)
    }

    windows.push(window_at(current, foot, low, high))
  }

  for at, piece in current.line {
    for bound in leeway.legs[at].bounds {
      if bound.low < bound.high {
        scale = if bound.unknown == length { per_length } else { per_curvature }
        windows.push(Window {
          piece: at,
          factors: Equation.fixing(bound.unknown, 0.0) * scale,
          low: bound.low * scale,
          high: bound.high * scale,
        })
      }
    }

    reach = stride * min(
      (24.0 * error / (piece.end_curvature - piece.start.curvature).abs()).sqrt(),
      (piece.length + 100.0) * (error * 60.0).sqrt(),
    )
    windows.push(Window {
      piece: at,
      factors: Equation.fixing(length, 0.0) * per_length,
      low: -reach * per_length,
      high: reach * per_length,
    })

    plain = @plain[at]
    if plain.kind == :arc {
      windows.push(
        keeping_sign(at, Equation.fixing(curvature, 0.0), piece.end_curvature, plain.end_curvature)
      )
    } else if plain.kind == :clothoid {
      windows.push(
        keeping_sign(
          at,
          Equation.fixing(end_curvature, 0.0) - Equation.fixing(curvature, 0.0),
          piece.end_curvature - piece.start.curvature,
          plain.end_curvature - plain.start.curvature,
        )
      )
    }
  }

  Puzzle { leeway, windows, wishes: @wishes.size }
}

const per_length = 0.01
const per_curvature = 1e7

fn keeping_sign(piece: Size, factors: Equation, now: F64, plain: F64) -> Window {
  scale = per_curvature * plain.sign()
  Window {
    piece,
    factors: factors * scale,
    low: (0.001 * plain - now) * scale,
    high: F64.infinity(),
  }
}

// Asks for the line to move this far to the right at a foot, with the margin to spare.
fn window_at(current: Fit, foot: Foot, low: F64, high: F64) -> Window {
  inset = min(margin, (high - low) / 2.0)
  factors = rightward_movement(current.line[foot.piece], foot)
  Window { piece: foot.piece, factors, low: low + inset, high: high - inset }
}
