// Looks for a line near the plain fit that more supports can reach.
//
// Each round chooses the supports to spare in a linear model, and then takes smaller and smaller
// steps until the real line agrees with the model. A line is only kept once it's been measured.

import ./fitting { Fit, Goal, follow, have_same_kinds, measure }
import ./geometry { Piece, Pose, Position, alternates, direction }
import ./leeway { Leeway }
import ./limits { Limits }
import ./projection { Foot, order_along }
import ./recovery { is_finished, max_overrun, max_overshoot }
import ./site { Site, Span }
import ./sparing { Puzzle, Window, choose, keep }
import ./windows { bend_window, bound_window, shift_window, trust_window }

type Job { plain: [Piece], goal: Goal, sites: [Site], wishes: List<Wish>, overruns: [F64; 2] }
  where sites.size == goal.points.size and wishes.all(wish => wish.site < sites.size)

// A support to try for, and the shifts that would spare it.
type Wish { site: Size, span: Span }

// In meters. About how far the model may be out, over the first step of a round.
const errors_allowed = [0.001, 0.016, 0.25]

// What that's multiplied by after a step, and after a try at one that finds no way.
const tightening = 0.36
const loosening = 16.0

const max_rounds = 4
const max_steps = 20

// In meters. A step that moves the line by less has settled.
const settled = 1e-5

// In meters. Points this far apart are enough to keep the search near the line that it ends with.
const watch_spacing = 30.0

// Returns none if it found no line that spares a support.
pub fn find_line(
  plain: [Piece],
  points: [Position],
  left_out: [Bool],
  sites: [Site],
  limits: Limits,
) -> Fit? {
  require limits.are_valid() and sites.size == points.size
  proved require alternates(plain)
  claim if result is some(found) {
    is_finished(found, points, limits)
      and are_like(found.line, plain)
      and every i in 0..points.size { sites[i].allows(found.feet[i].offset) }
  }

  var wishes = List<Wish>()
  for i, site in sites {
    if site.sparing_span() is some(span) { wishes.push(Wish { site: i, span }) }
  }

  if wishes.is_empty() or not plain.all(piece => piece.is_traceable()) { return none }
  (start, end) = ((try plain.first()).start, (try plain.last()).end())
  max_curvature = limits.max_curvature()
  var goal = Goal {
    points,
    from: start.position,
    to: end.position,
    limits,
    max_curvature,
    may_lie_anywhere: left_out,
  }

  unsteered = measure(plain, goal)
  goal.from = level_with(start, try unsteered.feet.min_by(order_along))
  goal.to = level_with(end, try unsteered.feet.max_by(order_along))
  Job { plain, goal, sites, wishes, overruns: try overruns_of(unsteered) }.search(unsteered)
}

// The place that an end of the line has to stay abreast of. It's the outermost point, unless the
// plain fit runs past that.
fn level_with(end: Pose, outermost: Foot) -> Position {
  ahead = direction(end.heading)
  end.position + ahead * outermost.overshoot + ahead.turned_right() * outermost.offset
}

// How far a line runs past its points at each end, or none if the piece there has no point.
fn overruns_of(fitted: Fit) -> [F64; 2]? {
  (first, last) = (try fitted.feet.min_by(order_along), try fitted.feet.max_by(order_along))
  if first.piece != 0 or last.piece != fitted.line.size - 1 { return none }
  [first.trace.distance, fitted.line[last.piece].length - last.trace.distance]
}

// Whether a step can be taken from a line.
spec fn Job.can_steer(self, fitted: Fit) -> Bool {
  fitted.has_line() and fitted.feet.size == @sites.size and have_same_kinds(fitted.line, @plain)
}

spec fn Job.is_done_by(self, fitted: Fit) -> Bool {
  @can_steer(fitted)
    and fitted.meets(@goal)
    and are_like(fitted.line, @plain)
    and every i, foot in fitted.feet {
      foot.overshoot.abs() <= max_overshoot and @sites[i].allows(foot.offset)
    }
}

fn Job.search(self, unsteered: Fit) -> Fit? {
  proved require @can_steer(unsteered)
  claim if result is some(found) { @is_done_by(found) }

  var best: Fit? = none, most_spared = 0, least_squares = 0.0
  for error in errors_allowed {
    for _ in 0..max_rounds {
      found = @round_from(best else unsteered, error) else break
      spared = @spared_by(found).count(is_spared => is_spared)
      squares = @shifts_of(found).sum(shift => shift * shift)
      if not ((spared, -squares) > (most_spared, -least_squares)) { break }

      has_spared_more = spared > most_spared
      (best, most_spared, least_squares) = (found, spared, squares)
      if not has_spared_more { break }
    }
  }

  best
}

// The last line of the round that keeps the rules.
fn Job.round_from(self, start: Fit, first_error: F64) -> Fit? {
  proved require @can_steer(start)
  claim if result is some(found) { @is_done_by(found) }

  var current = start, wanted = @spared_by(start), error = first_error, found: Fit? = none
  for step in 0..max_steps {
    var puzzle = @puzzle_at(current, error)
    choice = (if step == 0 {
      choose(edit puzzle, wanted)
    } else {
      keep(edit puzzle, wanted)
    }) else {
      // The last step went so far astray that it takes a longer one to come back.
      error *= loosening
      continue
    }

    wanted = choice.granted()
    next = follow(current.line, puzzle.leeway.responses_to(choice.move()), @goal) else break
    has_settled = are_near(next.feet, current.feet)
    current = next
    if @allows(current) {
      found = current
      if has_settled and @spares_all(current, wanted) { break }
    }

    error *= tightening
  }

  found
}

fn are_near(feet: [Foot], others: [Foot]) -> Bool {
  require feet.size == others.size

  for i, foot in feet {
    if not foot.offset.is_near(others[i].offset, settled) { return false }
  }

  true
}

// For each wish, whether its support can reach the line.
fn Job.spared_by(self, fitted: Fit) -> List<Bool> {
  require fitted.feet.size == @sites.size

  @wishes.map(wish => @sites[wish.site].reaches(fitted.feet[wish.site].offset))
}

fn Job.spares_all(self, fitted: Fit, wanted: [Bool]) -> Bool {
  require fitted.feet.size == @sites.size and wanted.size == @wishes.size

  for i, is_spared in @spared_by(fitted) {
    if wanted[i] and not is_spared { return false }
  }

  true
}

fn Job.shifts_of(self, fitted: Fit) -> List<F64> {
  require fitted.feet.size == @sites.size

  List.filled_by(@sites.size, i => @sites[i].shift(fitted.feet[i].offset))
}

fn Job.allows(self, fitted: Fit) -> Bool {
  require fitted.feet.size == @sites.size and fitted.line.size == @plain.size
  claim if result {
    (every at in 0..@plain.size { is_like(fitted.line[at], @plain[at]) })
      and every i, foot in fitted.feet {
        foot.overshoot.abs() <= max_overshoot and @sites[i].allows(foot.offset)
      }
  }

  for i, foot in fitted.feet {
    is_abreast = foot.overshoot.abs() <= max_overshoot
    if not (is_abreast and @sites[i].allows(foot.offset)) { return false }
  }

  for at, piece in fitted.line {
    if not is_like(piece, @plain[at]) { return false }
  }

  // An end that was abreast of a point has to stay so.
  overruns = overruns_of(fitted) else return false
  [0, 1].all(end => {
    overruns[end] <= if @overruns[end] <= max_overshoot { max_overshoot } else { max_overrun }
  })
}

pub spec fn are_like(line: [Piece], plain: [Piece]) -> Bool {
  have_same_kinds(line, plain) and every at in 0..plain.size { is_like(line[at], plain[at]) }
}

// Whether a piece has come out as the same kind, and if it's an arc, turns the same way.
fn is_like(piece: Piece, plain: Piece) -> Bool {
  (start, end) = (piece.start.curvature, piece.end_curvature)
  match plain.kind {
    :straight => start == 0.0 and end == 0.0
    :arc => start == end and if plain.end_curvature > 0.0 { end > 0.0 } else { end < 0.0 }
    :clothoid => start != end
  }
}

fn Job.puzzle_at(self, current: Fit, error: F64) -> Puzzle {
  proved require @can_steer(current)
  claim result.wishes == @wishes.size and result.leeway.legs.size == current.line.size

  Fit { line, feet, .. } = current
  shifts = @shifts_of(current)
  leeway = Leeway.new(current, shifts, @goal)
  var windows = List<Window>()
  for Wish { site, span } in @wishes {
    windows.push(shift_window(line[feet[site].piece], feet[site], shifts[site], span))
  }

  var reserve = List<Window>(), last_watched = F64.infinity()
  for i, foot in feet {
    window = shift_window(line[foot.piece], foot, shifts[i], @sites[i].allowed_span())
    if foot.trace.distance.is_near(last_watched, watch_spacing) {
      reserve.push(window)
    } else {
      windows.push(window)
      last_watched = foot.trace.distance
    }
  }

  for at, leg in leeway.legs {
    invariant windows.all(window => window.piece < line.size)

    for bound in leg.bounds {
      if bound.low < bound.high { windows.push(bound_window(at, bound)) }
    }

    if bend_window(at, line[at], @plain[at]) is some(window) { windows.push(window) }
    windows.push(trust_window(line, at, error))
  }

  Puzzle { leeway, windows, wishes: @wishes.size, reserve }
}
