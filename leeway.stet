// A linear model of the ways that a line can move and stay unbroken.
//
// A move is a vector with a number for each of the pieces' own unknowns. They're scaled so that its
// squared length is what it adds to the sum of the squared shifts. So the best move that keeps some
// bounds is the one that's nearest to the origin.

import ./fitting { Fit, Goal, damping_of, legs_of }
import ./least_squares { Equation, Triangle, unknowns }
import ./nearest { Wall, cell_of }
import ./plan { Leg, sweep }
import ./projection { Foot }
import ./stage { Stage, length, north }

pub type Leeway {
  pub readonly legs: List<Leg>,
  // How each piece would respond to its start, if the line were only to undo its shifts.
  responses: List<Triangle>,
} where responses.size == legs.size

// A light one, which only keeps a length that the points hardly feel from running away.
const damping = 0.1

// Bounds pull harder than points do, and mustn't drag the line's ends from their places.
const end_pull = 100.0

// For a straight's curvature, which has to give less than any rounding.
const rigid = 1e30

// A length or a curvature that's no further than this from a bound is as good as at it.
const least_length_room = 1e-3
const least_curvature_room = 1e-10

// Each shift is how far the line has moved to the right already, at that foot.
pub fn Leeway.new(current: Fit, shifts: [F64], goal: Goal) -> Leeway {
  require shifts.size == current.feet.size
  proved require current.has_line()
  claim result.legs.size == current.line.size

  line = current.line
  var stages = List.filled(line.size, Stage {})
  for i, foot in current.feet {
    stages[foot.piece].wish_for(line[foot.piece], Foot { ..foot, offset: -shifts[i] }, 1.0)
  }

  var legs = legs_of(line, stages, goal, end_pull)
  for i, piece in line { legs[i].damping = damping_of(piece, damping) }
  holds = legs.map(leg => leg.bounds.filter_map(bound => {
    if bound.low < bound.high { return none }
    Equation.fixing(bound.unknown, bound.low) * rigid
  }))

  Leeway { responses: sweep(legs, holds), legs }
}

// Each piece's unknowns after this move.
pub fn Leeway.changes_by(self, move: [F64]) -> List<[F64; 6]> {
  claim result.size == @legs.size

  var changes = List<[F64; 6]>(), x = [0.0; 6]
  for at, leg in @legs {
    var response = @responses[at]
    for i in 0..own_unknowns(at) {
      response.rows[i].cells[unknowns] += cell_of(move, first_place(at) + i)
    }

    response.solve(edit x, 0, own_unknowns(at))
    changes.push(x)
    x = leg.stage.next_start(x)
  }

  changes
}

// The plan for a step that makes this move. Each piece makes up for the model's errors before it,
// but not with an unknown that the move leaves at a bound. That would be cut back, and along a
// series of such pieces the errors would grow.
pub fn Leeway.responses_to(self, move: [F64]) -> List<Triangle> {
  claim result.size == @legs.size

  changes = @changes_by(move)
  var responses = sweep(@legs, List.filled_by(@legs.size, at => holds_near(@legs[at], changes[at])))
  for at, edit response in responses {
    for edit row in response.rows { row.cells[unknowns] = row.value_at(changes[at]) }
  }

  responses
}

// Holds each unknown that's at a bound, or as good as that.
fn holds_near(leg: Leg, x: [F64; 6]) -> List<Equation> {
  leg.bounds.filter_map(bound => {
    room = min(x[bound.unknown] - bound.low, bound.high - x[bound.unknown])
    least_room = if bound.unknown == length { least_length_room } else { least_curvature_room }
    if room > least_room { return none }
    bound.hold_at(0.0)
  })
}

// Restates `factors . x >= target`, about one piece's unknowns, as a wall that a move has to pass.
pub fn Leeway.wall(self, id: Size, piece: Size, least: Equation) -> Wall {
  require piece < @legs.size

  var normal = List.filled(first_place(piece + 1), 0.0), rest = least
  for at in reverse 0..piece + 1 {
    if at < piece { rest = @legs[at].stage.pull_back(rest) }
    for i in 0..own_unknowns(at) {
      row = @responses[at].rows[i]
      share = rest.cells[i] / row.cells[i]
      normal[first_place(at) + i] = share
      rest -= row * share
    }
  }

  Wall { id, normal, level: rest.cells[unknowns] }
}

// The first piece chooses its start too.
fn own_unknowns(piece: Size) -> Size {
  if piece == 0 { unknowns } else { north }
}

// Where a piece's own unknowns begin in a move.
fn first_place(piece: Size) -> Int {
  if piece == 0 { 0 } else { unknowns + north * (piece - 1) }
}
