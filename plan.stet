// Plans one damped Gauss-Newton step for a whole line, within bounds on its lengths and curvatures.
//
// A sweep from the last piece to the first works out how each should respond to any change in its
// start, as in optimal control. That takes time in proportion to the number of pieces, and unlike a
// fit of all the lengths and curvatures at once, it's as accurate on a long line as on a short one.

import ./least_squares { Equation, Triangle, Unknown, unknowns }
import ./stage { Stage, length, north }

// The least and greatest change that an unknown may have.
pub data Bound { unknown: Unknown, low: F64, high: F64 }

// A piece's model, with what holds it back.
pub data Leg { stage: Stage, bounds: List<Bound>, damping: [Equation; 3] }

// These are stiff enough to hold an unknown at its bound, but it still presses past by a hair. So a
// bound that it has stopped pressing on can be told apart, and let go.
const length_stiffness = 1e4
const curvature_stiffness = 1e14

// Holds the bound's unknown at this change.
pub fn Bound.hold_at(self, change: F64) -> Equation {
  stiffness = if @unknown == length { length_stiffness } else { curvature_stiffness }
  Equation.fixing(@unknown, change) * stiffness
}

// The set of bounds that are pressed on nearly always settles in two or three rounds. If it
// doesn't, the step is only a poorer one.
const max_rounds = 10

// For each piece, a triangle whose first two rows give its best length and end curvature for any
// start. The first piece's other rows give the best start of the line.
pub fn plan(legs: [Leg]) -> List<Triangle> {
  claim result.size == legs.size

  var holds = legs.map(leg => holds_for(leg, [0.0; 6])), responses = sweep(legs, holds)
  for _ in 0..max_rounds {
    pressed = find_holds(legs, responses)
    if pressed == holds { break }
    holds = pressed
    responses = sweep(legs, holds)
  }

  responses
}

// The same, with just these unknowns held.
pub fn sweep(legs: [Leg], holds: [List<Equation>]) -> List<Triangle> {
  require holds.size == legs.size
  claim result.size == legs.size

  var responses = List.filled(legs.size, Triangle {})
  for i, leg in reverse legs {
    var triangle = leg.stage.wishes
    for equation in leg.damping { triangle.add(equation) }
    for equation in holds[i] { triangle.add(equation) }
    if responses.get(i + 1) is some(later) {
      for equation in later.rows[north..] { triangle.add(leg.stage.pull_back(equation)) }
    }

    responses[i] = triangle
  }

  responses
}

// Runs the step through the linear models, to see which bounds it presses on.
fn find_holds(legs: [Leg], responses: [Triangle]) -> List<List<Equation>> {
  require responses.size == legs.size
  claim result.size == legs.size

  var holds = List<List<Equation>>(), x = [0.0; 6]
  for i, leg in legs {
    responses[i].solve(edit x, 0, if i == 0 { unknowns } else { north })
    holds.push(holds_for(leg, x))
    x = leg.stage.next_start(x)
  }

  holds
}

fn holds_for(leg: Leg, x: [F64; 6]) -> List<Equation> {
  leg.bounds.filter_map(bound => {
    change = x[bound.unknown]
    if bound.low < change < bound.high { return none }
    bound.hold_at(change.clamp(bound.low, bound.high))
  })
}
