// A piece that hands its start on with its change of length added to `north`.
fn leg(low: F64, high: F64) -> Leg {
  var stage = Stage {}
  for i in 0..4 { stage.handover[i] = Equation.fixing(north + i, 0.0) }
  stage.handover[0].cells[length] = 1.0
  damping = [Equation.fixing(length, 0.0) * 1e-3, Equation {}, Equation {}]
  Leg { stage, bounds: [Bound { unknown: length, low, high }], damping }
}

// The changes to two pieces' lengths, when the first has to start at 0 and the second end at
// `goal`.
fn shares(first: Leg, second: Leg, goal: F64) -> (F64, F64) {
  var legs: List<Leg> = [first, second, leg(0.0, 0.0)], x = [0.0; 6]
  legs[0].stage.wishes.add(Equation.fixing(north, 0.0))
  legs[2].stage.wishes.add(Equation.fixing(north, goal))
  responses = plan(legs)

  responses[0].solve(edit x, 0, unknowns)
  var next = legs[0].stage.next_start(x)
  responses[1].solve(edit next, 0, north)
  (x[length].round_to(3), next[length].round_to(3))
}

test "free pieces share a change that a later one wishes for" {
  expect shares(leg(-99.0, 99.0), leg(-99.0, 99.0), 10.0) == (5.0, 5.0)
}

test "a piece stops at its bound, and the other makes up for it" {
  expect shares(leg(-99.0, 2.0), leg(-99.0, 99.0), 10.0) == (2.0, 8.0)
  expect shares(leg(-99.0, 99.0), leg(-1.0, 99.0), -10.0) == (-9.0, -1.0)
}

test "a piece that starts at its bound can leave it" {
  expect shares(leg(0.0, 99.0), leg(0.0, 99.0), 10.0) == (5.0, 5.0)
  expect shares(leg(0.0, 99.0), leg(-99.0, 99.0), -10.0) == (0.0, -10.0)
}
