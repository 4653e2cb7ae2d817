import random
import ./fitting { follow, measure }
import ./geometry { Piece, Position }
import ./layouts { curve, high_speed, line_of, straight, survey_of }
import ./stage { rightward_movement }

// It starts partway into a transition.
fn two_curves() -> List<Piece> {
  shapes = curve(300.0, 600.0, 7000.0) + straight(500.0) + curve(400.0, 300.0, -5000.0)
  line_of(1.0 / 20_000.0, shapes + straight(600.0))
}

fn goal_of(points: [Position]) -> Goal {
  last = points[points.size - 1]
  Goal { points, from: points[0], to: last, limits: high_speed, max_curvature: 0.01 }
}

test "a move shifts the real line as the model says, by no more than its length" (seed: u32) {
  points = survey_of(two_curves(), 20.0)
  goal = goal_of(points)
  current = measure(two_curves(), goal)
  leeway = Leeway.new(current, List.filled(current.feet.size, 0.0), goal)
  var rng = random.new(seed)
  move = List.filled_by(first_place(current.line.size), _ => 0.0002 * rng.normal())
  changes = leeway.changes_by(move)
  forth = follow(current.line, leeway.responses_to(move), goal) else panic("there's no step")
  back = follow(current.line, leeway.responses_to(move.map(cell => -cell)), goal) else never

  // A linear model leaves out the square of the move, which is the same both ways.
  shifts = List.filled_by(points.size, i => (back.feet[i].offset - forth.feet[i].offset) / 2.0)
  for i, foot in current.feet {
    modeled = rightward_movement(current.line[foot.piece], foot).value_at(changes[foot.piece])
    expect modeled.is_near(shifts[i], 1e-6)
  }

  // The rest goes on damping, and on unknowns that a piece of its kind doesn't use.
  expect shifts.sum(shift => shift * shift) < 1.01 * move.sum(cell => cell * cell)
}

test "a wall says of a move what its equation says of a piece" (seed: u32) {
  points = survey_of(two_curves(), 20.0)
  goal = goal_of(points)
  current = measure(two_curves(), goal)
  var rng = random.new(seed)
  leeway = Leeway.new(current, current.feet.map(_ => 0.01 * rng.normal()), goal)
  move = List.filled_by(first_place(current.line.size), _ => 0.01 * rng.normal())
  changes = leeway.changes_by(move)
  for foot in current.feet {
    var least = rightward_movement(current.line[foot.piece], foot)
    least.cells[unknowns] = 0.003
    wall = leeway.wall(0, foot.piece, least)
    var room = -wall.level
    for i, cell in wall.normal { room += cell * move[i] }
    expect room.is_near(least.value_at(changes[foot.piece]) - 0.003, 1e-10)
  }
}
