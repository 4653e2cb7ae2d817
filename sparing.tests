import ./fitting { Goal, measure }
import ./layouts { main_line, northward_line, straight, survey_of }
import ./stage { rightward_movement }

// A straight with points 0 to 10, none of which may shift by over 10. Each wish is a point, and the
// least and most that it asks the line to shift there.
fn puzzle_of(wishes: [(Size, F64, F64)]) -> Puzzle {
  line = northward_line(straight(1000.0))
  points = survey_of(line, 100.0)
  goal = Goal { points, from: points[0], to: points[10], limits: main_line, max_curvature: 0.0 }
  current = measure(line, goal)
  firm = List.filled_by(11, i => (Size(i), -10.0, 10.0))
  Puzzle {
    leeway: Leeway.new(current, List.filled(11, 0.0), goal),
    windows: (wishes + firm).map(((i, low, high)) => Window {
      piece: 0,
      factors: rightward_movement(line[0], current.feet[i]),
      low,
      high,
    }),
    wishes: wishes.size,
    reserve: [],
  }
}

// Which wishes are granted, and the shift at the middle point.
fn outcome(wishes: [(Size, F64, F64)]) -> (List<Bool>, F64) {
  var puzzle = puzzle_of(wishes)
  choice = choose(edit puzzle, wishes.map(_ => false)) else panic("there's no choice")
  middle = puzzle_of([]).windows[5]
  changes = puzzle.leeway.changes_by(choice.move())
  (choice.granted(), middle.factors.value_at(changes[0]).round_to(3))
}

test "a wish that's out of reach doesn't pull the line" {
  expect outcome([(5, 11.0, 30.0)]) == ([false], 0.0)
  expect outcome([(5, 11.0, 30.0), (5, -30.0, -2.0)]) == ([false, true], -2.0)
}

test "easy wishes give way to a larger number of harder ones" {
  easy: List<(Size, F64, F64)> = [(4, -30.0, -1.0), (6, -30.0, -1.0)]
  hard: List<(Size, F64, F64)> = [(5, 3.0, 30.0), (5, 4.0, 30.0), (5, 5.0, 30.0)]
  expect outcome(easy + hard) == ([false, false, true, true, true], 5.0)
}

test "of two choices that grant as many, the one that moves the line less is made" {
  left: List<(Size, F64, F64)> = [(5, -30.0, -1.0), (5, -30.0, -6.0)]
  right: List<(Size, F64, F64)> = [(5, 2.0, 30.0), (5, 3.0, 30.0)]
  expect outcome(left + right) == ([false, false, true, true], 3.0)
}

test "a wish that the line would overshoot isn't granted" {
  expect outcome([(5, 1.0, 2.0), (5, 3.0, 9.0), (5, 4.0, 9.0)]) == ([false, true, true], 4.0)
}

test "keeping a choice drops a wish that can no longer be met, and adds none" {
  var puzzle = puzzle_of([(5, 11.0, 30.0), (5, 1.0, 30.0), (5, 2.0, 30.0)])
  expect keep(edit puzzle, [true, true, false])?.granted() == [false, true, false]
}
