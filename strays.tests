import ./geometry { Position }
import ./layouts { beside, line_of, survey_of }
import ./stations { chords_of }

const bend = 1.0 / 3000.0

fn strays_of(points: [Position]) -> Strays { find_strays(chords_of(points)) }

test "only a bad point that's at the very end is a stray" {
  line = line_of(bend, [(1000.0, bend)])
  var points = survey_of(line, 20.0, 0.003)
  bad = each(0..=50)
  points[bad] = beside(line, F64(bad) * 20.0, each(0.5, -3.0))
  expect strays_of(points) == Strays { first: bad == 0, last: bad == 50 }
}

test "a sparse survey that begins and ends in sharp transitions has no strays" {
  line = line_of(-bend, [(500.0, bend), (500.0, bend), (500.0, -bend)])
  expect strays_of(survey_of(line, each(25.0, 50.0, 100.0), 0.003)) == Strays {}
}

test "just the strays are dropped" {
  expect without_strays([1, 2, 3], Strays { first: true }) == [2, 3]
  expect without_strays([1, 2, 3], Strays { last: true }) == [1, 2]
  expect without_strays([1, 2, 3], Strays {}) == [1, 2, 3]
}
