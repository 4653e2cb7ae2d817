import random

fn solved(triangle: Triangle) -> [F64; 6] {
  var x = [0.0; 6]
  triangle.solve(edit x, 0, unknowns)
  x
}

test "equations that disagree are averaged, and an unknown that has none is zero" {
  var triangle = Triangle {}
  for target in [1.0, 2.0, 6.0] { triangle.add(Equation.fixing(2, target)) }
  x = solved(triangle)
  expect x[2].is_near(3.0, 1e-12) and x[0] == 0.0 and x[5] == 0.0
}

test "the errors of the best solution have nothing in common with any unknown" (seed: u32) {
  var rng = random.new(seed), triangle = Triangle {}, equations = List<Equation>()
  for _ in 0..20 {
    var equation = Equation {}
    for edit cell in equation.cells { cell = rng.normal() }
    triangle.add(equation)
    equations.push(equation)
  }

  x = solved(triangle)
  var slopes = Equation {}
  for equation in equations {
    var error = equation.cells[unknowns]
    for i in 0..unknowns { error -= equation.cells[i] * x[i] }
    slopes += equation * error
  }

  expect slopes.cells[..unknowns].all(slope => slope.abs() < 1e-10)
}

test "the first unknowns adapt to given values of the later ones" {
  var triangle = Triangle {}, x = [0.0, 0.0, 0.0, 0.0, 0.0, 4.0]
  triangle.add(Equation { cells: [2.0, 0.0, 0.0, 0.0, 0.0, 1.0, 10.0] })
  triangle.solve(edit x, 0, 1)
  expect x[0] == 3.0
}
