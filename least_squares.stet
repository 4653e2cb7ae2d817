// A small linear least-squares problem, which takes its equations one at a time.

pub const unknowns = 6

pub type Unknown = Int where 0 <= it < unknowns

// The equation `factors . x = target`, with the target in the last cell.
pub data Equation { cells: [F64; 7] = [0.0; 7] }

pub Equation is vector

// The equation `x[unknown] = target`.
pub fn Equation.fixing(unknown: Unknown, target: F64) -> Equation {
  var equation = Equation {}
  equation.cells[unknown] = 1.0
  equation.cells[unknowns] = target
  equation
}

// What `factors . x` comes to.
pub fn Equation.value_at(self, x: [F64; 6]) -> F64 {
  var sum = 0.0
  for i in 0..unknowns { sum += @cells[i] * x[i] }
  sum
}

// Any number of equations, reduced by Givens rotations to six that have the same best solution.
// Row i has no factors before its i-th, so the rows from i on say what's best for the later
// unknowns when the earlier ones are free to adapt.
pub data Triangle { rows: [Equation; 6] = [Equation {}; 6] }

pub fn Triangle.add(edit self, equation: Equation) {
  var rest = equation
  for i in 0..unknowns {
    if rest.cells[i] == 0.0 { continue }
    row = @rows[i]
    size = (row.cells[i].powi(2) + rest.cells[i].powi(2)).sqrt()
    if size > 0.0 {
      (cosine, sine) = (row.cells[i] / size, rest.cells[i] / size)
      @rows[i] = row * cosine + rest * sine
      rest = rest * cosine - row * sine
    }

    rest.cells[i] = 0.0
  }
}

// Sets each unknown from `from` up to `to` to its best value, given the later ones. One that no
// equation mentions is zero.
pub fn Triangle.solve(self, edit x: [F64; 6], from: Size, to: Size) {
  require to <= unknowns

  for i in reverse from..to {
    cells = @rows[i].cells
    var rest = cells[unknowns]
    for later in i + 1..unknowns { rest -= cells[later] * x[later] }
    x[i] = if cells[i] == 0.0 { 0.0 } else { rest / cells[i] }
  }
}
