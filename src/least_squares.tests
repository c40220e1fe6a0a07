import extra/dual { Dual }

type Pair = Dual<F64, 2>

fn fit_curve(rows: [(F64, F64)], start: [F64], curve: fn(Pair, Pair, F64) -> Pair) -> Solution? {
  minimize(start, parameters => {
    [a, b] = Dual.variables([parameters[0], parameters[1]])
    var sums = Linearized(2)
    for (x, y) in rows {
      predicted = curve(a, b, x)
      sums.add(y - predicted.v, predicted.d)
    }

    sums
  })
}

const line_rows = [(0.0, 1.0), (1.0, 3.0), (2.0, 4.0), (3.0, 8.0)]

test "a straight line has the textbook's solution and inverse" {
  solution = fit_curve(line_rows, [0.0, 0.0], (a, b, x) => a + b * x) else panic("it's finite")
  expect solution.has_converged()
  expect solution.parameters[0].is_near(0.7, 1e-5) and solution.parameters[1].is_near(2.2, 1e-5)
  expect solution.sums.sum_of_squares.is_near(1.8, 1e-9)

  inverse = solution.sums.inverse() else panic("the line is determined")
  expect inverse[0][0].is_near(0.7, 1e-12) and inverse[1][1].is_near(0.2, 1e-12)
  expect inverse[0][1].is_near(-0.3, 1e-12) and inverse[1][0].is_near(-0.3, 1e-12)
}

test "a decay is found from a start where full steps overshoot" {
  rows = List.filled_by(20, i => (F64(i), 5.0 * (-0.3 * F64(i)).exp()))
  solution = fit_curve(rows, [1.0, 3.0], (a, b, x) => a * (-b * x).exp()) else panic("it's finite")
  expect solution.has_converged()
  expect solution.parameters[0].is_near(5.0, 1e-8) and solution.parameters[1].is_near(0.3, 1e-8)
}

test "parameters that can't be told apart are neither converged nor given errors" {
  solution = fit_curve(line_rows, [0.0, 0.0], (a, b, x) => (a + b) * x) else panic("it's finite")
  expect (solution.parameters[0] + solution.parameters[1]).is_near(2.5, 1e-6)
  expect not solution.has_converged() and solution.sums.inverse() is none
}

expect fit_curve(line_rows, [-1.0, 0.0], (a, b, x) => a.ln() + b * x) is none
