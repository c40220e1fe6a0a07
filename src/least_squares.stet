// Nonlinear least squares by Gauss-Newton steps, for a few parameters.
import math

type Matrix = List<List<F64>>

// The sums that a step needs, where J is the Jacobian and r is the residuals.
pub type Linearized {
  pub readonly normal: Matrix,             // J'J
  pub readonly descent: List<F64>,         // J'r
  pub readonly sum_of_squares: F64 = 0.0,  // r'r
  pub readonly count: Int = 0,
}

pub fn Linearized.new(parameter_count: Size) -> Linearized {
  zeros = List.filled(parameter_count, 0.0)
  Linearized { normal: List.filled(parameter_count, zeros), descent: zeros }
}

// Adds an observation, given how far it's above its prediction, and that prediction's derivatives.
pub fn Linearized.add(edit self, residual: F64, derivatives: [F64]) {
  claim @count == old @count + 1

  for i, derivative in derivatives {
    for j, other in derivatives { @normal[i][j] += derivative * other }
    @descent[i] += derivative * residual
  }

  @sum_of_squares += residual * residual
  @count += 1
}

// A pivot that's a smaller share of its diagonal than this is mostly rounding error.
const smallest_pivot = 1e-13

// Returns the Cholesky factor, or none if the matrix is singular as far as an F64 can tell.
fn cholesky(matrix: Matrix) -> Matrix? {
  var lower = List.filled(matrix.size, List.filled(matrix.size, 0.0))
  for i in 0..matrix.size {
    for j in 0..i {
      lower[i][j] = (matrix[i][j] - math.dot(lower[i][..j], lower[j][..j])) / lower[j][j]
    }

    pivot = matrix[i][i] - math.dot(lower[i][..i], lower[i][..i])
    if not (pivot > smallest_pivot * matrix[i][i]) { return none }
    lower[i][i] = pivot.sqrt()
  }

  lower
}

fn solve(lower: Matrix, right: [F64]) -> List<F64> {
  var x = copy right
  for i in 0..x.size {
    x[i] = (x[i] - math.dot(lower[i][..i], x[..i])) / lower[i][i]
  }

  for i in reverse 0..x.size {
    for j in i + 1..x.size { x[i] -= lower[j][i] * x[j] }
    x[i] /= lower[i][i]
  }

  x
}

// With no damping this is the Gauss-Newton step. Damping shortens it, and turns it downhill.
fn Linearized.step(self, damping: F64) -> List<F64>? {
  var damped = copy @normal
  for i in 0..damped.size { damped[i][i] += damping }
  solve(try cholesky(damped), @descent)
}

// Returns whether a full step is expected to gain next to nothing. The second term is for a fit so
// close that only rounding is left.
fn Linearized.is_at_minimum(self) -> Bool {
  step = @step(0.0) else return false
  math.dot(step, @descent) <= 1e-10 * @sum_of_squares + 1e-20 * F64(@count)
}

// Returns (J'J)^-1, or none if the observations don't determine every parameter.
pub fn Linearized.inverse(self) -> List<List<F64>>? {
  lower = try cholesky(@normal)
  size = lower.size
  List.filled_by(size, i => solve(lower, List.filled_by(size, j => if i == j { 1.0 } else { 0.0 })))
}

pub data Solution { parameters: List<F64>, sums: Linearized }

pub fn Solution.has_converged(self) -> Bool { @sums.is_at_minimum() }

fn are_finite(numbers: [F64]) -> Bool { numbers.all(number => number.is_finite()) }

const max_trials = 300

// The range of the damping, as a share of the trace of J'J.
const least_damping = 1e-12
const first_damping = 1e-5
const most_damping = 1e6

// Takes Gauss-Newton steps, damped as Levenberg's are for as long as full ones might overshoot.
// `linearize` returns none for parameters that the model can't have. The result is the best point
// found, even if it isn't a minimum, and is none only if `start` can't be used.
pub fn minimize(start: [F64], linearize: fn([F64]) -> Linearized?) -> Solution? {
  claim if result is some(solution) { are_finite(solution.parameters) }

  if not are_finite(start) { return none }

  var best = Solution { parameters: start, sums: try linearize(start) }, damping = first_damping
  if not best.sums.sum_of_squares.is_finite() { return none }

  for _ in 0..max_trials {
    if best.has_converged() or damping > most_damping { break }

    if best.improved(damping, linearize) is some(better) {
      best = better
      damping = if damping > least_damping { damping / 10.0 } else { 0.0 }
    } else {
      damping = max(damping * 4.0, least_damping)
    }
  }

  best
}

fn Solution.improved(self, damping: F64, linearize: fn([F64]) -> Linearized?) -> Solution? {
  claim if result is some(better) { are_finite(better.parameters) }

  trace = math.sum(List.filled_by(@parameters.size, i => @sums.normal[i][i]))
  step = try @sums.step(damping * trace)
  parameters = List.filled_by(step.size, i => @parameters[i] + step[i])
  if not are_finite(parameters) { return none }

  sums = try linearize(parameters)
  if sums.sum_of_squares < @sums.sum_of_squares { Solution { parameters, sums } } else { none }
}
