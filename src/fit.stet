// Fits one model to all the runs of a series at once.
import math
import extra/dual { Dual }
import ./least_squares { Linearized, Solution }
import ./models { Model, Parameter, Values, starting_shape }
import ./predict { MasterCurve, master_curve }
import ./run { Run }
import ./series { Series }

// The standard error is none if the curves don't determine all of the model's parameters.
pub data Estimate { parameter: Parameter, value: F64, standard_error: F64? }

pub data Fit {
  model: Model,
  estimates: List<Estimate>,
  correlation: F64?,  // between E and ln A
  has_converged: Bool,
  residuals: List<List<F64>>,  // measured less predicted conversion, for each point of each run
  rms_residual: F64,
}

// Every model fits E and ln A. Any other parameter has to be one of this model's.
pub fn Fit.value_of(self, parameter: Parameter) -> F64 {
  found = @estimates.first_where(estimate => estimate.parameter == parameter)
  found?.value else panic("the model fits this parameter")
}

pub fn root_mean_square(numbers: [F64]) -> F64 {
  (math.dot(numbers, numbers) / F64(numbers.size)).sqrt()
}

spec fn has_one_for_each_point(residuals: [List<F64>], series: Series) -> Bool {
  residuals.size == series.runs.size
    and every i, run in series.runs { residuals[i].size == run.points.size }
}

// A fit has an estimate for each of its model's parameters, and a residual for each point.
pub spec fn is_whole(fit: Fit, series: Series) -> Bool {
  fit.estimates.map(estimate => estimate.parameter) == fit.model.parameters()
    and has_one_for_each_point(fit.residuals, series)
}

fn residuals_of(curve: MasterCurve<F64>, values: Values<F64>, series: Series) -> List<List<F64>> {
  claim has_one_for_each_point(result, series)

  series.runs.map(run => {
    predicted = curve.conversions(values, run)
    List.filled_by(predicted.size, i => run.points[i].conversion - predicted[i])
  })
}

fn overall_rms(residuals: [List<F64>]) -> F64 { root_mean_square(residuals.flat_map(run => run)) }

// Returns the position of the first point that's at least half converted. It's never the run's
// first point.
fn halfway(run: Run) -> Int {
  claim never panics
  claim 0 < result < run.points.size
  claim run.points[result - 1].conversion < 0.5 <= run.points[result].conversion

  run.points.find_where(point => point.conversion >= 0.5) else panic("a run ends at 1")
}

// Returns the ln A at which the model gets halfway just when this run does.
fn ln_prefactor_for(run: Run, curve: MasterCurve<F64>, model: Model, energy: F64) -> F64 {
  half = halfway(run)

  // This makes the rate constant 1 at that point, so that the exposure doesn't underflow.
  trial = energy / (predict.gas_constant * run.points[half].kelvin)
  values = starting_shape(model).values(energy, trial)
  exposures = predict.exposures(values, run.points[..half + 1], run.rate)
  trial + (curve.exposure_at_half() / exposures[half]).ln()
}

const starting_energies = [10.0, 20.0, 40.0, 60.0, 80.0, 110.0, 150.0, 200.0, 280.0, 400.0, 800.0]

// Returns the closest of several guesses that each put the reaction at the right temperature, or
// none if they all overflow.
fn first_guess(model: Model, series: Series) -> Values<F64>? {
  shape = starting_shape(model)
  curve = master_curve(model.family, shape.values(0.0, 0.0)) else panic("a start is a reaction")
  guesses = starting_energies.map(energy => {
    total = math.sum_of(series.runs, run => ln_prefactor_for(run, curve, model, energy))
    shape.values(energy, total / F64(series.runs.size))
  })

  usable = guesses.filter(guess => guess.of(:ln_prefactor).is_finite())
  usable.min_by(guess => overall_rms(residuals_of(curve, guess, series)))
}

// Returns all of a model's values, given those that it fits.
fn values_of(model: Model, fitted: [F64]) -> Values<F64> {
  var values = starting_shape(model).values(0.0, 0.0)
  for i, parameter in model.parameters() { values.all[Int(parameter)] = fitted[i] }
  values
}

fn linearize(model: Model, fitted: [F64], series: Series) -> Linearized? {
  // The sums have as many terms as the runs have points.
  claim if result is some(all) { all.count == series.runs.sum(run => run.points.size) }

  parameters = model.parameters()
  values = Values { all: Dual.variables(values_of(model, fitted).all) }
  curve = try master_curve(model.family, values)
  var sums = Linearized(parameters.size), derivatives = List.filled(parameters.size, 0.0)
  for done, run in series.runs {
    invariant sums.count == series.runs[..done].sum(added => added.points.size)

    spec earlier = sums.count
    for i, predicted in curve.conversions(values, run) {
      invariant sums.count == earlier + i

      for j, parameter in parameters { derivatives[j] = predicted.d[Int(parameter)] }
      sums.add(run.points[i].conversion - predicted.v, derivatives)
    }
  }

  sums
}

fn describe(model: Model, solution: Solution, series: Series) -> Fit {
  claim result.model == model and is_whole(result, series)
  claim every i, estimate in result.estimates { identical(estimate.value, solution.parameters[i]) }

  values = values_of(model, solution.parameters)
  curve = master_curve(model.family, values) else panic("the solution was evaluated")
  residuals = residuals_of(curve, values, series)

  // Two runs have at least six rows, which is more than any model has parameters.
  parameters = model.parameters()
  variance = solution.sums.sum_of_squares / F64(solution.sums.count - parameters.size)
  inverse = solution.sums.inverse()
  Fit {
    model,
    estimates: List.filled_by(parameters.size, i => Estimate {
      parameter: parameters[i],
      value: solution.parameters[i],
      standard_error: inverse.map(matrix => (variance * matrix[i][i]).sqrt()),
    }),
    correlation: inverse.map(matrix => matrix[0][1] / (matrix[0][0].sqrt() * matrix[1][1].sqrt())),
    has_converged: solution.has_converged(),
    residuals,
    rms_residual: overall_rms(residuals),
  }
}

// Returns none if the runs' numbers are so extreme that the model can't be evaluated on them.
pub fn fit_model(model: Model, series: Series) -> Fit? {
  claim if result is some(fit) { fit.model == model and is_whole(fit, series) }
  claim if result is some(fit) {
    every estimate in fit.estimates { estimate.value.is_finite() }
  }

  guess = try first_guess(model, series)
  start = model.parameters().map(parameter => guess.of(parameter))
  solution = try least_squares.minimize(start, fitted => linearize(model, fitted, series))
  describe(model, solution, series)
}
