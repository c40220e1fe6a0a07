import random
import ./sample { Sample }
import ./synthetic { Mechanism, Reaction, ramp }

fn fitted(model: Model, series: Series) -> Fit {
  fit_model(model, series) else panic("the numbers are ordinary")
}

// Returns a mechanism of this model, and its parameters after E and ln A.
fn example_of(model: Model, n: F64, m: F64, k: F64) -> (Mechanism, List<F64>) {
  match model {
    :first_order => (:order(1.0), [])
    :second_order => (:order(2.0), [])
    :nth_order => (:order(n), [n])
    :avrami_2 => (:avrami(2.0), [])
    :avrami_3 => (:avrami(3.0), [])
    :avrami => (:avrami(1.0 + 4.0 * m), [1.0 + 4.0 * m])
    :autocatalytic => (:kamal(n, 1.0, k), [n, k.ln()])
    :sestak_berggren => (:sestak_berggren(n, m), [n, m])
    :kamal => (:kamal(n, 0.3 + m, k), [n, 0.3 + m, k.ln()])
  }
}

// The reactions span resins and propellants, and peak between about 400 and 600 K.
test "each model recovers the parameters that made its curves, wherever they begin" {
  model = each(Model.all)
  var rng = random.stream(each(0..60), Int(model))
  energy = 60.0 + 140.0 * rng.float()
  ln_prefactor = energy / (predict.gas_constant * (450.0 + 150.0 * rng.float())) - 6.0
  n = 0.7 + 1.5 * rng.float()
  (mechanism, shape) = example_of(model, n, 0.1 + 0.6 * rng.float(), 3.0 + 40.0 * rng.float())

  // A run may begin cold, or anywhere up to 5% of its peak's height. It's then nearly all peak,
  // so it needs closer rows to keep the trapezoid rule's error within the residual.
  (spacing, foot) = each((1.0, 0.0), (0.5, 0.05 * rng.float().powi(2)))
  fit = fitted(model, Reaction { energy, ln_prefactor, mechanism }.series(spacing, foot))
  expect fit.has_converged and fit.rms_residual < 1e-3
  expect fit.estimates[0].value.is_near(energy, 0.002 * energy)
  expect fit.estimates[1].value.is_near(ln_prefactor, 0.1)
  for i, value in shape { expect fit.estimates[2 + i].value.is_near(value, 0.05) }
}

test "a model fits at least as well as its special cases" {
  mechanism = each(Mechanism.order(1.0), :order(1.7), :avrami(2.6), :kamal(1.5, 0.8, 25.0))
  series = Reaction { energy: 75.0, ln_prefactor: 15.0, mechanism }.series()
  rms = Model.all.map(model => fitted(model, series).rms_residual)
  nested: List<(Model, Model)> = [
    (:nth_order, :first_order),
    (:nth_order, :second_order),
    (:avrami, :first_order),
    (:avrami, :avrami_2),
    (:avrami, :avrami_3),
    (:autocatalytic, :nth_order),
    (:sestak_berggren, :nth_order),
    (:kamal, :autocatalytic),
    (:kamal, :sestak_berggren),
  ]

  for (general, special) in nested { expect rms[Int(general)] <= rms[Int(special)] + 1e-6 }
}

// With two parameters, J'J can be inverted by hand, here from differences of the residuals.
test "the standard errors and the correlation match a plain calculation" {
  series = Reaction { energy: 75.0, ln_prefactor: 15.0, mechanism: :order(1.2) }.series()
  fit = fitted(:first_order, series)
  energy = fit.estimates[0].value
  ln_prefactor = fit.estimates[1].value
  here = first_order_residuals(series, energy, ln_prefactor)
  by_energy = slopes(here, first_order_residuals(series, energy + 1e-6, ln_prefactor))
  by_prefactor = slopes(here, first_order_residuals(series, energy, ln_prefactor + 1e-6))
  (ee, ea, aa) = (
    math.dot(by_energy, by_energy),
    math.dot(by_energy, by_prefactor),
    math.dot(by_prefactor, by_prefactor),
  )

  scale = math.dot(here, here) / F64(here.size - 2) / (ee * aa - ea * ea)
  expect (fit.estimates[0].standard_error else 0.0).is_near((scale * aa).sqrt(), 1e-4)
  expect (fit.estimates[1].standard_error else 0.0).is_near((scale * ee).sqrt(), 1e-5)
  expect (fit.correlation else 0.0).is_near(-ea / (ee * aa).sqrt(), 1e-6)
  for i, residual in fit.residuals.flat_map(run => run) { expect residual.is_near(here[i], 1e-6) }
}

fn slopes(here: [F64], moved: [F64]) -> List<F64> {
  List.filled_by(here.size, i => (moved[i] - here[i]) / 1e-6)
}

fn first_order_residuals(series: Series, energy: F64, ln_prefactor: F64) -> List<F64> {
  series.runs.flat_map(run => {
    values = Values { all: [energy, ln_prefactor, 0.0, 0.0, 0.0] }
    totals = predict.exposures(values, run.points, run.rate)
    List.filled_by(totals.size, i => run.points[i].conversion - 1.0 + (totals[0] - totals[i]).exp())
  })
}

// Returns runs of different lengths. The fastest has a long hold at its start.
fn held_runs() -> List<Run> {
  var held = ramp([0.0, 0.0, 1.0, 4.0, 2.0, 0.0], 20.0)
  held[0] = Sample { ..held[0], seconds: -36_000.0, kelvin: held[1].kelvin }
  [
    Run("slow", ramp([0.0, 1.0, 2.0, 4.0, 5.0, 3.0, 1.0, 0.0], 5.0), :zero),
    Run("middle", ramp([0.0, 1.0, 2.0, 5.0, 3.0, 1.0, 0.0], 10.0), :zero),
    Run("held", held, :zero),
  ]
}

test "each row of each run counts once" {
  series = Series(held_runs())
  fit = fitted(:first_order, series)
  parameters = fit.estimates.map(estimate => estimate.value)
  plain = first_order_residuals(series, parameters[0], parameters[1])
  sums = linearize(:first_order, parameters, series) else panic("it was fitted")
  expect sums.sum_of_squares.is_near(math.dot(plain, plain), 1e-6)
  expect fit.rms_residual.is_near((math.dot(plain, plain) / 21.0).sqrt(), 1e-6)
  for i, residual in fit.residuals.flat_map(run => run) { expect residual.is_near(plain[i], 1e-6) }
}

test "the order of the files doesn't change a fit by a single bit" {
  runs = held_runs()
  order = each([0, 2, 1], [1, 0, 2], [1, 2, 0], [2, 0, 1], [2, 1, 0])
  expect fitted(:nth_order, Series(order.map(i => runs[i]))) == fitted(:nth_order, Series(runs))
}

type Magnitude = Int where -300 <= it <= 300

test "extreme numbers give no fit, or a finite one" (
  model: Model,
  time: Magnitude,
  heat: Magnitude,
) {
  runs = [5.0, 10.0].map(rate => {
    samples = ramp([0.0, 1.0, 3.0, 0.0], rate).map(row => Sample {
      ..row,
      seconds: row.seconds * F64(10).powi(time),
      kelvin: row.kelvin * F64(10).powi(heat),
    })

    Run("run", samples, :zero)
  }) catch _ {
    return
  }

  fit = fit_model(model, Series(runs) catch _ { return }) else return
  expect 0.0 <= fit.rms_residual <= 1.0
  expect fit.estimates.all(estimate => estimate.value.is_finite())
}
