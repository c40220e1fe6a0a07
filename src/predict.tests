import extra/dual { Dual }
import ./models { Model, Parameter, Shape, starting_shape }
import ./synthetic { Mechanism, Reaction, from_foot, ramp }

fn curve_for(family: Family, shape: Shape) -> MasterCurve<F64> {
  master_curve(family, shape.values(0.0, 0.0)) else panic("the shape is valid")
}

fn predicted<T: Elementary>(family: Family, values: Values<T>, run: Run) -> List<T> {
  curve = master_curve(family, values) else panic("the values are valid")
  curve.conversions(values, run)
}

const exposures_to_try = [0.0, 1e-20, 1e-9, 0.003, 0.2, 0.77, 1.0, 1.9, 2.5, 40.0, 1e6, 1e40]

test "nth order matches its closed form, up to its end and past it" {
  n = each(0.0, 0.5, 1.5, 2.0, 4.0)
  curve = curve_for(:nth_order, Shape { order: n })
  for g in exposures_to_try {
    exact = 1.0 - max(1.0 - (1.0 - n) * g, 0.0).pow(1.0 / (1.0 - n))
    expect curve.conversion(g).is_near(exact, 1e-7)
  }
}

test "nucleation and growth matches its closed form" {
  m = each(0.5, 1.0, 2.0, 3.0, 4.5)
  curve = curve_for(:avrami, Shape { exponent: m })
  for g in exposures_to_try {
    expect curve.conversion(g).is_near(1.0 - (-(g.pow(m))).exp(), 1e-7)
  }
}

fn expect_same_as_stepping(family: Family, shape: Shape, mechanism: Mechanism) {
  stepped = Reaction { energy: 90.0, ln_prefactor: 19.0, mechanism }.heat(10.0)
  for share in [0.0, 0.04] {
    run = Run("run", from_foot(stepped.samples, share), :zero)
    reacted = stepped.conversions.last_items(run.points.size)
    for i, conversion in predicted(family, shape.values(90.0, 19.0), run) {
      expect conversion.is_near((reacted[i] - reacted[0]) / (1.0 - reacted[0]), 1e-6)
    }
  }
}

test "each family matches stepping its rate equation, from cold or from the peak's foot" {
  shape = Shape { order: 1.6, exponent: 0.6, ln_catalysis: F64(30).ln() }
  expect_same_as_stepping(:nth_order, shape, :order(1.6))
  expect_same_as_stepping(:avrami, Shape { exponent: 2.5 }, :avrami(2.5))
  expect_same_as_stepping(:kamal, shape, :kamal(1.6, 0.6, 30.0))
  expect_same_as_stepping(:sestak_berggren, shape, :sestak_berggren(1.6, 0.6))
}

test "the derivatives match central differences" {
  model = each(Model.all)
  samples = Reaction { energy: 90.0, ln_prefactor: 19.0, mechanism: :order(1.0) }.heat(10.0).samples
  run = Run("run", from_foot(samples, each(0.0, 0.04)), :zero)
  values = starting_shape(model).values(90.0, 19.0)
  duals = predicted(model.family, Values { all: Dual.variables(values.all) }, run)
  for parameter in model.parameters() {
    var above = copy values, below = copy values
    above.all[Int(parameter)] += 1e-5
    below.all[Int(parameter)] -= 1e-5
    high = predicted(model.family, above, run)
    low = predicted(model.family, below, run)
    for i, dual in duals {
      expect dual.d[Int(parameter)].is_near((high[i] - low[i]) / 2e-5, 1e-7)
    }
  }
}

test "values that describe no reaction have no curve" {
  expect master_curve(:sestak_berggren, Shape { exponent: 1.1 }.values(90.0, 19.0)) is none
  expect master_curve(:avrami, Shape { exponent: -1.0 }.values(90.0, 19.0)) is none
  expect master_curve(:nth_order, Shape { order: 50.0 }.values(90.0, 19.0)) is none
}

test "the exposure from cold matches adding up a ramp from absolute zero" {
  values = Shape {}.values(each(0.0, 4.0, 70.0, 600.0), 3.0)
  var total = 0.0
  for step in 0..100_000 {
    total += rate_constant(values, 0.004 * (F64(step) + 0.5)) * 0.048
  }

  tolerance = if values.of(:energy) == 0.0 { 0.01 } else { 1e-6 }
  expect (exposure_from_cold(values, 400.0, 5.0) / total).is_near(1.0, tolerance)
}

test "a negative E still predicts a curve" {
  values = Shape {}.values(-20.0, -13.0)
  run = Run("run", ramp([0.0, 1.0, 3.0, 0.0]), :zero)
  totals = exposures(values, run.points, run.rate)
  for i, conversion in predicted(:nth_order, values, run) {
    expect conversion.is_near(1.0 - (totals[0] - totals[i]).exp(), 1e-6)
  }
}

test "a reaction that was over before the run began is predicted to be over" {
  run = Run("run", ramp([0.0, 1.0, 0.0]), :zero)
  expect predicted(:nth_order, Shape {}.values(10.0, 19.0), run) == [1.0, 1.0, 1.0]
}
