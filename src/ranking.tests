import ./synthetic { Mechanism, Reaction, fit_with }

fn order_of(scores: [(Model, F64)]) -> Text {
  Ranking(scores.map(((model, rms)) => fit_with(model, rms)), []).fits
    .map(fit => fit.model.code)
    .join(" ")
}

test "the lower residual comes first, however many parameters it takes" {
  expect order_of([(:first_order, 0.0101), (:avrami, 0.3), (:kamal, 0.01)]) == "Cnm F1 Am"
}

test "a tie goes to the model with fewer parameters" {
  expect order_of([(:kamal, 0.01), (:nth_order, 0.01), (:avrami_3, 0.01)]) == "A3 Fn Cnm"
  expect order_of([(:nth_order, 0.00996), (:first_order, 0.01004)]) == "F1 Fn"
}

test "no fit is put behind one that's visibly worse" (scores: List<(Model, u8)>) {
  ranked = Ranking(scores.map(((model, score)) => fit_with(model, F64(score) * 1e-5)), []).fits
  for j, fit in ranked {
    expect ranked[..j].all(earlier => earlier.rms_residual < fit.rms_residual + 1e-4)
  }
}

// The rows are as close as an instrument's. At a kelvin apart, the trapezoid rule widens a sharp
// peak enough to show in the residual.
fn winner(mechanism: Mechanism) -> Model {
  ranking = compare_models(Reaction { energy: 75.0, ln_prefactor: 15.0, mechanism }.series(0.2))
  expect ranking.fits.size == 9 and ranking.unfitted.is_empty()
  ranking.fits[0].model
}

// The more general models can match these curves too, and tie.
expect winner(:order(1.0)) == :first_order
expect winner(:order(1.5)) == :nth_order
expect winner(:avrami(2.0)) == :avrami_2

expect winner(:avrami(2.6)) == :avrami
expect winner(:kamal(1.5, 0.6, 25.0)) == :kamal
