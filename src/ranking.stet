// Fits every model, and puts the fits in order.
import parallel
import ./fit { Fit, fit_model }
import ./models { Model }
import ./series { Series }

// A residual as it's printed and compared, in ten-thousandths of the whole conversion. Any finer,
// and an extra parameter would win just by fitting the error of integrating the heat flow.
pub fn score(rms_residual: F64) -> Int {
  (rms_residual * 1e4).round().to_int() else panic("a residual is between 0 and 1")
}

spec fn may_precede(a: Fit, b: Fit) -> Bool {
  score(a.rms_residual) < score(b.rms_residual)
    or (score(a.rms_residual) == score(b.rms_residual) and a.estimates.size <= b.estimates.size)
}

fn rank(fits: [Fit]) -> List<Fit> {
  claim is_permutation(result, fits)
  claim every j in 0..result.size {
    every i in 0..j { may_precede(result[i], result[j]) }
  }

  fits.sorted_by(fit => (score(fit.rms_residual), fit.estimates.size))
}

// `fits` has the best first.
pub data Ranking { fits: List<Fit>, unfitted: List<Model> }

pub fn compare_models(series: Series) -> Ranking {
  fits = parallel.map(Model.all, model => fit_model(model, series)).filter_map(fit => fit)
  unfitted = Model.all.filter(model => not fits.any(fit => fit.model == model))
  Ranking { fits: rank(fits), unfitted }
}
