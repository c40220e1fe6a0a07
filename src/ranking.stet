// Fits every model, and puts the fits in order.
import parallel
import ./fit { Fit, fit_model }
import ./models { Model }
import ./series { Series }

// A residual as it's printed and compared, in ten-thousandths of the whole conversion. Any finer,
// and an extra parameter would win just by fitting the error of integrating the heat flow.
pub fn score(rms_residual: F64) -> Int {
  (rms_residual * 1e4).round().to_int() else panic("a residual is between 0 and 1")
}

spec fn ten_thousandths(fit: Fit) -> Int { (fit.rms_residual * 1e4).round().to_int() else 0 }

spec fn may_precede(a: Fit, b: Fit) -> Bool {
  ten_thousandths(a) < ten_thousandths(b)
    or (ten_thousandths(a) == ten_thousandths(b) and a.estimates.size <= b.estimates.size)
}

// `fits` has the best first. The report takes nothing else, so it can't be given another order.
pub type Ranking { pub readonly fits: List<Fit>, pub readonly unfitted: List<Model> }
  claim every j in 0..@fits.size {
    every i in 0..j { may_precede(@fits[i], @fits[j]) }
  }

pub fn Ranking.new(fits: [Fit], unfitted: [Model]) -> Ranking {
  claim is_permutation(result.fits, fits) and result.unfitted == unfitted

  Ranking { fits: fits.sorted_by(fit => (score(fit.rms_residual), fit.estimates.size)), unfitted }
}

// Each model is either ranked, once, or listed as unfitted.
spec fn has_each_model_once(ranking: Ranking) -> Bool {
  ranking.fits.all_distinct(fit => fit.model) and every model in Model.all {
    ranking.unfitted.has(model) != ranking.fits.any(fit => fit.model == model)
  }
}

// `attempts` has each model's fit, if it has one, in the models' order.
fn rank(attempts: [Fit?]) -> Ranking {
  proved require attempts.size == Model.all.size
  proved require every i, attempt in attempts {
    if attempt is some(fit) { Int(fit.model) == i }
  }

  claim has_each_model_once(result)
  claim every fit in result.fits { identical(attempts[Int(fit.model)], some(fit)) }
  claim every model in result.unfitted { attempts[Int(model)] is none }

  fits = attempts.filter_map(fit => fit)
  prove fits.all_distinct(fit => fit.model)

  ranking = Ranking(fits, Model.all.filter(model => not fits.any(fit => fit.model == model)))
  proof permutation_distinct(ranking.fits, fits, fit => fit.model)
  ranking
}

pub fn compare_models(series: Series) -> Ranking {
  claim has_each_model_once(result)
  claim every fit in result.fits { identical(fit_model(fit.model, series), some(fit)) }
  claim every model in result.unfitted { fit_model(model, series) is none }

  attempts = parallel.map(Model.all, model => fit_model(model, series))
  rank(attempts)
}
