// Measures a run's heating rate, on its ramp.
import math
import ./rejection { Rejection }
import ./rounding
import ./sample { Sample, kelvin_range }

// Returns the least-squares slope of temperature against time. Temperatures are taken from the
// first one, so that a constant temperature gives exactly 0.
pub fn slope(samples: [Sample]) -> F64 {
  middle = math.sum_of(samples, sample => sample.seconds) / F64(samples.size)
  start = samples[0].kelvin
  rise = math.sum_of(samples, sample => (sample.seconds - middle) * (sample.kelvin - start))
  60.0 * rise / math.sum_of(samples, sample => (sample.seconds - middle).powi(2))
}

// A run whose temperatures span fewer kelvins than this is only wobbling, and its rate is 0.
const least_span = 1.0

// A ramp's ends are within this share of the span from the lowest and the highest temperature.
const end_share = 0.05

// Time passes from the first of these rows to the last. They're within 5% of the span from the
// lowest and the highest temperature, give or take rounding, and no row between them is.
spec fn is_ramp(samples: [Sample], first: Int, last: Int) -> Bool {
  (lowest, highest) = kelvin_range(samples)
  margin = 0.05 * (highest - lowest) + 1e-9
  0 <= first < last < samples.size
    and samples[first].seconds < samples[last].seconds
    and samples[first].kelvin - lowest <= margin
    and highest - samples[last].kelvin <= margin
    and every i in first + 1..last {
      not (samples[i].kelvin - lowest <= margin or highest - samples[i].kelvin <= margin)
    }
}

pub spec fn is_rate_of_a_ramp(rate: F64, samples: [Sample]) -> Bool {
  any last in 0..samples.size {
    any first in 0..last {
      is_ramp(samples, first, last) and identical(rate, slope(samples[first..last + 1]))
    }
  }
}

// Returns the slope of the ramp without its holds.
pub fn heating_rate(samples: [Sample]) -> F64 {
  claim if succeeds { result > 0.0 and result.is_finite() }
  claim if succeeds { is_rate_of_a_ramp(result, samples) }
  claim if succeeds {
    any cold in samples {
      any hot in samples { hot.kelvin - cold.kelvin >= 0.999999 }
    }
  }

  (lowest, highest) = kelvin_range(samples)
  span = highest - lowest
  if span < least_span - rounding.kelvins { fail Rejection.rate_not_positive(0.0) }

  margin = end_share * span + rounding.kelvins
  last =
    samples.find_where(row => highest - row.kelvin <= margin) else panic("a row is the highest")
  beginning = samples[..last].find_last_where(row => row.kelvin - lowest <= margin)
  if beginning is some(first) and samples[first].seconds < samples[last].seconds {
    rate = slope(samples[first..last + 1])
    if not rate.is_finite() { fail Rejection.too_large }
    if rate <= 0.0 { fail Rejection.rate_not_positive(rate) }
    return rate
  }

  // The slope over all rows only chooses the reason.
  overall = slope(samples)
  if overall > 0.0 { fail Rejection.no_ramp }
  fail Rejection.rate_not_positive(overall)
}
