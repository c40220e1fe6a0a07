// Subtracts a baseline from the heat flow, and integrates what's left to conversion.
import ./export { Sample }
import ./rejection { Rejection }

pub type Baseline =
  | zero    // the export has had its baseline subtracted
  | flat    // level with the first row
  | linear  // a straight line from the first row to the last

// Returns the heat flow less a baseline that goes from the first row's level to the last one's.
// `shares` says how far it has got at each row.
fn above_ramp(samples: [Sample], shares: [F64]) -> List<F64> {
  start = samples[0].heat_flow
  end = samples[samples.size - 1].heat_flow

  // A row that's on the baseline must not end up below it through this arithmetic's rounding.
  rounding = 8.0 * F64.epsilon() * max(start.abs(), end.abs())
  List.filled_by(samples.size, i => {
    height = samples[i].heat_flow - (start + (end - start) * shares[i])
    if height.abs() <= rounding { 0.0 } else { height }
  })
}

fn shares_of_time(samples: [Sample]) -> List<F64> {
  start = samples[0].seconds
  duration = samples[samples.size - 1].seconds - start
  samples.map(sample => (sample.seconds - start) / duration)
}

fn above_baseline(samples: [Sample], baseline: Baseline) -> List<F64> {
  match baseline {
    :zero => samples.map(sample => sample.heat_flow)
    :flat => samples.map(sample => sample.heat_flow - samples[0].heat_flow)
    :linear => above_ramp(samples, shares_of_time(samples))
  }
}

// Returns the share of the whole area that's been passed at each row, by the trapezoid rule. The
// sign cancels, so a peak may point up or down.
fn shares_of_area(samples: [Sample], heights: [F64]) -> List<F64> {
  var areas: List<F64> = [0.0], total = 0.0
  for i in 1..samples.size {
    total += (heights[i - 1] + heights[i]) / 2.0 * (samples[i].seconds - samples[i - 1].seconds)
    areas.push(total)
  }

  if not total.is_finite() { fail Rejection.too_large }
  if total == 0.0 { fail Rejection.no_peak }
  areas.map(area => area / total)
}

// Returns the conversion at each row. Nothing here keeps it rising or below one.
pub fn conversions(samples: [Sample], baseline: Baseline) -> List<F64> {
  require samples.size > 0

  shares_of_area(samples, above_baseline(samples, baseline))
}
