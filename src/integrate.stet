// Subtracts a baseline from the heat flow, and integrates what's left to conversion.
import ./rejection { Rejection }
import ./rounding
import ./sample { Sample, kelvin_range }

pub type Baseline =
  | zero    // the export has had its baseline subtracted
  | flat    // level with the first row
  | linear  // straight in temperature, through the first and last rows

// How far the heat flow strays from the baseline with no reaction, as a percentage of the peak.
pub type Noise = F64 where 0.0 <= it < 100.0, "has to be at least 0 and below 100"

// Returns how far rounding can move a heat flow that's about as large as those at the run's ends.
fn heat_flow_rounding(samples: [Sample]) -> F64 {
  8.0 * F64.epsilon() * max(samples[0].heat_flow.abs(), samples[samples.size - 1].heat_flow.abs())
}

// Returns the heat flow less a baseline that's straight in temperature, and so is level in a hold.
fn above_line(samples: [Sample]) -> List<F64> {
  start = samples[0]
  end = samples[samples.size - 1]
  rise = end.kelvin - start.kelvin
  (lowest, highest) = kelvin_range(samples)
  if rise < (highest - lowest) / 2.0 - rounding.kelvins { fail Rejection.ends_too_cool }

  // A row that's on the baseline must not end up below it through rounding, whether that's of this
  // arithmetic or of its temperature.
  drift = end.heat_flow - start.heat_flow
  allowance = heat_flow_rounding(samples) + drift.abs() * (rounding.kelvins / rise)
  samples.map(sample => {
    height = sample.heat_flow - (start.heat_flow + drift * ((sample.kelvin - start.kelvin) / rise))
    if height.abs() <= allowance { 0.0 } else { height }
  })
}

fn above_baseline(samples: [Sample], baseline: Baseline) -> List<F64> {
  match baseline {
    :zero => samples.map(sample => sample.heat_flow)
    :flat => samples.map(sample => sample.heat_flow - samples[0].heat_flow)
    :linear => above_line(samples)
  }
}

// Some row is so far from this level that both ends are within 5% of that distance, or within the
// noise if that's larger, give or take rounding.
pub spec fn has_ends_near(level: F64, samples: [Sample], noise: Noise) -> Bool {
  start = samples[0].heat_flow
  end = samples[samples.size - 1].heat_flow
  rounding = 8.0 * F64.epsilon() * max(start.abs(), end.abs())
  any peak in samples {
    limit = (max(5.0, noise) / 100.0 + 1e-9) * (peak.heat_flow - level).abs() + rounding
    (start - level).abs() <= limit and (end - level).abs() <= limit
  }
}

// A run's ends may be this far off its baseline, as a percentage of the peak, even with no noise.
const end_percent = 5.0

// The conversion is scaled to go from 0 to 1, so only the heat flow shows that a peak is cut off.
pub fn check_ends(samples: [Sample], baseline: Baseline, noise: Noise) {
  claim if succeeds and baseline is :zero { has_ends_near(0.0, samples, noise) }
  claim if succeeds and baseline is :flat { has_ends_near(samples[0].heat_flow, samples, noise) }

  heights = above_baseline(samples, baseline)
  peak = heights.max_by(height => height.abs()) else panic("a run has rows")

  // Both the limit and the baseline are rounded.
  share = max(end_percent, noise) / 100.0 + rounding.share
  limit = share * peak.abs() + heat_flow_rounding(samples)
  for i in [0, samples.size - 1] {
    if stands_out(heights[i], limit) { fail Rejection.off_baseline(samples[i].line) }
  }
}

// The positions of the first and the last of some neighboring rows.
data Extent { first: Int, last: Int }

// Puts the tails on the baseline, so that only the peak and its feet add heat. A foot that adds too
// much is a tail too, and each is judged without the other.
fn without_tails(samples: [Sample], heights: [F64], noise: Noise) -> List<F64> {
  top = heights.max_by(height => height.abs()) else return heights
  peak = peak_of(heights, top, noise) else return heights
  feet = out_to_feet(peak, heights, top)

  bare = heat_of_rows(peak, samples, heights)
  with_first_foot = heat_of_rows(Extent { ..peak, first: feet.first }, samples, heights)
  with_last_foot = heat_of_rows(Extent { ..peak, last: feet.last }, samples, heights)
  kept = Extent {
    first: if adds_too_much(with_first_foot, bare, noise) { peak.first } else { feet.first },
    last: if adds_too_much(with_last_foot, bare, noise) { peak.last } else { feet.last },
  }

  only_rows(kept, heights)
}

// The peak takes in every row that stands out from the noise, on either side of the baseline. So a
// dip is only left out if it's both outside the peak and within the noise.
fn peak_of(heights: [F64], top: F64, noise: Noise) -> Extent? {
  limit = top.abs() * (noise / 100.0) * (1.0 + rounding.share)
  first = try heights.find_where(height => stands_out(height, limit))
  last = try heights.find_last_where(height => stands_out(height, limit))
  Extent { first, last }
}

// A foot goes on from the peak for as long as it stays on the same side of the baseline as the top.
fn out_to_feet(peak: Extent, heights: [F64], top: F64) -> Extent {
  var first = peak.first, last = peak.last
  while first > 0 and heights[first - 1] * top.sign() > 0.0 { first -= 1 }
  while last < heights.size - 1 and heights[last + 1] * top.sign() > 0.0 { last += 1 }
  Extent { first, last }
}

// `bare` is the heat without either foot.
fn adds_too_much(with_foot: F64, bare: F64, noise: Noise) -> Bool {
  (with_foot - bare).abs() > (noise / 100.0 + rounding.share) * bare.abs()
}

fn only_rows(extent: Extent, heights: [F64]) -> List<F64> {
  List.filled_by(heights.size, i => if extent.first <= i <= extent.last { heights[i] } else { 0.0 })
}

// Returns the run's heat if all its other rows were on the baseline.
fn heat_of_rows(extent: Extent, samples: [Sample], heights: [F64]) -> F64 {
  running_areas(samples, only_rows(extent, heights))[samples.size - 1]
}

// Returns the area up to each row, by the trapezoid rule. Each area takes the place of its row's
// height, since making another list for each sum slows a long run down.
fn running_areas(samples: [Sample], take heights: List<F64>) -> List<F64> {
  require samples.size > 0 and heights.size == samples.size

  claim result.size == samples.size and result[0] == 0.0

  var earlier = heights[0], areas = heights, total = 0.0
  areas[0] = 0.0
  for i in 1..samples.size {
    height = areas[i]
    total += (earlier + height) / 2.0 * (samples[i].seconds - samples[i - 1].seconds)
    areas[i] = total
    earlier = height
  }

  areas
}

// A NaN stands out, so that an overflow is still noticed.
fn stands_out(height: F64, limit: F64) -> Bool { not (height.abs() <= limit) }

spec fn goes_from_zero_to_one(shares: [F64]) -> Bool {
  shares.size > 0 and shares[0] == 0.0 and shares[shares.size - 1] == 1.0
}

pub data Integral {
  heat: F64,               // the whole area, over seconds and with its sign
  conversions: List<F64>,  // the share of it that's been passed at each row
}

// The sign cancels in a share, so a peak may point up or down. Between its ends, nothing here keeps
// the conversion rising or below one.
pub fn integral(samples: [Sample], baseline: Baseline, noise: Noise = 0.0) -> Integral {
  require samples.size > 0

  claim if succeeds { result.heat.is_finite() and result.heat != 0.0 }
  claim if succeeds {
    result.conversions.size == samples.size and goes_from_zero_to_one(result.conversions)
  }

  heights = without_tails(samples, above_baseline(samples, baseline), noise)
  areas = running_areas(samples, heights)
  heat = areas[samples.size - 1]
  if not heat.is_finite() { fail Rejection.too_large }
  if heat == 0.0 { fail Rejection.no_peak }
  Integral { heat, conversions: areas.map(passed => passed / heat) }
}
