// Finds a jump in a run's temperature, which is a stray reading or a gap in its rows.
import sorted
import ./rejection { Rejection }
import ./rounding
import ./sample { Sample, kelvin_range }

// Returns how far the temperature rises or falls from the row before this one.
fn step_to(row: Int, samples: [Sample]) -> F64 {
  (samples[row].kelvin - samples[row - 1].kelvin).abs()
}

// Steps of 0 don't count, so that a level hold doesn't. Returns none if there are no others.
fn median_step(samples: [Sample]) -> F64? {
  steps = List.filled_by(samples.size - 1, i => step_to(i + 1, samples))
  sorted.quantiles(steps.filter(step => step != 0.0), [0.5]).map(medians => medians[0])
}

// The step to this row is over both 5% of the span and 20 times the median, give or take rounding.
pub spec fn jumps_at(row: Int, samples: [Sample]) -> Bool {
  (lowest, highest) = kelvin_range(samples)
  step = (samples[row].kelvin - samples[row - 1].kelvin).abs()
  median_step(samples) is some(median)
    and step > 0.05 * (highest - lowest) + 1e-9
    and step > 20.0 * median + 1e-9
}

// A jump is over both this share of the span and this many times the median step.
const jump_share = 0.05
const jump_factor = 20.0

pub fn check_steps(samples: [Sample]) {
  require samples.size > 0

  claim succeeds == every row in 1..samples.size { not jumps_at(row, samples) }
  claim if fails reason {
    reason is :temperature_jumps(line) and any row in 1..samples.size {
      samples[row].line == line
        and jumps_at(row, samples)
        and every earlier in 1..row { not jumps_at(earlier, samples) }
    }
  }

  (lowest, highest) = kelvin_range(samples)
  median = median_step(samples) else return
  for row in 1..samples.size {
    step = step_to(row, samples)
    if step > jump_share * (highest - lowest) + rounding.kelvins
        and step > jump_factor * median + rounding.kelvins {
      fail Rejection.temperature_jumps(samples[row].line)
    }
  }
}
