// A run's rows as numbers, which is all that the stages after reading a file need of it.

// One row of an export. The heat flow stays in the file's unit, which cancels in the conversion.
pub data Sample { line: Int, seconds: F64, kelvin: F64, heat_flow: F64 }

// Returns the lowest and the highest temperature.
pub fn kelvin_range(samples: [Sample]) -> (F64, F64) {
  kelvins = samples.map(sample => sample.kelvin)
  (some(lowest), some(highest)) = (kelvins.min(), kelvins.max()) else panic("a run has rows")
  (lowest, highest)
}
