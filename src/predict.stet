// Predicts conversion from a model. All of it is generic, so that duals give exact derivatives.
//
// The rate equation separates into g(a) = exposure, where g is the integral of 1 / f, and the
// exposure is the integral of A exp(-E / RT) over time. The autocatalytic models have no closed
// form for g, so it's tabulated and inverted. Unlike stepping the equation, that can't go unstable
// when a trial's parameters make the reaction very fast.
import extra/dual { Elementary }
import ./models { Family, Values }
import ./run { Point, Run }

pub const gas_constant = 8.31446261815324e-3  // kJ/(mol K)

// Returns the exposure at each point. The sample is taken to have been heated from cold to the
// first, at the run's rate. From there it's Simpson's rule along the measured temperatures.
pub fn exposures<T: Elementary>(values: Values<T>, points: [Point], heating_rate: F64) -> List<T> {
  claim result.size == points.size

  var totals = List<T>(), total = T(0.0), earlier = T(0.0)
  for i, point in points {
    rate = rate_constant(values, point.kelvin)
    if i == 0 {
      total = exposure_from_cold(values, point.kelvin, heating_rate)
    } else {
      middle = rate_constant(values, (points[i - 1].kelvin + point.kelvin) / 2.0)
      total += (earlier + 4.0 * middle + rate) * ((point.seconds - points[i - 1].seconds) / 6.0)
    }

    totals.push(total)
    earlier = rate
  }

  totals
}

fn rate_constant<T: Elementary>(values: Values<T>, kelvin: F64) -> T {
  (values.of(:ln_prefactor) - values.of(:energy) / (gas_constant * kelvin)).exp()
}

// These leave only rounding error if E / RT is at least 1, and under 1% below that.
const fraction_terms = 100

// Returns the exposure in a ramp from absolute zero, at this many kelvins a minute. That's its
// duration times its last rate constant times exp(x) E2(x), where x is E / RT and E2 is the
// exponential integral, here as a continued fraction. A negative E would make it infinite, so then
// the rate constant is taken to have been level.
fn exposure_from_cold<T: Elementary>(values: Values<T>, kelvin: F64, heating_rate: F64) -> T {
  x = (values.of(:energy) / (gas_constant * kelvin)).max(T(0.0))
  var denominator = x + F64(2 * fraction_terms)
  for n in reverse 1..fraction_terms {
    denominator = x + F64(2 * n) - F64(n * (n + 1)) / denominator
  }

  rate_constant(values, kelvin) * (60.0 * kelvin / heating_rate) / denominator
}

// The table is evenly spaced in x = ln (a / (1 - a)), in which every model's g is smooth. It covers
// all but 1e-13 of the conversion at each end.
const cell_count = 1920
const cell_width = 0.03125

fn x_at(position: F64) -> F64 { (position - F64(cell_count / 2)) * cell_width }

// Returns dg/dx, which is a (1 - a) / f(a).
fn slope_at<T: Elementary>(family: Family, values: Values<T>, position: F64) -> T {
  x = x_at(position)
  ln_done = -((-x).exp().log1p())
  ln_left = -(x.exp().log1p())
  (ln_done + ln_left - family.ln_rate(values, ln_done, ln_left)).exp()
}

data Cell<T> { start: T, rise: T, start_slope: T, end_slope: T }

// A model's conversion as a function of exposure.
pub type MasterCurve<T> { cells: List<Cell<T>> }

// Returns none for values at which the reaction would never start, or g would overflow.
pub fn master_curve<T: Elementary>(family: Family, values: Values<T>) -> MasterCurve<T>? {
  var start_slope = slope_at(family, values, 0.0)

  // Below the table, dg/dx is an exponential in x, which gives the area that it leaves out.
  growth = (slope_at(family, values, 1.0) / start_slope).ln() / cell_width
  if not (growth.real() > 0.0) { return none }

  var cells = List<Cell<T>>(), start = start_slope / growth
  for i in 0..cell_count {
    middle_slope = slope_at(family, values, F64(i) + 0.5)
    end_slope = slope_at(family, values, F64(i + 1))
    rise = (start_slope + 4.0 * middle_slope + end_slope) * (cell_width / 6.0)
    cells.push(Cell { start, rise, start_slope, end_slope })
    start += rise
    start_slope = end_slope
  }

  if start.real().is_finite() { MasterCurve { cells } } else { none }
}

pub fn MasterCurve.conversion<T: Elementary>(self, exposure: T) -> T {
  if exposure.real().is_nan() { return exposure }

  index = @cells.partition_point(cell => cell.start.real() <= exposure.real()) - 1
  if index < 0 { return T(0.0) }

  cell = @cells[index]
  share = (exposure - cell.start) / cell.rise
  if index == cell_count - 1 and share.real() >= 1.0 { return T(1.0) }

  // A cubic Hermite spline gives the position in the cell, so the derivatives are continuous.
  leaving = cell.rise / (cell.start_slope * cell_width) - 1.0
  arriving = cell.rise / (cell.end_slope * cell_width) - 1.0
  offset = share + share * (1.0 - share) * (leaving * (1.0 - share) - arriving * share)
  x = x_at(F64(index)) + offset * cell_width
  1.0 / (1.0 + (-x).exp())
}

// A run can't show what reacted before its first point, so its conversion is a share of what was
// left by then, and so is this.
pub fn MasterCurve.conversions<T: Elementary>(self, values: Values<T>, run: Run) -> List<T> {
  claim result.size == run.points.size

  totals = exposures(values, run.points, run.rate)
  before = @conversion(totals[0])
  if before.real() == 1.0 { return List.filled(totals.size, before) }  // Nothing was left.

  left = 1.0 - before
  totals.map(exposure => (@conversion(exposure) - before) / left)
}

pub fn MasterCurve.exposure_at_half<T: Elementary>(self) -> T { @cells[cell_count / 2].start }
