import ./synthetic { Hundredths, OnePercent, ramp }
import ./wording { cut_off_at }

const peak = [0.0, 2.0, 4.0, 2.0, 0.0]

pub fn accept(samples: [Sample]) -> Run { Run("a.csv", samples, :zero) }

pub fn reason(samples: [Sample], baseline: Baseline = :zero, noise: Noise = 0.0) -> Text {
  _ = Run("a.csv", samples, baseline, noise) catch rejection { return rejection.message() }
  "accepted"
}

test "a sound run keeps every row, and has its rate measured" {
  run = accept(ramp(peak, rate: 2.5))
  expect run.rate == 2.5
  expect run.points.map(point => point.conversion) == [0.0, 0.125, 0.5, 0.875, 1.0]
}

test "a conversion that decreases is rejected, however little" {
  expect reason(ramp([0.0, 4.0, -1.0, -1.0, 6.0, 0.0]))
    == "line 4: the conversion decreases, by 0.125"
  expect accept(ramp([0.0, -1e-30, 4.0, 0.0])) fails Rejection.conversion_decreases(2, _)
}

test "a conversion above one is rejected" {
  expect reason(ramp([0.0, 5.0, 0.0, -1.0, 0.0]))
    == "line 3: the conversion goes above one, by 0.25"
}

test "a run that cools or holds its temperature is rejected" {
  rate = each(-5.0, 0.0)
  expect reason(ramp(peak, rate)) == "its heating rate, {rate} K/min, isn't positive"
}

test "impossible rows are rejected" {
  expect accept(ramp(peak[..each(0..3)])) fails Rejection.too_few_rows(3)
  expect accept(ramp(peak, rate: -100.0)) fails Rejection.below_absolute_zero(4)
  expect accept(ramp(peak).reversed()) fails Rejection.time_goes_back(4)
  expect accept(ramp(peak)
    .map(row => Sample { ..row, seconds: 1.0 })) fails Rejection.no_time_passes
}

// In percent of the peak's height. With so few values, an end is often just on its limit.
type Offset = Int where -12 <= it <= 12
type WholeNoise = Int where 0 <= it <= 12

// In millionths of the heat flow's unit.
type FlatLevel = Int where -1_000_000_000_000 <= it <= 1_000_000_000_000

// Returns what becomes of a peak with these ends, on a flat baseline if there's a level.
fn reason_for_ends(start: Int, end: Int, percent: Int, level: Int?, noise: Int) -> Text {
  heights = [start, 60, 100, 60, end].map(height => height * percent)
  samples = ramp(heights.map(height => F64((level else 0) + height) / 1e6))
  reason(samples, if level is none { :zero } else { :flat }, F64(noise))
}

test "a run is set aside just when an end is too far off its baseline, on either side" (
  offsets: (Offset, Offset),
  percent: OnePercent,
  level: FlatLevel?,
  noise: WholeNoise,
) {
  (start, end) = (if level is none { offsets.0 } else { 0 }, offsets.1)
  expected = if start.abs() > max(5, noise) {
    cut_off_at(1)
  } else if end.abs() > max(5, noise) {
    cut_off_at(5)
  } else {
    "accepted"
  }

  expect reason_for_ends(start, end, percent, level, noise) == expected
}

test "an end that's just on its limit is within it, at any scale and level" {
  (end, noise) = each((5, 0), (-5, 1), (7, 7), (-11, 11))
  level: Int? = each(none, -250_900, 987_654_321_012)
  for percent in 1..100_000 by 97 {
    expect reason_for_ends(0, end, percent, level, noise) == "accepted"
  }
}

expect reason(ramp([0.0, 1.0, 0.050001])) == cut_off_at(3)

type Height = Int where -2 <= it <= 9

// With evenly spaced rows, the conversion never turns back if no step's heat opposes another's.
test "a run that covers its peak is accepted just when its heat has one sign" (
  drawn: List<Height>,
) {
  heights = each(drawn, [0] + drawn + [0])
  steps = List.filled_by(max(heights.size - 1, 0), i => heights[i] + heights[i + 1])
  is_sound = heights.size >= 3
    and steps.any(step => step > 0) != steps.any(step => step < 0)
    and heights[0] == 0  // Any other height is over 5% of the greatest.
    and heights[heights.size - 1] == 0
  is_accepted = (accept(ramp(heights.map(height => F64(height)))).rate > 0.0) catch _ { false }
  expect is_accepted == is_sound
}

test "any numbers give a rejection or a conversion from 0 to 1" (
  samples: List<Sample>,
  baseline: Baseline,
) {
  // Few lists of any numbers are sound, so their heat flows are also tried on a plain ramp.
  on_ramp = ramp(samples.map(sample => sample.heat_flow))
  rows = each(samples.sorted_by(sample => sample.seconds), on_ramp)
  run = Run("a.csv", rows, baseline) catch _ { return }
  expect run.points[0].conversion == 0.0
  expect run.points[samples.size - 1].conversion == 1.0
}

test "a row outside the ramp that overflows still rejects its run" {
  var samples = ramp([0.0, 1.0, 0.0, 0.0])
  samples[3] = Sample { ..samples[3], seconds: 1e308, kelvin: samples[2].kelvin }
  expect accept(samples) fails Rejection.too_large
}

// Each row has a temperature, in steps above the lowest, and a height above a baseline that changes
// by `drift` at each step.
fn on_sloping_baseline(
  rows: [(Int, Int)],
  lowest: Hundredths,
  step: RampStep,
  level: FlatLevel,
  drift: FlatLevel,
) -> List<Sample> {
  List.filled_by(rows.size, i => {
    (steps, height) = rows[i]
    Sample {
      line: i + 1,
      seconds: 60.0 * F64(i),
      kelvin: F64(lowest + steps * step) / 100.0 + 273.15,
      heat_flow: F64(level + steps * drift + height * 1_000_000) / 1e6,
    }
  })
}

// In hundredths of a degree.
type RampStep = Int where 20 <= it <= 5000
type HoldRows = Int where 0 <= it <= 60

// The ramp has rows on the baseline too, which the rounding of a temperature mustn't move off it.
test "under a linear baseline, only the peak adds heat, however long the holds" (
  holds: (HoldRows, HoldRows),
  lowest: Hundredths,
  step: RampStep,
  level: FlatLevel,
  drift: FlatLevel,
) {
  heights = [0, 0, 0, 0, 2, 4, 2, 0, 0, 0, 0]
  heating = List.filled_by(heights.size, i => (i, heights[i]))
  rows = List.filled(holds.0, (0, 0)) + heating + List.filled(holds.1, (10, 0))
  run = Run("a.csv", on_sloping_baseline(rows, lowest, step, level, drift), :linear)
  conversions = run.points.map(point => point.conversion)
  expect conversions[..holds.0 + 4].all(conversion => conversion == 0.0)
  expect conversions[holds.0 + 7..].all(conversion => conversion == 1.0)
  for i, share in [0.125, 0.5, 0.875] { expect conversions[holds.0 + 4 + i].is_near(share, 1e-6) }
}

test "a linear baseline needs a last row that's hotter than the first by half the span" (
  lowest: Hundredths,
  step: RampStep,
  drift: FlatLevel,
) {
  for first in 0..4 {
    for last in 0..=20 {
      rows = [(first, 0), (0, 0), (10, 4), (20, 0), (last, 0)]
      expected = if last - first >= 10 { "accepted" } else { too_cool }
      expect reason(on_sloping_baseline(rows, lowest, step, 0, drift), :linear) == expected
    }
  }
}

const too_cool = "it ends too cool for a linear baseline"

test "ending too cool comes after the reasons about the rate, and before those about heat" {
  expect reason(ramp(peak, rate: -5.0), :linear) == "its heating rate, -5 K/min, isn't positive"

  rows = [(0, 0), (10, each(0, -1)), (20, each(0, 4)), (0, 0)]
  expect reason(on_sloping_baseline(rows, 0, 100, 0, 0), :linear) == too_cool
}
