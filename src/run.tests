import ./synthetic { ramp }

const peak = [0.0, 2.0, 4.0, 2.0, 0.0]

fn accept(samples: [Sample]) -> Run { Run("a.csv", samples, :zero) }

fn reason(samples: [Sample]) -> Text {
  _ = accept(samples) catch rejection { return rejection.message() }
  "accepted"
}

test "a sound run keeps every row, and has its rate measured" {
  run = accept(ramp(peak, rate: 2.5))
  expect run.rate == 2.5
  expect run.points.map(point => point.conversion) == [0.0, 0.125, 0.5, 0.875, 1.0]
}

test "a conversion that decreases is rejected, however little" {
  expect reason(ramp([0.0, 4.0, -1.0, -1.0, 6.0, 0.0]))
    == "line 4: the conversion decreases, by 0.125"
  expect accept(ramp([0.0, -1e-30, 4.0, 0.0])) fails Rejection.conversion_decreases(2, _)
}

test "a conversion above one is rejected" {
  expect reason(ramp([0.0, 5.0, 0.0, -1.0, 0.0]))
    == "line 3: the conversion goes above one, by 0.25"
}

test "a run that cools or holds its temperature is rejected" {
  rate = each(-5.0, 0.0)
  expect reason(ramp(peak, rate)) == "its heating rate, {rate} K/min, isn't positive"
}

test "impossible rows are rejected" {
  expect accept(ramp(peak[..each(0..3)])) fails Rejection.too_few_rows(3)
  expect accept(ramp(peak, rate: -100.0)) fails Rejection.below_absolute_zero(4)
  expect accept(ramp(peak).reversed()) fails Rejection.time_goes_back(4)
  expect accept(ramp(peak)
    .map(row => Sample { ..row, seconds: 1.0 })) fails Rejection.no_time_passes
}

type Height = Int where -2 <= it <= 9

// With evenly spaced rows, the conversion never turns back if no step's heat opposes another's.
test "a run is accepted just when all of its heat has one sign" (heights: List<Height>) {
  steps = List.filled_by(max(heights.size - 1, 0), i => heights[i] + heights[i + 1])
  is_sound = heights.size >= 3 and steps.any(step => step > 0) != steps.any(step => step < 0)
  is_accepted = (accept(ramp(heights.map(height => F64(height)))).rate > 0.0) catch _ { false }
  expect is_accepted == is_sound
}

test "any numbers give a rejection or a conversion from 0 to 1" (
  samples: List<Sample>,
  baseline: Baseline,
) {
  run = Run("a.csv", samples.sorted_by(sample => sample.seconds), baseline) catch _ { return }
  expect run.points[0].conversion == 0.0
  expect run.points[samples.size - 1].conversion == 1.0
}
