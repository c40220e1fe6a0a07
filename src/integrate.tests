import ./synthetic { ramp }

fn conversions(samples: [Sample], baseline: Baseline) -> List<F64> {
  integral(samples, baseline).conversions
}

test "each baseline leaves the same peak" {
  expected = [0.0, 0.125, 0.5, 0.875, 1.0]
  expect conversions(ramp([0.0, 2.0, 4.0, 2.0, 0.0]), :zero) == expected
  expect conversions(ramp([7.0, 9.0, 11.0, 9.0, 7.0]), :flat) == expected
  expect conversions(ramp([7.0, 10.0, 13.0, 12.0, 11.0]), :linear) == expected
}

test "a peak may point down" {
  expect conversions(ramp([0.0, -2.0, -4.0, -2.0, 0.0]), :zero) == [0.0, 0.125, 0.5, 0.875, 1.0]
}

test "rows needn't be evenly spaced" {
  var samples = ramp([0.0, 3.0, 4.0])
  samples[2].seconds = 240.0
  expect conversions(samples, :linear) == [0.0, 0.25, 1.0]
}

test "rounding doesn't put a row below a sloping baseline" {
  heat_flows = [0.1, 0.2, 0.3, 0.4, 0.5, 1.6, 0.7, 0.8, 0.9, 1.0, 1.1]
  expect conversions(ramp(heat_flows), :linear)
    == [0.0, 0.0, 0.0, 0.0, 0.0, 0.5, 1.0, 1.0, 1.0, 1.0, 1.0]
}

expect conversions(ramp([1.0, 2.0, 3.0]), :linear) fails Rejection.no_peak
expect conversions(ramp([0.0, 1e308, 0.0]), :zero) fails Rejection.too_large

test "noise in the tails is left out, and the peak keeps its feet" {
  sign = each(1.0, -1.0)
  heights = [0.5, -0.5, 0.25, 100.0, 2.0, 0.5, -1.0, 0.5].map(height => sign * height)
  expect without_tails(heights, 1.0)
    == [0.0, 0.0, 0.25, 100.0, 2.0, 0.5, 0.0, 0.0].map(height => sign * height)
}

test "a dip is kept if it's inside the peak, or deeper than the noise" {
  inside = [0.0, 100.0, -0.1, -0.1, 50.0, 0.0]
  deep = [0.0, -1.5, 0.0, 100.0, 0.0, 0.0]
  expect without_tails(inside, 1.0) == inside and without_tails(deep, 1.0) == deep
}

test "nothing is left out unless there's said to be noise" (heights: List<F64>) {
  if heights.all(height => not height.is_nan()) { expect without_tails(heights, 0.0) == heights }
}

test "the heat is the area above the baseline, over seconds and with its sign" {
  expect integral(ramp([0.0, 2.0, 4.0, 2.0, 0.0]), :zero).heat == 480.0
  expect integral(ramp([7.0, 5.0, 3.0, 5.0, 7.0]), :flat).heat == -480.0
  expect integral(ramp([7.0, 10.0, 13.0, 12.0, 11.0]), :linear).heat == 480.0
}

test "the heat leaves out the tails that are within the noise" {
  samples = ramp([0.0, 0.5, 0.0, 100.0, 0.25, 0.0, -1.0, 0.0])
  expect integral(samples, :zero, noise: 1.0).heat == 60.0 * 100.25
  expect integral(samples, :zero).heat == 60.0 * 99.75
}
