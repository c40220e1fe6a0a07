import ./synthetic { OnePercent, ramp }

fn conversions(samples: [Sample], baseline: Baseline) -> List<F64> {
  integral(samples, baseline).conversions
}

test "each baseline leaves the same peak" {
  expected = [0.0, 0.125, 0.5, 0.875, 1.0]
  expect conversions(ramp([0.0, 2.0, 4.0, 2.0, 0.0]), :zero) == expected
  expect conversions(ramp([7.0, 9.0, 11.0, 9.0, 7.0]), :flat) == expected
  expect conversions(ramp([7.0, 10.0, 13.0, 12.0, 11.0]), :linear) == expected
}

test "a peak may point down" {
  expect conversions(ramp([0.0, -2.0, -4.0, -2.0, 0.0]), :zero) == [0.0, 0.125, 0.5, 0.875, 1.0]
}

test "rows needn't be evenly spaced" {
  var samples = ramp([0.0, 3.0, 4.0])
  samples[2].seconds = 240.0
  expect conversions(samples, :linear) == [0.0, 0.25, 1.0]
}

test "rounding doesn't put a row below a sloping baseline" {
  heat_flows = [0.1, 0.2, 0.3, 0.4, 0.5, 1.6, 0.7, 0.8, 0.9, 1.0, 1.1]
  expect conversions(ramp(heat_flows), :linear)
    == [0.0, 0.0, 0.0, 0.0, 0.0, 0.5, 1.0, 1.0, 1.0, 1.0, 1.0]
}

expect conversions(ramp([1.0, 2.0, 3.0]), :linear) fails Rejection.no_peak
expect conversions(ramp([0.0, 1e308, 0.0]), :zero) fails Rejection.too_large

fn trimmed(heights: [F64], noise: Noise) -> List<F64> {
  without_tails(ramp(heights), heights, noise)
}

test "noise in the tails is left out, and the peak keeps its feet" {
  sign = each(1.0, -1.0)
  heights = [0.5, -0.5, 0.25, 100.0, 2.0, 0.5, -1.0, 0.5].map(height => sign * height)
  expect trimmed(heights, 1.0)
    == [0.0, 0.0, 0.25, 100.0, 2.0, 0.5, 0.0, 0.0].map(height => sign * height)
}

test "a dip is kept if it's inside the peak, or deeper than the noise" {
  inside = [0.0, 100.0, -0.1, -0.1, 50.0, 0.0]
  deep = [0.0, -1.5, 0.0, 100.0, 0.0, 0.0]
  expect trimmed(inside, 1.0) == inside and trimmed(deep, 1.0) == deep
}

test "nothing is left out unless there's said to be noise" (heights: List<F64>) {
  if heights.all(height => not height.is_nan()) { expect trimmed(heights, 0.0) == heights }
}

test "the heat is the area above the baseline, over seconds and with its sign" {
  expect integral(ramp([0.0, 2.0, 4.0, 2.0, 0.0]), :zero).heat == 480.0
  expect integral(ramp([7.0, 5.0, 3.0, 5.0, 7.0]), :flat).heat == -480.0
  expect integral(ramp([7.0, 10.0, 13.0, 12.0, 11.0]), :linear).heat == 480.0
}

test "the heat leaves out the tails that are within the noise" {
  samples = ramp([0.0, 0.5, 0.0, 100.0, 0.25, 0.0, -1.0, 0.0])
  expect integral(samples, :zero, noise: 1.0).heat == 60.0 * 100.25
  expect integral(samples, :zero).heat == 60.0 * 99.75
}

// Heights are in percent of the peak's, and pauses in seconds. A foot's rows are within the noise.
type WholeNoise = Int where 1 <= it <= 30
type Pause = Int where 0 <= it <= 40
data FootRow { pause: Pause, height: WholeNoise }

// Returns twice the area under these rows, each of which is a pause and then a height.
fn doubled_area(rows: [(Int, Int)]) -> Int {
  List.filled_by(rows.size - 1, i => (rows[i].1 + rows[i + 1].1) * rows[i + 1].0).sum()
}

fn within(noise: Int, foot: [FootRow]) -> List<(Int, Int)> {
  foot.map(row => (row.pause, min(row.height, noise)))
}

fn heat_of(rows: [(Int, Int)], percent: Int, noise: Int) -> F64 {
  var samples = ramp(rows.map(row => F64(row.1 * percent) / 1e6))
  for i in 1..rows.size { samples[i].seconds = samples[i - 1].seconds + F64(rows[i].0) }
  integral(samples, :zero, F64(noise)).heat / (F64(percent) / 1e6)
}

test "each foot is kept whole, unless it alone adds more than the noise to the peak's heat" (
  feet: (List<FootRow>, List<FootRow>),
  noise: WholeNoise,
  percent: OnePercent,
) {
  peak: List<(Int, Int)> = [(10, 50), (each(10, 300), 100), (10, 40)]
  (before, after) = (within(noise, feet.0), within(noise, feet.1))
  (no_before, no_after) = (before.map(row => (row.0, 0)), after.map(row => (row.0, 0)))
  bare = doubled_area(no_before + peak + no_after)
  added =
    [before + peak + no_after, no_before + peak + after].map(rows => doubled_area(rows) - bare)
  kept = bare + added.filter(area => 100 * area <= noise * bare).sum()

  heat = heat_of(before + peak + after, percent, noise)
  expect heat.is_near(F64(kept) / 2.0, 1e-6)

  // However long the tails are, they never add more than the noise on each side.
  expect heat <= F64(bare) / 2.0 * (1.0 + 0.02 * F64(noise)) + 1e-6
}

test "a foot that's just on its limit is kept, and one that's over it isn't, at any scale" {
  noise = each(1..=30)
  for percent in 1..100_000 by 997 {
    // The rows of these feet are just on the limit of the noise's height, too.
    on_limit = [(0, 0), (100, noise), (100, 100), (100, 0)]
    expect heat_of(on_limit, percent, noise).is_near(F64(10_000 + 100 * noise), 1e-6)

    over = [(0, 0), (101, noise), (100, 100), (100, 0)]
    expect heat_of(over, percent, noise).is_near(10_000.0, 1e-6)
  }
}
