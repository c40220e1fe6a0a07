// A run that can be trusted. Only this module can make one, and a fit takes nothing else.
import ./heating { heating_rate, is_rate_of_a_ramp, slope }
import ./integrate { Baseline, Integral, Noise, has_ends_near }
import ./jumps { check_steps, jumps_at }
import ./rejection { Rejection }
import ./sample { Sample }

pub data Point { line: Int, seconds: F64, kelvin: F64, conversion: F64 }

pub type Run {
  pub readonly name: Text,
  pub readonly rate: F64,  // the heating rate, in kelvins a minute
  pub readonly heat: F64,  // the area that the conversion is a share of
  pub readonly points: List<Point>,
}
  claim @rate > 0.0 and @rate.is_finite()
  claim @heat != 0.0 and @heat.is_finite()
  // Its temperatures span a kelvin, give or take rounding.
  claim any cold in @points {
    any hot in @points { hot.kelvin - cold.kelvin >= 0.999999 }
  }
  claim @points.size >= 3
  claim every point in @points { point.kelvin > 0.0 }
  claim every i in 1..@points.size { @points[i - 1].seconds <= @points[i].seconds }
  claim @points[0].conversion == 0.0 and @points[@points.size - 1].conversion == 1.0
  claim every point in @points { point.conversion <= 1.0 }
  claim every i in 1..@points.size { @points[i - 1].conversion <= @points[i].conversion }

// A peak needs a row on each side of it.
const fewest_rows = 3

fn check_samples(samples: [Sample]) {
  claim succeeds
    == (samples.size >= 3
      and (every sample in samples { sample.kelvin > 0.0 })
      and (every i in 1..samples.size { samples[i - 1].seconds <= samples[i].seconds })
      and samples[0].seconds != samples[samples.size - 1].seconds)

  if samples.size < fewest_rows { fail Rejection.too_few_rows(fewest_rows) }

  // Both tests are negated so that a NaN doesn't pass.
  for i, sample in samples {
    if not (sample.kelvin > 0.0) { fail Rejection.below_absolute_zero(sample.line) }
    if i > 0 and not (samples[i - 1].seconds <= sample.seconds) {
      fail Rejection.time_goes_back(sample.line)
    }
  }

  if samples[0].seconds == samples[samples.size - 1].seconds { fail Rejection.no_time_passes }
}

fn check_conversion(points: [Point]) {
  claim succeeds
    == ((every point in points { point.conversion <= 1.0 })
      and (every i in 1..points.size { points[i - 1].conversion <= points[i].conversion }))

  // Both tests are negated so that a NaN doesn't pass.
  for i, point in points {
    if not (point.conversion <= 1.0) {
      fail Rejection.conversion_above_one(point.line, point.conversion - 1.0)
    }

    if i > 0 and not (points[i - 1].conversion <= point.conversion) {
      fail Rejection.conversion_decreases(point.line, points[i - 1].conversion - point.conversion)
    }
  }
}

spec fn is_point_of(point: Point, sample: Sample) -> Bool {
  point.line == sample.line
    and identical(point.seconds, sample.seconds)
    and identical(point.kelvin, sample.kelvin)
}

pub fn Run.new(name: Str, samples: [Sample], baseline: Baseline, noise: Noise = 0.0) -> Run {
  claim if succeeds { result.name == name and result.points.size == samples.size }
  claim if succeeds {
    every i, point in result.points { is_point_of(point, samples[i]) }
  }

  // The conversion that's checked is the one that was integrated, with no row dropped or adjusted.
  claim if succeeds {
    every i, point in result.points {
      identical(point.conversion, integrate.integral(samples, baseline, noise).conversions[i])
    }
  }

  claim if succeeds {
    identical(result.heat, integrate.integral(samples, baseline, noise).heat)
  }

  claim if succeeds { is_rate_of_a_ramp(result.rate, samples) }

  claim if succeeds {
    every row in 1..samples.size { not jumps_at(row, samples) }
  }

  // A run starts and ends on its baseline. A linear one is drawn through both ends.
  claim if succeeds and baseline is :zero { has_ends_near(0.0, samples, noise) }
  claim if succeeds and baseline is :flat { has_ends_near(samples[0].heat_flow, samples, noise) }

  check_samples(samples)

  // Every row is fitted, so an overflow counts even if it's outside the ramp.
  if not slope(samples).is_finite() { fail Rejection.too_large }

  // A stray reading would spoil the rate, so it's named first.
  check_steps(samples)

  rate = heating_rate(samples)
  Integral { heat, conversions } = integrate.integral(samples, baseline, noise)
  points = List.filled_by(samples.size, i => {
    Sample { line, seconds, kelvin, .. } = samples[i]
    Point { line, seconds, kelvin, conversion: conversions[i] }
  })

  check_conversion(points)
  integrate.check_ends(samples, baseline, noise)
  Run { name, rate, heat, points }
}
