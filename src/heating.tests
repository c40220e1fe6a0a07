import ./run { accept, reason }
import ./synthetic { Hundredths, Method, RampRate, Reading, as_exported }

// Returns the rate that the run is accepted with, or set aside for.
fn measured_rate(samples: [Sample]) -> F64 {
  accept(samples).rate catch Rejection.rate_not_positive(rate) { rate }
}

test "however a straight ramp is held, its rate is the ramp's" (
  ramp_rate: RampRate,
  method: Method,
) {
  rate = F64(ramp_rate) / 10.0
  expect heating_rate(method.samples(rate)).is_near(rate, 1e-6)
  run = method.run("a.csv", rate) else return
  expect run.rate.is_near(rate, 1e-6)
}

// The rule for the rate, in exact arithmetic.
fn exact_slope(rows: [Reading]) -> F64 {
  time = rows.sum(row => row.seconds)
  rise = rows.sum(row => (rows.size * row.seconds - time) * row.hundredths)
  0.6 * F64(rise) / F64(rows.sum(row => (rows.size * row.seconds - time) * row.seconds))
}

// Returns none if there's no ramp.
fn exact_rate(rows: [Reading]) -> F64? {
  levels = rows.map(row => row.hundredths).sorted()
  (lowest, highest) = (levels[0], levels[levels.size - 1])
  span = highest - lowest
  if span < 100 { return 0.0 }

  var begin: Int? = none
  for i, row in rows {
    if 20 * (highest - row.hundredths) <= span {
      if begin is some(at) and rows[at].seconds < row.seconds {
        return exact_slope(rows[at..i + 1])
      }

      break
    }

    if 20 * (row.hundredths - lowest) <= span { begin = i }
  }

  none
}

// With these few levels, rows are often just 5% of the span from one end of it.
type Level = Int where 0 <= it <= 20
type LevelSize = Int where 1 <= it <= 2000
type Pause = Int where 0 <= it <= 3

test "any temperatures give the rate that exact arithmetic does" (
  steps: List<(Pause, Level)>,
  lowest: Hundredths,
  level_size: LevelSize,
) {
  var rows = List<Reading>(), seconds = 0
  for (pause, level) in steps {
    seconds += 10 * pause
    rows.push(Reading { seconds, hundredths: lowest + level * level_size })
  }

  if rows.size < 3 or rows[0].seconds == seconds { return }
  samples = as_exported(rows)
  if exact_rate(rows) is some(rate) {
    expect measured_rate(samples).is_near(rate, 1e-6)
  } else if reason(samples) == "no heating ramp was found, perhaps because it cools" {
    expect exact_slope(rows) >= 0.0  // Rounding may tip a slope of just 0 either way.
  } else {
    expect accept(samples) fails Rejection.rate_not_positive(_)
    expect exact_slope(rows) <= 0.0 and measured_rate(samples).is_near(exact_slope(rows), 1e-6)
  }
}

test "a row that's just 5% of the span from an end is within it, at any temperature" {
  for lowest in -15_000..80_000 by 37 {
    levels = [0, 500, 5000, 9500, 10_000]
    rows = List.filled_by(5, i => Reading { seconds: 60 * i, hundredths: lowest + levels[i] })
    expect measured_rate(as_exported(rows)).is_near(45.0, 1e-6)
  }
}

test "a span of just 1 K is a ramp and a smaller one isn't, at any temperature" {
  (span, rate) = each((100, 0.5), (99, 0.0))
  for lowest in -15_000..80_000 by 7 {
    rows = List.filled_by(3, i => Reading { seconds: 60 * i, hundredths: lowest + span * i / 2 })
    expect measured_rate(as_exported(rows)).is_near(rate, 1e-6)
  }
}
