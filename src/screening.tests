import ./sample { Sample }

// Returns a run of three rows, a second apart, whose heat is just this.
fn run_with(name: Str, heat: F64) -> Outcome {
  heat_flows = [0.0, heat, 0.0]
  samples = List.filled_by(3, i => {
    Sample { line: i + 1, seconds: F64(i), kelvin: 300.0 + F64(i), heat_flow: heat_flows[i] }
  })

  :passed(Run(name, samples, :zero) catch _ { panic("the run is sound") })
}

// Returns the reasons for which runs with these heats are set aside.
fn reasons(heats: [F64], tolerance: HeatTolerance?) -> List<Text> {
  outcomes = heats.map(heat => run_with("run", heat))
  screen(outcomes, tolerance).set_aside.map(run => run.rejection.message())
}

test "heats are only compared if there's a tolerance" {
  heats = [399.0, 389.0, 319.0, -20.0]
  expect reasons(heats, none).is_empty()
  expect reasons(heats, 10.0) == [
    "its heat, 399, is too far from the median, 354",
    "its heat, -20, is too far from the median, 354",
  ]
}

test "a lone run is its own median, and no run needs none" {
  expect reasons([each(-3.0, 1e-320, 1.7e308)], 1e-30).is_empty()
  expect reasons([], 10.0).is_empty()
}

test "no heat is near a median of 0" {
  expect reasons([-5.0, 5.0], 1e300)
    == ["its heat, -5, is too far from the median, 0", "its heat, 5, is too far from the median, 0"]
}

test "the largest heats are compared without overflow" {
  expect reasons([1.6e308, 1.7e308], 10.0).is_empty()
  expect reasons([1e308, 1e308, -1e308], 190.0)
    == ["its heat, -1e+308, is too far from the median, 1e+308"]
}

test "a heat that's just on the limit is within it, at any scale" {
  (percent, sign) = (each(1, 7, 10, 33), each(1, -1))
  for unit in 1..100_000 by 397 {
    heats = [100 - percent, 100, 100 + percent].map(size => F64(sign * size * unit) / 1e6)
    expect reasons(heats, F64(percent)).is_empty()
    expect reasons(heats, F64(percent) - 1e-5).size == 2
  }
}

// In tenths. With so few, heats often tie or are just on the limit. A 0 stands for a bad file.
type Tenths = Int where -4 <= it <= 12
type Quarters = Int where 1 <= it <= 10

test "the runs that are kept are those that exact arithmetic keeps" (
  drawn: List<Tenths>,
  quarters: Quarters,
) {
  outcomes = List.filled_by(drawn.size, i => if drawn[i] == 0 {
    Outcome.failed(SetAside { name: "{i}", rejection: :no_peak })
  } else {
    run_with("{i}", F64(drawn[i]) / 10.0)
  })

  // The least and the greatest are dropped until only the middle is left.
  var middle = drawn.filter(heat => heat != 0).sorted()
  while middle.size > 2 { middle = copy middle[1..middle.size - 1] }

  var kept = List<Text>(), left_out = List<Text>()
  for i, heat in drawn {
    distance = (middle.size * heat - middle.sum()).abs()
    if heat != 0 and 4 * distance <= quarters * middle.sum().abs() {
      kept.push("{i}")
    } else {
      left_out.push("{i}")
    }
  }

  screened = screen(outcomes, 25.0 * F64(quarters))
  expect screened.accepted.map(run => run.name) == kept
  expect screened.set_aside.map(run => run.name) == left_out
}
