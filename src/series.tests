import ./synthetic { Method, RampRate, ramp }

fn series_at(rates: [F64]) -> Series {
  Series(List.filled_by(rates.size, i => Run("run{i}", ramp([0.0, 1.0, 0.0], rates[i]), :zero)))
}

fn outcome(rates: [F64]) -> Text {
  series_at(rates).runs.map(run => run.name).join(" ") catch e {
    match e {
      Refusal(refusal) => refusal.message()
      else => panic("the test's run is sound")
    }
  }
}

expect outcome([20.0, 5.0, 10.0]) == "run1 run2 run0"
expect outcome([5.0]) == "a fit needs two heating rates or more, and has 1"
expect outcome([]) == "a fit needs two heating rates or more, and has 0"

test "a repeated rate is refused by name" {
  expect outcome([10.0, 5.0, 10.0]) == "the heating rate 10 K/min is repeated, in run0 and run2"
}

test "rates within 2% are the same" {
  expect outcome([10.0, 9.81]) == "the heating rate 9.81 K/min is repeated, in run1 and run0"
  expect outcome([10.0, 9.79]) == "run1 run0"
}

type Rate = Int where 1 <= it <= 8

test "any two or more different rates are accepted" (rates: List<Rate>) {
  is_accepted = outcome(rates.map(rate => F64(rate))).starts_with("run")
  expect is_accepted == (rates.size >= 2 and Set.of(rates).size == rates.size)
}

test "two runs of one ramp are refused by name, whatever their holds" (
  ramp_rate: RampRate,
  first: Method,
  second: Method,
) {
  rate = F64(ramp_rate) / 10.0
  (some(a), some(b)) = (first.run("a", rate), second.run("b", rate)) else return
  expect Series([a, b]) fails Refusal.repeated_rate(_, "a", "b")
    | Refusal.repeated_rate(_, "b", "a")
}

// In thousandths of a kelvin a minute. These are close enough that some pairs are repeats.
type CloseRate = Int where 9_500 <= it <= 11_000

test "close rates are refused just when two are within 2%" (rates: List<CloseRate>) {
  ordered = rates.first_items(4).sorted()
  gaps = List.filled_by(max(ordered.size - 1, 0), i => 49 * ordered[i + 1] - 50 * ordered[i])
  text = outcome(rates.first_items(4).map(rate => F64(rate) / 1000.0))
  expect text.contains("is repeated") == gaps.any(gap => gap <= 0)
}

test "rates that are just 2% apart are the same" {
  // A slower run of three rows wouldn't span a kelvin.
  for fiftieth in 20..2000 {
    rates = [49, 50].map(count => F64(count * fiftieth) / 1000.0)
    expect outcome(rates).contains("is repeated")
    expect outcome([rates[0] - 1e-6, rates[1]]) == "run0 run1"
  }
}
