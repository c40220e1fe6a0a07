// The runs that are fitted together.
import ./numbers { rate_text }
import ./rounding
import ./run { Run }

// A rate is clearly below another if it's lower by more than 2% of that one, and a billionth more
// for rounding.
spec fn is_clearly_below(low: F64, high: F64) -> Bool {
  low < high and high - low > 0.020000001 * high
}

spec fn are_distinct(a: Run, b: Run) -> Bool {
  is_clearly_below(a.rate, b.rate) or is_clearly_below(b.rate, a.rate)
}

// The runs are in order of heating rate. A fit adds them up in that order, so the order of the
// files can't affect how its sums are rounded.
pub type Series { pub readonly runs: List<Run> }
  claim @runs.size >= 2
  claim every j in 0..@runs.size {
    every i in 0..j { is_clearly_below(@runs[i].rate, @runs[j].rate) }
  }

pub type Refusal = too_few_rates(count: Int) | repeated_rate(rate: F64, first: Text, second: Text)

pub fn Refusal.message(self) -> Text {
  match self {
    :too_few_rates(count) => "a fit needs two heating rates or more, and has {count}"
    :repeated_rate(rate, first, second) =>
      "the heating rate {rate_text(rate)} K/min is repeated, in {first} and {second}"
  }
}

// Rates are measured, so two runs of one program differ a little.
const rate_tolerance = 0.02

// Rounding mustn't separate two that are just 2% apart, such as 14.7 and 15.
fn is_same_rate(low: F64, high: F64) -> Bool {
  not (low < high and high - low > (rate_tolerance + rounding.share) * high)
}

pub fn Series.new(accepted: [Run]) -> Series {
  claim if succeeds { is_permutation(result.runs, accepted) }

  // Runs are only refused for being too few, or by the names of two that share a rate.
  claim if fails :too_few_rates(count) { count == accepted.size and count < 2 }
  claim if fails :repeated_rate(rate, first, second) {
    any i, a in accepted {
      any j, b in accepted {
        i != j
          and not are_distinct(a, b)
          and a.name == first
          and b.name == second
          and a.rate == rate
      }
    }
  }

  if accepted.size < 2 { fail Refusal.too_few_rates(accepted.size) }
  runs = accepted.sorted_by(run => run.rate)
  for j, run in runs {
    for earlier in runs[..j] {
      if is_same_rate(earlier.rate, run.rate) {
        fail Refusal.repeated_rate(earlier.rate, earlier.name, run.name)
      }
    }
  }

  Series { runs }
}
