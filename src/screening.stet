// Decides which runs go on to the fits, once each has been checked on its own.
import ./rejection { Rejection, SetAside }
import ./rounding
import ./run { Run }

// What became of a file in its own checks.
pub type Outcome = passed(Run) | failed(SetAside)

pub spec fn Outcome.name(self) -> Text {
  match self {
    :passed(run) => run.name
    :failed(run) => run.name
  }
}

// How far a run's heat may be from the median, as a percentage of the median's size.
pub type HeatTolerance = F64 where it > 0.0, "has to be above 0"

// Returns none if no run has passed.
pub fn median_heat(outcomes: [Outcome]) -> F64? {
  claim (result is not none) == any outcome in outcomes { outcome is :passed(_) }

  heats = outcomes
    .filter_map(outcome => if outcome is :passed(run) { run.heat } else { none })
    .sorted_by(heat => heat)
  if heats.is_empty() { return none }

  // These are the same heat if there's an odd number. Their sum may overflow.
  (low, high) = (heats[(heats.size - 1) / 2], heats[heats.size / 2])
  if (low + high).is_finite() { (low + high) / 2.0 } else { low / 2.0 + high / 2.0 }
}

// A tolerance was given, and this heat is further than that from the median of the runs that
// passed, give or take rounding.
pub spec fn is_stray(heat: F64, outcomes: [Outcome], tolerance: HeatTolerance?) -> Bool {
  tolerance is some(percent)
    and median_heat(outcomes) is some(median)
    and not ((heat / median - 1.0).abs() <= percent / 100.0 + 1e-9)
}

fn heat_fault(heat: F64, median: F64?, tolerance: HeatTolerance?) -> Rejection? {
  // Under any ordinary tolerance, a peak that points the other way from the median is a fault.
  claim if (median, tolerance) is (some(middle), some(percent)) and percent <= 99.0 {
    if (heat < 0.0 and middle > 0.0) or (heat > 0.0 and middle < 0.0) { result is not none }
  }

  (some(middle), some(percent)) = (median, tolerance) else return none

  // A ratio is right even for heats whose difference would overflow.
  is_within = (heat / middle - 1.0).abs() <= percent / 100.0 + rounding.share
  if is_within { none } else { :stray_heat(heat, middle) }
}

// Both lists are in the order of the files.
pub data Screened { accepted: List<Run> = [], set_aside: List<SetAside> = [] }

pub fn screen(outcomes: [Outcome], tolerance: HeatTolerance?) -> Screened {
  // Each file is either accepted or set aside, once, and under its own name.
  claim result.accepted.size + result.set_aside.size == outcomes.size
  claim every name: Text {
    result.accepted.count(run => run.name == name) + result.set_aside.count(run => run.name == name)
      == outcomes.count(outcome => outcome.name() == name)
  }

  claim every run in result.accepted { not is_stray(run.heat, outcomes, tolerance) }

  // A run that passed is only set aside for a stray heat, and any other keeps its own reason.
  claim every outcome in outcomes {
    match outcome {
      :passed(run) => if is_stray(run.heat, outcomes, tolerance) {
        any listed in result.set_aside {
          listed.name == run.name
            and listed.rejection is :stray_heat(heat, median)
            and identical(heat, run.heat)
            and identical(some(median), median_heat(outcomes))
        }
      } else {
        any kept in result.accepted { identical(kept, run) }
      }
      :failed(run) => any listed in result.set_aside { identical(listed, run) }
    }
  }

  median = median_heat(outcomes)
  var screened = Screened {}
  for outcome in outcomes {
    match outcome {
      :passed(run) => if heat_fault(run.heat, median, tolerance) is some(rejection) {
        screened.set_aside.push(SetAside { name: run.name, rejection })
      } else {
        screened.accepted.push(run)
      }
      :failed(run) => screened.set_aside.push(run)
    }
  }

  screened
}
