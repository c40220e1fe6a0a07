// The triplets that the command reports, and what it does if a fit overflows.
import server/scenarios
import ../main { File, kinfit, pair, slow }
import ../synthetic { Reaction }
import ./limits { raw_report }
import ./preambles { instrument_report }
import ./rates { held_report }

// A fit as it's printed. Its values begin with E and ln A.
data PrintedFit { title: Text, values: List<F64> }

fn best_fit(report: Str) -> PrintedFit {
  lines = report.split_text("\n\n")[2].lines()
  parameters = lines[2..lines.size - 2]
  values = parameters.map(line => line.words().filter_map(word => word.to_float())[0])
  PrintedFit { title: lines[0], values }
}

test "exported curves give back their kinetic triplet" with scenarios {
  reaction = Reaction { energy: 120.0, ln_prefactor: 25.0, mechanism: :avrami(2.5) }
  var files = List<File>(), row_count = 0
  for rate in [5.0, 10.0] {
    samples = reaction.heat(rate).samples
    rows = samples.map(row => "{row.seconds},{row.kelvin - 273.15},{-row.heat_flow}\n")
    files.push(File("{rate}.csv", "Time (s),Temperature (°C),Heat Flow (W/g)\n{rows.join("")}"))
    row_count += samples.size
  }

  outcome = kinfit("--baseline zero --all-rows", files)
  expect outcome.exit_code == 0
  sections = outcome.stdout.split_text("\n\n")
  expect sections.size == 12 and sections[11].lines().size == 2 + row_count

  PrintedFit { title, values } = best_fit(outcome.stdout)
  expect title.starts_with("1. Am: nucleation-growth")
  expect values[0].is_near(120.0, 0.05) and values[1].is_near(25.0, 0.02)
  expect values[2].is_near(2.5, 0.02)
}

const foot_slow: [u8] = embed "../golden/foot-slow.csv"
const foot_fast: [u8] = embed "../golden/foot-fast.csv"

// These are curves of A3, with E = 70 and ln A = 14.58. Am is A3 if its m is 3.
test "curves that begin at the foot of their peak give back their triplet" with scenarios {
  outcome = kinfit("-b zero", pair(foot_slow, foot_fast))
  expect outcome.exit_code == 0

  PrintedFit { title, values } = best_fit(outcome.stdout)
  expect title.starts_with("1. A3:")
    or (title.starts_with("1. Am:") and values[2].is_near(3.0, 0.05))
  expect values[0].is_near(70.0, 0.3) and values[1].is_near(14.58, 0.1)
}

test "the reports of holds, limits and preambles have Cnm first, with E near 68" {
  best = best_fit(each(held_report, raw_report, instrument_report).utf8_lossy())
  expect best.title.starts_with("1. Cnm:") and best.values[0].is_near(68.0, 0.5)
}

// These curves don't determine K, so it shows any change in how the fit's sums are rounded.
test "the order of the files doesn't affect the report" with scenarios {
  a = File("a", "0,100,0\n2,120,2\n4,140,7\n6,160,9\n8,180,1\n10,200,0\n")
  b = File("b", "0,100,0\n30,100,0\n31,120,3\n32,140,3\n33,160,6\n34,180,4\n35,200,0\n")
  outcome = kinfit("-b zero", [a, b])
  expect outcome.exit_code == 0 and kinfit("-b zero", [b, a]) == outcome
}

test "it isn't a success if no model can be evaluated" with scenarios {
  frozen = File("frozen", "t (s),T (K),q\n0,1e-300,0\n60,2,0\n120,1e-300,1\n180,2,0\n")
  outcome = kinfit("-b zero", [slow, frozen])
  expect outcome.exit_code == 2
  expect outcome.stderr == "kinfit: no model can be evaluated on these runs\n"
  expect outcome.stdout.count(" can't be evaluated on these runs\n") == 9
}

test "a guess that overflows isn't reported as a fit" with scenarios {
  outcome = kinfit("-b zero", [slow, File("cold", "t,T (K),q\n0,3,0\n0,3,1\n1,1,9\n2,5,0\n")])
  expect outcome.exit_code == 2
  expect outcome.stderr == "kinfit: no model can be evaluated on these runs\n"
  expect not outcome.stdout.contains("-inf")
}

test "if only some guesses overflow, a fit starts from another" with scenarios {
  cold = File("cold", "t,T (K),q\n0,4,0\n1,2,9\n2,1.5,9\n3,5,0\n")
  level_rows = "0,5000,0\n1000,5100,0\n2000,5200,0\n3000,5300,0\n"
  hot = File("hot", "t,T (K),q\n{level_rows}4000,5400,1\n5000,5500,1\n6000,5600,0\n")
  outcome = kinfit("-b zero", [cold, hot])
  expect outcome.exit_code == 0
  expect not outcome.stdout.contains("-inf") and not outcome.stdout.contains("can't be evaluated")
}
