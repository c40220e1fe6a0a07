import ./integrate { Baseline }
import ./run { reason }
import ./synthetic { Hundredths, Reading, as_exported }
import ./wording { jump_reason }

// The rule for a jump, in hundredths of a degree, so that nothing is rounded. Returns its line.
fn exact_jump(rows: [Reading]) -> Int? {
  levels = rows.map(row => row.hundredths).sorted()
  span = levels[levels.size - 1] - levels[0]
  steps = List.filled_by(rows.size - 1, i => (rows[i + 1].hundredths - rows[i].hundredths).abs())
  moves = steps.filter(step => step != 0).sorted()
  if moves.is_empty() { return none }

  twice_median = moves[(moves.size - 1) / 2] + moves[moves.size / 2]
  steps.find_where(step => 20 * step > span and step > 10 * twice_median).map(at => at + 2)
}

// Returns a row a minute, with these changes in temperature between them.
fn stepping(lowest: Int, steps: [Int]) -> List<Reading> {
  List.filled_by(steps.size + 1, i => {
    Reading { seconds: 60 * i, hundredths: lowest + steps[..i].sum() }
  })
}

// Most steps are small, and a large one is often just 20 times their median.
type SmallStep = Int where -1 <= it <= 3
type LargeStep = Int where -7 <= it <= 7
type Repeats = Int where 1 <= it <= 60
type StepSize = Int where 1 <= it <= 50
type Step = small(SmallStep, Repeats) | large(LargeStep)

test "any temperatures are set aside at just the jump that exact arithmetic finds" (
  drawn: List<Step>,
  lowest: Hundredths,
  size: StepSize,
) {
  steps = drawn.first_items(20).flat_map(step => match step {
    :small(by, repeats) => List.filled(repeats, by * size)
    :large(by) => List.filled(1, 10 * by * size)
  })

  if steps.size < 2 { return }

  // It begins hot enough that no fall can reach absolute zero.
  rows = stepping(lowest + 70_000, steps)
  if exact_jump(rows) is some(line) {
    expect reason(as_exported(rows)) == jump_reason(line)
  } else {
    expect not reason(as_exported(rows)).contains("jumps")
  }
}

type RampRow = Int where 0 <= it <= 200
type Stray = Int where 2_200 <= it <= 25_000

// The ramp has a row at each degree from 0 to 200 °C.
test "no stray reading or gap of 22 K or more reaches a fit, wherever it is" (
  at: RampRow,
  by: Stray,
  baseline: Baseline,
) {
  var rows = stepping(0, List.filled(200, 100))
  if each(:stray, :gap) == Fault.stray {
    rows[at].hundredths += each(by, -by)
    expect reason(as_exported(rows), baseline) == jump_reason(max(at, 1) + 1)
  } else if 0 < at < 177 {
    // At least four rows are left. With three, the gap would be half of the median.
    rows.remove_range(at, min(at + by / 100, 198))
    expect reason(as_exported(rows), baseline) == jump_reason(at + 1)
  }
}

type Fault = stray | gap

// The first has a step of just 20 times the median, and the second one of just 5% of the span.
test "a step that's just on either limit isn't a jump, at any temperature" {
  (small, count, large) = each((7, 30, 140), (1, 570, 30))
  for lowest in -15_000..80_000 by 997 {
    expect reason(as_exported(stepping(lowest, List.filled(count, small) + [large]))) == "accepted"
    expect reason(as_exported(stepping(lowest, List.filled(count, small) + [large + 1])))
      == jump_reason(count + 2)
  }
}
