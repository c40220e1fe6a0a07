// Whole reports, whose digits must not move.
import server/scenarios { CommandResult }
import ../main { File, headed, kinfit }

const flat_slow: [u8] = embed "../golden/flat-slow.txt"
const flat_fast: [u8] = embed "../golden/flat-fast.txt"
const flat_report: [u8] = embed "../golden/flat-report.txt"

test "every row of peaks that point down from a flat baseline, in seconds and kelvins"
    with scenarios {
  files = [File("fast.txt", flat_fast), File("slow.txt", flat_slow)]
  expect kinfit("-b flat --time-unit s --temperature-unit kelvin --all-rows", files)
    == CommandResult { exit_code: 0, stdout: flat_report.utf8_lossy() }
}

const sb_slow: [u8] = embed "../golden/sb-slow.csv"
const sb_fast: [u8] = embed "../golden/sb-fast.csv"
const sb_report: [u8] = embed "../golden/sb-report.txt"

test "curves of SB, beside a run that's set aside" with scenarios {
  over = headed("over.csv", "0,100,0\n2,120,5\n4,140,0\n6,160,-1\n8,180,0\n")
  expect kinfit("-b zero", [File("slow.csv", sb_slow), File("fast.csv", sb_fast), over])
    == CommandResult {
      exit_code: 1,
      stdout: sb_report.utf8_lossy(),
      stderr: "kinfit: over.csv is set aside: line 4: the conversion goes above one, by 0.25\n",
    }
}

const f1_slow: [u8] = embed "../golden/f1-slow.csv"
const f1_fast: [u8] = embed "../golden/f1-fast.csv"
const f1_report: [u8] = embed "../golden/f1-report.txt"

test "curves of F1, which five models with more parameters tie with" with scenarios {
  expect kinfit("-b zero", [File("slow.csv", f1_slow), File("fast.csv", f1_fast)])
    == CommandResult { exit_code: 0, stdout: f1_report.utf8_lossy() }
}
