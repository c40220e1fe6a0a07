// --limits, and the window of rows that it chooses.
import server/scenarios { CommandResult }
import ../integrate { Baseline }
import ../main { File, fast, headed, kinfit, plain, repeated, set_aside, slow }
import ../wording { cut_off_at }

const raw_slow: [u8] = embed "../../examples/raw-5.csv"
const raw_fast: [u8] = embed "../../examples/raw-20.csv"
pub const raw_report: [u8] = embed "../golden/raw-report.txt"

test "limits leave out a start-up hook, a decomposition and a cooling" with scenarios {
  files = [File("slow.csv", raw_slow), File("fast.csv", raw_fast)]
  limits = "--limits slow.csv=62C:223C --limits 333.15K:240C"
  expect kinfit("--baseline linear --noise 1 {limits}", files)
    == CommandResult { exit_code: 0, stdout: raw_report.utf8_lossy() }
}

// A blank line stands in for each row that's cut, so the line numbers are the same too.
test "a run with limits gives the same report as a file of just its window" with scenarios {
  options = "-b {each(Baseline.all)} --all-rows"
  window = "5,100,0.2\n6,120,3\n7,140,9\n8,160,13\n9,180,5\n10,200,0.5\n"
  trimmed = kinfit(options, [slow, File("run", "\n\n\n\n{window}")])
  expect trimmed.exit_code == 0

  whole = File("run", "9,250,7\n1,-300,-4\n2,150,1e308\n3,90,2\n{window}11,210,-9\n0,20,5\n")
  expect kinfit("{options} --limits run=110C:190C", [slow, whole]) == trimmed
}

test "the rate is that of the first heating through the limits" with scenarios {
  before = "0,250,3\n5,-30,3\n6,150,3\n7,-25,1\n"
  window = "8,-20,0\n20,100,0\n22,120,1\n24,140,4\n26,160,6\n28,180,2\n30,200,0\n"
  after = "31,210,5\n0,-20,0\n6,100,1\n11,200,0\n"
  limits = each("cycled.csv=-20C:200C", "-20C:200C --limits plain.csv=100C:200C")
  expect kinfit("-b zero --limits {limits}", [plain, headed("cycled.csv", before + window + after)])
    == repeated("plain.csv", "cycled.csv")
}

const wide_rows = "0,80,0\n1,100,0\n2,120,2\n3,140,8\n4,160,12\n5,180,4\n6,200,0\n7,220,0\n"

test "a bad field sets its run aside, even outside the window or with no window" with scenarios {
  (rows, reason) = each(
    (wide_rows + "8,240,\n", "line 10: field 3 is missing"),
    ("0,60,x\n" + wide_rows, `line 2: field 3 isn't a number: "x"`),
    ("0,150,0\n1,160,\n", "line 3: field 3 is missing"),
  )

  expect kinfit("-b zero --limits 100C:200C", [plain, headed("spoiled.csv", rows)])
    == set_aside("spoiled.csv", reason)
}

test "a run that doesn't heat through its limits is set aside" with scenarios {
  expect kinfit("-b zero --limits 100C:210C", [plain, headed("fast.csv", wide_rows)])
    == set_aside("plain.csv", "it doesn't heat through its limits")
}

test "a window is checked like any run, by the file's line numbers" with scenarios {
  (limits, reason) = each(("110C:170C", cut_off_at(7)), ("125C:135C", "it has fewer than 3 rows"))

  expect kinfit("-b zero --limits fast.csv={limits}", [plain, headed("fast.csv", wide_rows)])
    == set_aside("fast.csv", reason)
}

test "a mistake in --limits refuses the command" with scenarios {
  limits = each(
    "",
    "20C",
    "20:40",
    "0K:40C",
    "40C:20C",
    "other.csv=100C:200C",
    "20C:40C --limits 20C:40C",
    "slow=20C:40C --limits slow=25C:40C",
  )

  outcome = kinfit("-b zero --limits {limits}", [slow, fast])
  expect outcome.exit_code == 2 and outcome.stdout == ""
  expect outcome.stderr.starts_with("kinfit: --limits ")
}
