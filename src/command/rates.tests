// How a run's heating rate is measured, when it's a repeat, and the jumps that would spoil it.
import server/scenarios { CommandResult }
import ../main { File, fast, headed, kinfit, plain, plain_rows, repeated, set_aside, slow }
import ../wording { jump_reason }

test "a repeated rate stops the command, unless one of its runs is set aside" with scenarios {
  sound = File("again", "0,20,0\n1,25,1\n2,30,0\n")
  expect kinfit("-b zero", [slow, fast, sound]) == repeated("slow", "again", rate: "5")

  spoiled = File("again", "0,20,0\n1,25,-1\n2,30,4\n")
  expect kinfit("-b zero", [slow, fast, spoiled]).exit_code == 1
}

pub const held_slow: [u8] = embed "../golden/held-slow.csv"
pub const held_fast: [u8] = embed "../golden/held-fast.csv"
pub const held_report: [u8] = embed "../golden/held-report.txt"

test "runs with holds are reported at their ramps' rates, and fitted whole" with scenarios {
  expect kinfit("--baseline zero", [File("slow.csv", held_slow), File("fast.csv", held_fast)])
    == CommandResult { exit_code: 0, stdout: held_report.utf8_lossy() }
}

test "a ramp with rounded corners is measured between 5% of its span from each end" with scenarios {
  rows =
    "0,100,0\n1,101,0\n2,104,0\n3,106,1\n4,130,4\n5,160,6\n6,194,2\n7,196,0\n8,199,0\n9,200,0\n"
  expect kinfit("-b zero", [headed("a.csv", rows), headed("b.csv", rows)])
    == repeated("a.csv", "b.csv", rate: "21.54")
}

test "a hold before the ramp doesn't hide a repeat" with scenarios {
  hold = "0,100,0\n1,100,0\n2,100,0\n3,100,0\n4,100,0\n5,100,0\n"
  rows = hold + "7,120,1\n9,140,4\n11,160,6\n13,180,2\n15,200,0\n"
  expect kinfit("-b zero", [plain, headed("held.csv", rows)]) == repeated("plain.csv", "held.csv")
}

test "a hold and cooling after the ramp don't hide a repeat" with scenarios {
  rows = plain_rows + "11,201,0\n12,199.5,0\n15,200,0\n16,150,0\n17,100,0\n"
  expect kinfit("-b zero", [plain, headed("cooled.csv", rows)])
    == repeated("plain.csv", "cooled.csv")
}

test "a run that only cools is measured over all its rows" with scenarios {
  rows = "0,200,0\n2,180,1\n4,160,4\n6,140,6\n8,120,2\n10,100,0\n"
  expect kinfit("-b zero", [plain, headed("down.csv", rows)])
    == set_aside("down.csv", "its heating rate, -10 K/min, isn't positive")
}

test "a run that cools to well below its start isn't fitted at its overall slope" with scenarios {
  expect kinfit("-b zero", [plain, headed("chilled.csv", plain_rows + "11,150,0\n12,80,0\n")])
    == set_aside("chilled.csv", "no heating ramp was found, perhaps because it cools")
}

test "a run that only wobbles around one temperature is set aside" with scenarios {
  rows = "0,150,0\n1,150.02,1\n2,149.99,4\n3,150.01,6\n4,150.04,2\n5,150.03,0\n"
  expect kinfit("-b zero", [plain, headed("level.csv", rows)])
    == set_aside("level.csv", "its heating rate, 0 K/min, isn't positive")
}

test "a run with one stray temperature is set aside" with scenarios {
  rows = List.filled_by(21, i => {
    "{F64(i) / 2.0},{if i == 3 { 400 } else { 100 + 5 * i }},{max(30 - 5 * (i - 10).abs(), 0)}\n"
  })

  expect kinfit("-b zero", [plain, headed("stray.csv", rows.join(""))])
    == set_aside("stray.csv", jump_reason(5))
}

test "a run that has lost rows from its middle is set aside" with scenarios {
  rows = List.filled_by(101, i => { "{F64(i) / 20.0},{100 + i},{max(30 - (i - 50).abs(), 0)}\n" })

  expect kinfit("-b zero", [plain, headed("gap.csv", (rows[..31] + rows[60..]).join(""))])
    == set_aside("gap.csv", jump_reason(33))
}
