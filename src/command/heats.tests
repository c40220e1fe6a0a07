// --heat-tolerance.
import server/scenarios { CommandResult }
import ../main { File, fast, headed, kinfit, refused, slow }
import ../wording { cut_off_at }
import ./rates { held_fast, held_report, held_slow }

test "a heat tolerance has to be a number above 0" with scenarios {
  outcome = kinfit("-b zero --heat-tolerance {each("0", "-5", "nan", "5%", "")}", [slow, fast])
  expect outcome.exit_code == 2 and outcome.stdout == ""
  expect outcome.stderr.starts_with("kinfit: --heat-tolerance")
}

const held_half: [u8] = embed "../golden/held-half.csv"

test "a run whose heat is too far from the median is set aside, and isn't a repeat" with scenarios {
  notice = "half.csv is set aside: its heat, 199.605, is too far from the median, 399.21\n"
  files = [File("half.csv", held_half), File("slow.csv", held_slow), File("fast.csv", held_fast)]
  expect kinfit("--baseline zero --heat-tolerance 10", files) == CommandResult {
    exit_code: 1,
    stdout: held_report.utf8_lossy().replace("\nRanking", "{notice}\nRanking"),
    stderr: "kinfit: {notice}",
  }
}

test "heats on the limit are kept, and the others are reported in the files' order" with scenarios {
  a = headed("a.csv", "0,100,0\n6,160,-2.25\n12,220,0\n")
  b = headed("b.csv", "0,100,0\n6,160,-2.75\n12,220,0\n")
  c = headed("c.csv", "0,100,0\n3,160,-3\n6,220,0\n")
  d = headed("d.csv", "0,100,0\n3,160,-8\n6,220,0\n")
  low = "c.csv is set aside: its heat, -540, is too far from the median, -900"
  high = "d.csv is set aside: its heat, -1440, is too far from the median, -900"
  repeat = "the heating rate 10 K/min is repeated, in a.csv and b.csv"
  expect kinfit("-b zero --heat-tolerance 10", [a, b, c, d]) == refused([low, high, repeat])

  // A run that fails a check of its own has no part in the median.
  cut = headed("cut.csv", "0,100,0\n3,160,-90\n6,220,-80\n")
  expect kinfit("-b zero --heat-tolerance 10", [d, cut, a, c, b])
    == refused([high, "cut.csv is set aside: {cut_off_at(4)}", low, repeat])
}
