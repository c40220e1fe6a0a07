// The baselines, how near them a run has to start and end, and the tails that --noise leaves out.
import server/scenarios
import ../main { File, fast, headed, kinfit, plain, plain_rows, refused, repeated, set_aside, slow }
import ../wording { cut_off_at }

test "the chosen baseline is the one that's subtracted" with scenarios {
  (baseline, rows) = each(
    ("flat", "0,20,7\n1,30,8\n2,40,10\n3,50,8\n4,60,7\n"),
    ("linear", "0,20,7\n1,30,10\n2,40,14\n3,50,14\n4,60,15\n"),
  )

  subtracted = kinfit("-b zero", [slow, fast])
  raised = [slow, File(fast.name, rows)]
  expect kinfit("-b {baseline}", raised) == subtracted
  expect kinfit("-b zero", raised) != subtracted
}

test "level holds under a linear baseline don't spoil a run" with scenarios {
  rows = "0,100,1\n2,100,1\n4,100,1\n6.5,125,2\n9,150,9\n11.5,175,6\n14,200,5\n16,200,5\n20,200,5\n"
  expect kinfit("-b linear", [plain, headed("held.csv", rows)]) == repeated("plain.csv", "held.csv")
}

test "a run that cools more than halfway back can't have a linear baseline" with scenarios {
  expect kinfit("-b linear", [plain, headed("cooled.csv", plain_rows + "11,170,0\n12,149,0\n")])
    == set_aside("cooled.csv", "it ends too cool for a linear baseline")
}

test "a run that's off its baseline at both ends is set aside by its first row" with scenarios {
  rows = "0,100,1.1\n2,120,4\n4,140,12\n6,160,20\n8,180,14\n10,200,6\n"
  expect kinfit("-b zero", [plain, headed("late.csv", rows)])
    == set_aside("late.csv", cut_off_at(2))
}

test "a run may start and end just 5% of its peak off its baseline" with scenarios {
  rows = "0,100,-1\n2,120,-4\n4,140,-12\n6,160,-20\n8,180,-8\n10,200,-1\n"
  expect kinfit("-b zero", [plain, headed("edge.csv", rows)]) == repeated("plain.csv", "edge.csv")
}

test "a --noise above 5% is how far off its baseline a run may start or end" with scenarios {
  rows = "0,100,2\n2,120,4\n4,140,12\n6,160,20\n8,180,14\n10,200,3\n"
  expect kinfit("-b zero --noise 10", [plain, headed("early.csv", rows)])
    == set_aside("early.csv", cut_off_at(7))
}

test "noisy tails are rejected unless --noise covers them" with scenarios {
  files = [slow, File("noisy", "0,20,0\n1,40,-0.1\n2,60,0\n3,80,50\n4,100,0\n")]
  expect kinfit("-b zero", files) == refused([
    "noisy is set aside: line 2: the conversion decreases, by 0.001",
    "if that's only noise before or after the peak, give its size with --noise",
    "a fit needs two heating rates or more, and has 1",
  ])
  expect kinfit("-b zero --noise 0.1", files).exit_code == 2
  expect kinfit("-b zero --noise 0.3", files).exit_code == 0
  expect kinfit("-b zero --noise 100", [slow, fast]).exit_code == 2
}

test "a small dip is named by its line, with a hint about --noise" with scenarios {
  noisy = headed("noisy.csv", "0,100,0\n1,120,-0.1\n2,140,0\n3,160,50\n4,180,0\n")
  expect kinfit("-b zero", [plain, noisy]) == refused([
    "noisy.csv is set aside: line 3: the conversion decreases, by 0.001",
    "if that's only noise before or after the peak, give its size with --noise",
    "a fit needs two heating rates or more, and has 1",
  ])
}

test "--noise leaves out a tail that's on the peak's side of the baseline" with scenarios {
  tail = "0,100,4\n1,110,4\n2,120,4\n3,130,4\n4,140,4\n"
  rows = tail + "5,150,100\n6,160,100\n7,170,4\n8,180,0\n9,190,0\n"
  expect kinfit("-b zero --noise 5 --heat-tolerance 1", [plain, headed("tail.csv", rows)])
    == refused([
      "plain.csv is set aside: its heat, 1560, is too far from the median, 6900",
      "tail.csv is set aside: its heat, 12240, is too far from the median, 6900",
      "a fit needs two heating rates or more, and has 0",
    ])
}
