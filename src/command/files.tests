// How the command reads a file's header and rows.
import server/scenarios
import ../main { File, headed, kinfit, plain, plain_rows, repeated, set_aside, slow }

test "a header in a comment gives the order and the units" with scenarios {
  comments = "# Resin, batch 7\n# Temperature (K),Time (s),Heat Flow\n# sealed pan\n"
  rows = "373.15,0,0\n393.15,120,1\n413.15,240,4\n433.15,360,6\n453.15,480,2\n473.15,600,0\n"
  expect kinfit("-b zero", [plain, File("noted.csv", comments + rows)])
    == repeated("plain.csv", "noted.csv")
}

test "a header's letters count even if they aren't ASCII" with scenarios {
  (names, reason) = each(
    ("Time,Temperature (℉),DSC", `the unit of "Temperature (℉)" isn't known`),
    ("t,T (К),DSC", `the unit of "T (К)" isn't known`),  // This К is Cyrillic.
    ("Time (秒),Temperature,DSC", `the unit of "Time (秒)" isn't known`),
    ("Time (µs),Temperature,DSC", `the unit of "Time (µs)" isn't known`),
    ("Time,ΔT (°C),DSC", "the header names no temperature column"),
  )

  expect kinfit("-b zero", [slow, File("odd.csv", "{names}\n{plain_rows}")])
    == set_aside("odd.csv", "line 1: {reason}")
}

test "a row in a hold is still checked" with scenarios {
  hold = "0,100,0\n1,100,0\n2,,0\n3,100,0\n4,100,0\n5,100,0\n"
  held = headed("held.csv", hold + "6,120,1\n7,140,4\n8,160,6\n9,180,2\n10,200,0\n")
  expect kinfit("-b zero", [plain, held]) == set_aside("held.csv", "line 4: field 2 is missing")
}

test "a time that goes back is named by the file's line" with scenarios {
  back = headed("back.csv", "0,100,0\n2,120,1\n1,140,4\n3,160,0\n")
  expect kinfit("-b zero", [plain, back])
    == set_aside("back.csv", "line 4: the time is earlier than in the row before")
}
