// The units that a header or an option gives, and those that are in doubt.
import server/scenarios
import ../main {
  File, both_set_aside, fast, header, kinfit, pair, plain, plain_rows, repeated, set_aside, slow,
}
import ../wording { doubt_at }

test "the options give the units of a file that has no header" with scenarios {
  outcome = kinfit("-b zero --time-unit s --temperature-unit kelvin", [slow, fast])
  expect outcome.stdout.starts_with("""
    Runs
    file  K/min  rows  from K   to K  heat
    slow    300     5   20.00  40.00     5
    fast    600     5   20.00  60.00     5
    """)
}

test "℃ in a header takes the place of the option" with scenarios {
  sign = File("sign.csv", "Time (min),Temperature (℃),Heat Flow\n{plain_rows}")
  outcome = kinfit("-b zero --temperature-unit kelvin", [slow, sign])
  expect outcome.stdout.contains("sign.csv     10     6  373.15  473.15  1560\n")
}

test "a unit that's joined to the temperature's name still counts" with scenarios {
  outcome = kinfit("-b zero", [slow, File("joined.csv", "Time,TempK,HeatFlow\n{plain_rows}")])
  expect outcome.stdout.contains("joined.csv     10     6  100.00  200.00  1560\n")
}

test "a number in a unit isn't ignored" with scenarios {
  rows = "0,100,0\n0.12,120,1\n0.24,140,4\n0.36,160,6\n0.48,180,2\n0.6,200,0\n"
  scaled = File("scaled.csv", "Time (10^3 s),Temperature 1 (°C),Heat Flow (W/g)\n{rows}")
  expect kinfit("-b zero", [plain, scaled])
    == set_aside("scaled.csv", `line 1: the unit of "Time (10^3 s)" isn't known`)
}

test "seconds and kelvins that are stated, but not by the header, aren't ignored" with scenarios {
  (head, line) = each(
    ("Time,Temp,DSC\n# s,K,W/g\n", 2),
    ("# Time (s),Temp (K),Power (mW)\n", 1),
    ("Elapsed (s) time,Sample (K) temperature,DSC\n", 1),
  )

  rows = "0,373.15,0\n120,393.15,1\n240,413.15,4\n360,433.15,6\n480,453.15,2\n600,473.15,0\n"
  files = [plain, File("noted.csv", head + rows)]
  expect kinfit("-b zero", files) == set_aside("noted.csv", doubt_at(line, "--time-unit"))
  expect kinfit("-b zero --time-unit s", files)
    == set_aside("noted.csv", doubt_at(line, "--temperature-unit"))
  expect kinfit("-b zero --time-unit s --temperature-unit kelvin", files)
    == repeated("plain.csv", "noted.csv")
}

test "a bad field is named before units that a preamble puts in doubt" with scenarios {
  second = "Units,s,K\n0,373.15,0\n60,393.15,4\n120,413.15,\n180,433.15,0\n"
  expect kinfit("-b zero --skip-lines 1", pair("Sample,resin\n{header}{plain_rows}", second))
    == set_aside("b.csv", "line 4: field 3 is missing")
}

test "a doubt about time comes before one about temperature, and before the limits" with scenarios {
  first = "Sample,resin\nPan,sealed\n{header}{plain_rows}"
  second = "Temperature unit,K\nPan,sealed\n# time [sec]\n0,373.15,0\n60,393.15,4\n120,413.15,0\n"
  expect kinfit("-b zero --skip-lines 2 --limits 100C:200C", pair(first, second))
    == set_aside("b.csv", doubt_at(3, "--time-unit"))
}

// Lines that may stand above the rows, and whether each states seconds or kelvins. None names all
// three quantities, so none is read as a header.
table Remark   | fields: Str                           | seconds: Bool | kelvins: Bool {
  units        | "s,K,W/g"                             | true          | true
  reordered    | "mW,°K,Sec."                          | true          | true
  other_names  | "Time (s),Temp (K),Power (mW)"        | true          | true
  one_column   | "Column 1: time [ seconds ]"          | true          | false
  quoted       | `"mW","secs"`                         | true          | false
  nested       | "Method (time (second))"              | true          | false
  full_width   | "温度（\u{212a}）"                    | false         | true
  spelled      | "Unit,kelvin"                         | false         | true
  usual_units  | "min,°C,W/g"                          | false         | false
  in_compounds | "(K/min),[mJ/s],(1/s),(%/s),J/(g K)"  | false         | false
  in_words     | "Samples,(ms),[kJ],Sample's,K1,(10s)" | false         | false
  unclosed     | "Pan(s"                               | false         | false
}

// Whether a header names each column with its unit, and whether each option is given.
data Stated { time: Bool, temperature: Bool }

fn Stated.header(self) -> Text {
  "Time{if @time { "/min" } else { "" }},Temp{if @temperature { "/°C" } else { "" }},DSC"
}

fn Stated.options(self) -> Text {
  time = if @time { "--time-unit min" } else { "" }
  "{time} {if @temperature { "--temperature-unit celsius" } else { "" }}"
}

test "minutes and °C are assumed just when no line above the rows says otherwise" (
  preamble: List<Remark>,
  head: Stated?,
  comments: List<Remark>,
  given: Stated,
) with scenarios {
  // Each line comes with its remark, if it has one. A comment among the rows doesn't count.
  var lines: List<(Text, Remark?)> = preamble.map(remark => (Text(remark.fields), some(remark)))
  if head is some(it) { lines.push((it.header(), none)) }
  for remark in comments { lines.push(("# {remark.fields}", remark)) }
  text = lines.map(line => "{line.0}\n").join("") + plain_rows.replace("\n", "\n# s,K,W/g\n")
  contents = text.replace(",", each(",", ";", "\t", " "))

  seconds = lines.find_where(line => line.1?.seconds else false)
  kelvins = lines.find_where(line => line.1?.kelvins else false)
  expected = if not (given.time or (head?.time else false)) and seconds is some(at) {
    both_set_aside(doubt_at(at + 1, "--time-unit"))
  } else if not (given.temperature or (head?.temperature else false)) and kelvins is some(at) {
    both_set_aside(doubt_at(at + 1, "--temperature-unit"))
  } else {
    repeated("a.csv", "b.csv")
  }

  options = "-b zero --skip-lines {preamble.size} {given.options()}"
  expect kinfit(options, pair(contents, contents)) == expected
}
