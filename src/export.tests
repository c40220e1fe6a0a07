import ./preamble { split }
import ./units { TemperatureUnit, TimeUnit }

fn read_rows(text: Str) -> List<Sample> { parse(Parts { rest: text }, Units {}) }

fn after(preamble: Str, rest: Str) -> List<Sample> { parse(Parts { preamble, rest }, Units {}) }

test "columns may be separated by commas, semicolons, tabs or spaces" {
  row = each("2,0,-1.5", " 2 ; 0 ; -1.5", "2\t0\t-15e-1", "  2   0  -1.5 ", `"2","0","-1.5"`)
  expect read_rows(row) == [Sample { line: 1, seconds: 120.0, kelvin: 273.15, heat_flow: -1.5 }]
}

test "blank lines and comments aren't rows, but they count as lines" {
  expect read_rows("\u{feff}# resin\r\n0,20,0\r\n\r\n1,30,0").map(sample => sample.line) == [2, 4]
  expect read_rows("").is_empty()
}

test "a missing field rejects the run" {
  expect read_rows("0,20,0\n1,,0") fails Rejection.missing_field(2, 2)
  expect read_rows("0,20,0\n1,30") fails Rejection.missing_field(2, 3)
  expect read_rows("0,20,0\n,,") fails Rejection.missing_field(2, 1)
  expect read_rows("0\t20\t0\n\t30\t0") fails Rejection.missing_field(2, 1)
  expect read_rows("0\t20\t0\n\t\t") fails Rejection.missing_field(2, 1)
}

test "a field that isn't a finite number rejects the run" {
  field = each("n/a", "NaN", "inf", "1e999", "1,5", "3 mW")
  expect read_rows("0;20;0\n\n1;30;{field}") fails Rejection.not_a_number(3, 3, field)
}

expect read_rows("0,20,0\n#N/A,30,0") fails Rejection.not_a_number(2, 1, "#N/A")
expect read_rows("0,20,0\n1,30,0,5") fails Rejection.extra_field(2, 3)

test "a header sets the order, the units and the number of fields" {
  header = "Heat Flow (mW),Time (s),Mass (mg),Temperature (K)"
  expect read_rows("{header}\n1,2,3,4")
    == [Sample { line: 2, seconds: 2.0, kelvin: 4.0, heat_flow: 1.0 }]
  expect read_rows("{header}\n1,2,,4") fails Rejection.missing_field(2, 3)
  expect read_rows("{header}\n{header}") fails Rejection.not_a_number(2, 1, "Heat Flow (mW)")
}

test "a spoiled first row isn't skipped as a header" {
  expect read_rows("NaN,NaN,NaN\n1,30,0") fails Rejection.missing_column(1, "time")
}

type Position = Int where 0 <= it < 12

test "whichever field is spoiled, its line is named" (position: Position, is_blank: Bool) {
  var fields: List<Text> = List.filled(12, "1.5")
  fields[position] = if is_blank { "" } else { "x" }
  text = fields.chunks(3).map(row => row.join(",")).join("\n")
  line = position / 3 + 1
  field = position % 3 + 1
  if is_blank {
    expect read_rows(text) fails Rejection.missing_field(line, field)
  } else {
    expect read_rows(text) fails Rejection.not_a_number(line, field, "x")
  }
}

// The claims take splitting and a header's words as the code has them, so this writes whole files.
type Hundredths = Int where -99_999 <= it <= 99_999
type Filler = nothing | blank | spaces | comment | bare_comment
data Written { filler: Filler, time: Hundredths, temperature: Hundredths, heat_flow: Hundredths }

// A header's columns are rotated by `turn`, and a fourth one isn't used.
type Turn = Int where 0 <= it < 4
data Header { turn: Turn, time: TimeUnit, temperature: TemperatureUnit }

fn Filler.line(self) -> Str? {
  match self {
    :nothing => none
    :blank => ""
    :spaces => "   "
    :comment => "# 1,2;3\t4"
    :bare_comment => "#"
  }
}

fn Header.names(self) -> List<Text> {
  [
    if @time is :min { "Time/min" } else { "t(s)" },
    if @temperature is :celsius { "Temp./°C" } else { "T[K]" },
    "DSC/(mW/mg)",
    "Mass/mg",
  ]
}

fn Header.arrange(self, fields: [Text]) -> List<Text> { fields[@turn..] + fields[..@turn] }

test "an export is read back as it was written" (
  header: Header?,
  given: Units,
  rows: List<Written>,
) {
  between = each(",", "; ", "\t", "  ")
  units = header.map(it => Units { time: it.time, temperature: it.temperature }) else given
  var lines = List<Text>(), expected = List<Sample>()
  if header is some(it) { lines.push(it.arrange(it.names()).join(between)) }
  for row in rows {
    if row.filler.line() is some(line) { lines.push(line) }
    numbers = [row.time, row.temperature, row.heat_flow].map(number => F64(number) / 100.0)
    fields = numbers.map(number => number.to_fixed(2))
    lines.push((header.map(it => it.arrange(fields + ["7"])) else fields).join(between))
    expected.push(Sample {
      line: lines.size,
      seconds: if units.time is some(:s) { numbers[0] } else { 60.0 * numbers[0] },
      kelvin: if units.temperature is some(:kelvin) { numbers[1] } else { numbers[1] + 273.15 },
      heat_flow: numbers[2],
    })
  }

  expect parse(Parts { rest: lines.join(each("\n", "\r\n")) }, given) == expected
}

test "a first row with a number in it is never a header" {
  expect read_rows("time,temp,q,0\n1,30,0,0") fails Rejection.not_a_number(1, 1, "time")
  expect read_rows(",20,\n1,30,0") fails Rejection.missing_field(1, 1)
}

// The first six name all three quantities, though only three of those would do as a header.
table Comment  | text: Str                                    | names_all: Bool {
  plain        | "Time (s),Temperature (K),Heat Flow"         | true
  reordered    | "DSC\tT/K\tt/min"                            | true
  spaced       | "t q T"                                      | true
  unknown_unit | "Time (h),Temp,q"                            | true
  with_number  | "time,temp,dsc,7"                            | true
  prose        | "The heat flow against time and temperature" | true
  no_time      | "Temperature (K),Heat Flow"                  | false
  no_kelvins   | "Time (s),ΔT,DSC"                            | false
  no_heat_flow | "Time (s),Temperature (K),Heat"              | false
  numbers      | "1,2,3"                                      | false
}

fn outcome(lines: [Text], given: Units) -> Text {
  file = Parts { rest: lines.join("\n") }
  "{parse(file, given)}" catch rejection { rejection.message() }
}

test "only the last comment that names every quantity counts, and only for want of a header" (
  before: List<Comment?>,
  after: List<Comment>,
  time: TimeUnit,
  temperature: TemperatureUnit,
) {
  given = Units { time, temperature }  // So no comment can put them in doubt.
  between = each(",", "\t", " ")
  has_header = each(false, true)
  first_row = (if has_header { ["T", "t", "q"] } else { ["4", "5", "6"] }).join(between)
  last_row = ["1", "2", "3"].join(between)

  // The same file twice. The second has blank lines for comments, but for the one that counts.
  var written = before.map(comment => comment.map(it => "# {it.text}") else "")
  var meant: List<Text> = List.filled(before.size, "")
  if not has_header and before.find_last_where(it => it?.names_all else false) is some(at) {
    meant[at] = written[at].replace("#", "")
  }

  written += [first_row] + after.map(comment => "# {comment.text}") + [last_row]
  meant += [first_row] + after.map(_ => Text("")) + [last_row]
  expect outcome(written, given) == outcome(meant, given)
}

test "rows and faults after a preamble have the file's line numbers" {
  four_lines = "Sample,resin\r\n\n# sealed\rpan\nMass,5.2\n"
  expect after(four_lines, "t,T,q\n0,20,0\n\n1,30,0").map(sample => sample.line) == [6, 8]
  expect after(four_lines, "0,20,0\n1,,0") fails Rejection.missing_field(6, 2)
  expect after(four_lines, "\nPan,sealed") fails Rejection.missing_column(6, "time")
  expect after(four_lines, "# t,T (F),q\n0,20,0") fails Rejection.unknown_unit(5, "T (F)")
  expect parse(split("", Int.max_value()), Units {}).is_empty()
}

test "no preamble changes a sample, but for its line" (lines: List<List<u8>>) {
  with_units = "DSC,Time (s),Temperature (℃)\n"
  head = each("", with_units, "# T (K),t,q\n")
  text = "{head}0,100,0\n\n2,120,1\n"
  bytes = lines.map(line => concat([line.replace("\n", ""), "\n"])).join("")
  file = split(concat([bytes, text]), lines.size)
  moved = read_rows(text).map(sample => Sample { ..sample, line: sample.line + lines.size })
  expect after("\n".repeat(file.preamble.lines().size), file.rest) == moved

  // Without this header, a row or a unit in the drawn lines could set the run aside.
  if head == with_units { expect parse(file, Units {}) == moved }
}

test "a skipped line is a row if it begins with a number, or ends with two of just three" {
  line = each("5", "1,x", "-1e3,x,y,z", `"1","2"`, ",2,3", "x, 2, 3", "#1,2,3", "\u{feff}1,x")
  expect after(line, "0,20,0") fails Rejection.row_skipped(1)
  expect after(line, "{each("", "# ")}t,T,q\n0,20,0").size == 1
}

test "a skipped line is split as the rows are, or by its own separator if none is left" {
  expect after("1;2;3\n7 January", "0,20,0").size == 1
  expect after("1,2,3\n7 January", "0 20 0") fails Rejection.row_skipped(2)
  expect after("Mass,5.2\n1;2;3", each("", "# The end")) fails Rejection.row_skipped(2)
}

test "a skipped row is named before a bad field" {
  expect after("0,20,0", "1,,0") fails Rejection.row_skipped(1)
}

test "a line above the rows may have its own separator, but prose isn't split into words" {
  expect read_rows("# {each("s;K", "s\tK", "s")}\n0,20,0") fails Rejection.units_in_doubt(1, _)
  expect after("##s,K", "0 20 0") fails Rejection.units_in_doubt(1, _)
  expect read_rows("# held for 30 s at 300 K\n0,20,0").size == 1
}

test "a bad header or field, or a skipped row, is named before units that are in doubt" {
  expect read_rows("# s\ntime,temp\n0,20") fails Rejection.missing_column(2, _)
  expect read_rows("t,T,q\ns,K,W/g\n0,20,0") fails Rejection.not_a_number(2, 1, "s")
  expect after("s,K,W/g\n0,20,0", "1,30,0") fails Rejection.row_skipped(2)
}

test "numbers in a preamble don't hide the units below them" {
  expect after("156.6,28.5,1\nUnit,K", "t,T,q\n0,20,0") fails Rejection.units_in_doubt(
    2,
    :temperature,
  )
}
