// --skip-lines, and the rule that no row is skipped.
import server/scenarios { CommandResult }
import ../main {
  File, both_set_aside, fast, header, kinfit, pair, plain_rows, refused, repeated, set_aside, slow,
}
import ../wording { doubt_at }

const rows_in_seconds = "0,100,0\n120,120,1\n240,140,4\n360,160,6\n480,180,2\n600,200,0\n"
const slower_rows = "0,100,0\n4,120,1\n8,140,4\n12,160,6\n16,180,2\n20,200,0\n"
const sample_lines = "Sample,resin\nSample mass,5.2,mg\n"

fn row_skipped_at(line: Int) -> Text { "line {line}: a row would be skipped" }

test "--skip-lines has to be a whole number, 0 or more" with scenarios {
  outcome = kinfit("-b zero --skip-lines {each("-1", "1.5", "1e1", "two", "")}", [slow, fast])
  expect outcome.exit_code == 2 and outcome.stdout == ""
  expect outcome.stderr.starts_with("kinfit: --skip-lines")
}

const instrument_slow: [u8] = embed "../../examples/instrument-5.txt"
const instrument_fast: [u8] = embed "../../examples/instrument-20.txt"
pub const instrument_report: [u8] = embed "../golden/instrument-report.txt"

test "an instrument's exports are fitted within limits, after their preambles" with scenarios {
  files = [File("slow.txt", instrument_slow), File("fast.txt", instrument_fast)]
  limits = "--limits 60C:240C --limits slow.txt=62C:223C"
  expect kinfit("--skip-lines 5 -b linear --noise 1 {limits}", files)
    == CommandResult { exit_code: 0, stdout: instrument_report.utf8_lossy() }
}

const names_in_seconds = "# t (s)\tT (K)\tq\n"

// Runs the command on two sound runs, each after this preamble and then this header.
fn after_skipping(preamble: Str, head: Str) -> CommandResult {
  files = pair(preamble + head + plain_rows, preamble + head + slower_rows)
  kinfit("-b zero --all-rows --skip-lines {preamble.count("\n")}", files)
}

// Blank lines stand in for the preamble, so the line numbers are the same too.
fn expect_same_report(preamble: Str, head: Str) {
  start = "\n".repeat(preamble.count("\n")) + head
  without = kinfit("-b zero --all-rows", pair(start + plain_rows, start + slower_rows))
  expect without.exit_code == 0 and after_skipping(preamble, head) == without
}

test "a skipped preamble changes nothing in the report but line numbers" with scenarios {
  expect_same_report(each("", "\r\n", "q;T;t\n1;2;3\n"), each("", header, "# {header}"))
}

test "rows or units in a preamble change nothing if a header follows" with scenarios {
  expect_same_report(each(names_in_seconds, header + plain_rows), each(header, "# {header}"))
}

test "a preamble with rows or units in it sets its run aside if no header follows" with scenarios {
  expect after_skipping(header + plain_rows, "") == both_set_aside(row_skipped_at(2))
  expect after_skipping(names_in_seconds, "") == both_set_aside(doubt_at(1, "--time-unit"))
}

test "a preamble counts blank lines and comments, and doesn't decide the separator" with scenarios {
  first = "Sample\tresin\n\n# first batch\nSample mass,5.2,mg\n{header}{plain_rows}"
  second = "Sample;resin\nPan;sealed\n\nSample mass,4.9,mg\n{plain_rows}"
  expect kinfit("-b zero --skip-lines 4", pair(first, second)) == repeated("a.csv", "b.csv")
}

test "a preamble doesn't decide the encoding, and a byte order mark may follow it" with scenarios {
  mark = each("", "\u{feff}")
  in_latin1 = concat(["Mass,5200,", [0xb5], "g\n"])
  first = concat([in_latin1, "{mark}Time (s),Température (℃),DSC\n{rows_in_seconds}"])
  expect kinfit("-b zero --skip-lines 1", pair(first, "\u{feff}Mass,5200,µg\n{mark}{plain_rows}"))
    == repeated("a.csv", "b.csv")
}

test "a header with its units on a second line can be skipped" with scenarios {
  preamble = "Sample\tresin\nTime\tTemperature\tHeat Flow\ns\t°C\tW/g\n"
  contents = preamble + rows_in_seconds.replace(",", "\t")
  expect kinfit("-b zero --skip-lines 3 --time-unit s", pair(contents, contents))
    == repeated("a.csv", "b.csv")
}

test "a comment is only read as the header if it comes after the preamble" with scenarios {
  comment = "# Time (s),Temperature (°C),Heat Flow (W/g)\n"
  first = "Sample,resin\n{comment}{plain_rows}"
  second = "Sample,resin\nPan,sealed\n{comment}{rows_in_seconds}"
  expect kinfit("-b zero --skip-lines 2 --time-unit min", pair(first, second))
    == repeated("a.csv", "b.csv")
  expect kinfit("-b zero --skip-lines 2", pair(first, second))
    == set_aside("a.csv", doubt_at(2, "--time-unit"))
}

test "a bad field after a preamble is named by the file's line" with scenarios {
  spoiled = sample_lines + header + plain_rows.replace("140,4", "140,n/a")
  expect kinfit("-b zero --skip-lines 2", pair(spoiled, sample_lines + header + slower_rows))
    == set_aside("a.csv", `line 6: field 3 isn't a number: "n/a"`)
}

test "a preamble that's longer than --skip-lines sets its run aside" with scenarios {
  first = "Sample,resin\nPan,sealed\n{header}{plain_rows}"
  expect kinfit("-b zero --skip-lines 1", pair(first, "Sample,resin\n{header}{slower_rows}"))
    == set_aside("a.csv", "line 2: the header names no time column")
}

test "a file with nothing after its preamble is set aside, as an empty one is" with scenarios {
  contents = each("Run aborted\n", "", "Sample,resin\nRun aborted", sample_lines)
  expect kinfit("-b zero --skip-lines 2", pair(contents, sample_lines + header + plain_rows))
    == set_aside("a.csv", "it has fewer than 3 rows")
}

test "a --skip-lines that reaches into the rows sets its run aside" with scenarios {
  first = "{sample_lines}Range,25,270,C\n{slower_rows}"
  expect kinfit("-b zero --skip-lines 3", pair(first, "{header}-4,60,0\n-2,80,0\n{plain_rows}"))
    == set_aside("b.csv", row_skipped_at(2))
}

test "a --skip-lines that's past the end of a file still finds its rows" with scenarios {
  files = pair("Sample,resin\n{header}{plain_rows}", "Run aborted\n")
  expect kinfit("-b zero --skip-lines 20", files) == refused([
    "a.csv is set aside: {row_skipped_at(3)}",
    "b.csv is set aside: it has fewer than 3 rows",
    "a fit needs two heating rates or more, and has 0",
  ])
}

test "a spoiled row can't be skipped, but numbers above a header can" with scenarios {
  first = "Calibration\n156.6,28.5,1\n{header}{slower_rows}"
  expect kinfit("-b zero --skip-lines 2", pair(first, "{header}#N/A,80,0\n{plain_rows}"))
    == set_aside("b.csv", row_skipped_at(2))
}

// What may stand above a file's rows. The last five have numbers, but aren't rows.
table Lead  | fields: Str {
  blank     | ""
  names     | "Time,Temp,DSC"
  remark    | "# 1,2,3"
  mass      | "Mass,5.2"
  with_unit | "Mass,5.2,mg"
  last_only | "Pan,Al,40"
  four_wide | "Range,25,270,10"
}

data BadField { row: Position, column: Column, is_missing: Bool }
type Position = Int where 0 <= it < 6
type Column = Int where 0 <= it < 3
type Overshoot = Int where 0 <= it <= 8

// Both files are the same, so they're a repeat if they're accepted, and nothing has to be fitted.
test "whatever --skip-lines is, no row is lost, and no bad field goes unnoticed" (
  leads: List<Lead>,
  bad: BadField?,
  overshoot: Overshoot,
) with scenarios {
  between = each(",", ";", "\t", " ")
  var rows = plain_rows.lines().map(row => row.split(',').map(field => Text(field)))
  if bad is some(it) {
    // Between spaces, a missing field can't be told from a shorter line.
    rows[it.row][it.column] = if it.is_missing and between != " " { "" } else { "#N/A" }
  }

  lines = leads.map(lead => lead.fields.replace(",", between)) + rows.map(row => row.join(between))
  contents = lines.join("\r\n")
  reason: Text? = if overshoot > 0 {
    row_skipped_at(leads.size + 1)
  } else {
    bad.map(it => "line {leads.size + it.row + 1}: field {it.column + 1} is")
  }

  outcome = kinfit("-b zero --skip-lines {leads.size + overshoot}", pair(contents, contents))
  if reason is some(text) {
    expect outcome.exit_code == 2 and outcome.stderr.contains("a.csv is set aside: {text}")
  } else {
    expect outcome == repeated("a.csv", "b.csv")
  }
}
