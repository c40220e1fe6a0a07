// Reads the text that a calorimeter exports.
import ./columns { Columns, Units }
import ./rejection { Rejection }

// One row of an export. The heat flow's unit doesn't matter, since it cancels in the conversion.
pub data Sample { line: Int, seconds: F64, kelvin: F64, heat_flow: F64 }

// A line that is neither blank nor a comment.
data Row { line: Int, text: Str }

// A line of tabs isn't blank, since it's a row whose fields are all missing. A comment needs the
// space, or a row that begins with a spreadsheet's #N/A would be skipped.
fn is_row(text: Str) -> Bool {
  not (text.trim_chars(" ").is_empty() or text == "#" or text.starts_with("# "))
}

fn rows_of(lines: [Str]) -> List<Row> {
  claim every index, text in lines {
    if is_row(text) {
      any row in result { row.line == index + 1 and row.text == text }
    }
  }

  var rows = List<Row>()
  for index, text in lines {
    if is_row(text) { rows.push(Row { line: index + 1, text }) }
  }

  rows
}

type Separator = tab | semicolon | comma | spaces

// A comma comes after the others so that a decimal comma is reported, and doesn't split a number.
fn separator_of(row: Str) -> Separator {
  if row.has('\t') { return :tab }
  if row.has(';') { return :semicolon }
  if row.has(',') { :comma } else { :spaces }
}

const padding = ascii_set(" \t\"")

fn Separator.fields(self, row: Str) -> List<Str> {
  parts = match self {
    :tab => row.split('\t').list()
    :semicolon => row.split(';').list()
    :comma => row.split(',').list()
    :spaces => row.words().list()
  }

  parts.map(part => part.trim_chars(padding))
}

spec fn are_numbers(fields: [Str]) -> Bool {
  every field in fields { not field.is_empty() and field.to_float() is not none }
}

fn read_numbers(fields: [Str], width: Size, line: Int) -> List<F64> {
  claim succeeds == (fields.size == width and are_numbers(fields))
  claim if succeeds { result.size == width }

  var numbers = List<F64>()
  for index in 0..width {
    if index >= fields.size or fields[index].is_empty() {
      fail Rejection.missing_field(line, index + 1)
    }

    field = fields[index]
    numbers.push(field.to_float() else fail Rejection.not_a_number(line, index + 1, field))
  }

  if fields.size > width { fail Rejection.extra_field(line, width) }
  numbers
}

// Instruments often write their degree signs in Latin-1.
pub fn decode(contents: [u8]) -> Text {
  if contents.utf8() is some(text) { text } else { Text.from_latin1(contents) }
}

fn read_sample(fields: [Str], layout: Columns, line: Int) -> Sample {
  claim if succeeds { result.line == line and are_numbers(fields) }

  numbers = read_numbers(fields, layout.width, line)
  Sample {
    line,
    seconds: numbers[layout.time] * layout.units.time.seconds,
    kelvin: numbers[layout.temperature] + layout.units.temperature.zero_in_kelvin,
    heat_flow: numbers[layout.heat_flow],
  }
}

// The first row is a header if it has no number in it. It then has to name the columns, so a
// spoiled row can't pass for one.
pub fn parse(text: Str, assumed: Units) -> List<Sample> {
  // Every row becomes a sample with its line's number, apart from a first one that's a header.
  spec all_rows = rows_of(text.lines())
  claim if succeeds {
    result.size == all_rows.size or result.size == all_rows.size - 1
  }

  claim if succeeds {
    every i, sample in result {
      row = all_rows[all_rows.size - result.size + i]
      sample.line == row.line and are_numbers(separator_of(all_rows[0].text).fields(row.text))
    }
  }

  rows = rows_of(text.lines())
  first = rows.first() else return []
  separator = separator_of(first.text)
  names = separator.fields(first.text)
  has_header = names.all(name => name.to_float() is none)
  layout = if has_header {
    columns.from_header(names, first.line, assumed)
  } else {
    columns.without_header(assumed)
  }

  body = if has_header { rows[1..] } else { rows[..] }
  body.map(row => read_sample(separator.fields(row.text), layout, row.line))
}
