// Reads the text that a calorimeter exports.
import ./rejection { Rejection }

// One row of an export. The heat flow's unit doesn't matter, since it cancels in the conversion.
pub data Sample { line: Int, seconds: F64, kelvin: F64, heat_flow: F64 }

const zero_celsius = 273.15

// A line that is neither blank nor a comment.
data Row { line: Int, text: Str }

// A line of tabs isn't blank, since it's a row whose fields are all missing.
fn is_row(text: Str) -> Bool {
  not text.trim_chars(" ").is_empty() and not text.starts_with("#")
}

fn rows_of(lines: [Str]) -> List<Row> {
  var rows = List<Row>()
  for index, text in lines {
    if is_row(text) { rows.push(Row { line: index + 1, text }) }
  }

  rows
}

type Separator = tab | semicolon | comma | spaces

// A comma comes after the others so that a decimal comma is reported, and doesn't split a number.
fn separator_of(row: Str) -> Separator {
  if row.has('\t') { return :tab }
  if row.has(';') { return :semicolon }
  if row.has(',') { :comma } else { :spaces }
}

const padding = ascii_set(" \t\"")

fn Separator.fields(self, row: Str) -> List<Str> {
  parts = match self {
    :tab => row.split('\t').list()
    :semicolon => row.split(';').list()
    :comma => row.split(',').list()
    :spaces => row.words().list()
  }

  parts.map(part => part.trim_chars(padding))
}

fn read_numbers(fields: [Str], width: Size, line: Int) -> List<F64> {
  var numbers = List<F64>()
  for index in 0..width {
    if index >= fields.size or fields[index].is_empty() {
      fail Rejection.missing_field(line, index + 1)
    }

    field = fields[index]
    numbers.push(field.to_float() else fail Rejection.not_a_number(line, index + 1, field))
  }

  if fields.size > width { fail Rejection.extra_field(line, width) }
  numbers
}

// Instruments often write their degree signs in Latin-1.
pub fn decode(contents: [u8]) -> Text {
  if contents.utf8() is some(text) { text } else { Text.from_latin1(contents) }
}

pub fn parse(text: Str) -> List<Sample> {
  rows = rows_of(text.lines())
  first = rows.first() else return []
  separator = separator_of(first.text)
  rows.map(row => {
    numbers = read_numbers(separator.fields(row.text), 3, row.line)
    Sample {
      line: row.line,
      seconds: numbers[0] * 60.0,
      kelvin: numbers[1] + zero_celsius,
      heat_flow: numbers[2],
    }
  })
}
