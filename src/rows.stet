// Tells an export's rows from its other lines, and splits them into fields.
import ./columns

// A line that is neither blank nor a comment, or a header that was written as a comment.
pub data Row { line: Int, text: Str }

// A line of tabs isn't blank, since it's a row whose fields are all missing. A comment needs the
// space, or a row that begins with a spreadsheet's #N/A would be skipped.
pub fn is_row(text: Str) -> Bool {
  not (text.trim_chars(" ").is_empty() or text == "#" or text.starts_with("# "))
}

// `lines` are all of a file's, and the first `skipped` of them are its preamble.
fn rows_of(lines: [Str], skipped: Size) -> List<Row> {
  claim every index in skipped..lines.size {
    if is_row(lines[index]) {
      any row in result { row.line == index + 1 and row.text == lines[index] }
    }
  }

  // There are no other rows, and each comes once, in the file's order.
  claim every row in result {
    skipped < row.line <= lines.size and row.text == lines[row.line - 1] and is_row(row.text)
  }

  claim every i in 1..result.size { result[i - 1].line < result[i].line }

  var rows = List<Row>()
  for index in skipped..lines.size {
    if is_row(lines[index]) { rows.push(Row { line: index + 1, text: lines[index] }) }
  }

  rows
}

pub type Separator = tab | semicolon | comma | spaces

// A comma comes after the others so that a decimal comma is reported, and doesn't split a number.
pub fn separator_of(row: Str) -> Separator {
  if row.has('\t') { return :tab }
  if row.has(';') { return :semicolon }
  if row.has(',') { :comma } else { :spaces }
}

const padding = ascii_set(" \t\"")

pub fn Separator.fields(self, row: Str) -> List<Str> {
  parts = match self {
    :tab => row.split('\t').list()
    :semicolon => row.split(';').list()
    :comma => row.split(',').list()
    :spaces => row.words().list()
  }

  parts.map(part => part.trim_chars(padding))
}

// A file's first row decides its separator.
pub spec fn fields_of(row: Row, first: Row) -> [Str] {
  claim every field in result { field.size <= Size.max_items() }

  separator_of(first.text).fields(row.text)
}

pub spec fn is_header(first: Row) -> Bool {
  every field in fields_of(first, first) { field.to_float() is none }
}

pub fn has_no_number(row: Row) -> Bool {
  claim result == is_header(row)

  separator_of(row.text).fields(row.text).all(field => field.to_float() is none)
}

// Returns the rows after the first `skipped` lines. If they have no header, they're led by the last
// comment between the preamble and them that names every quantity, without its #.
pub fn table_of(lines: [Str], skipped: Size) -> List<Row> {
  spec written = rows_of(lines, skipped)
  spec has_header_in_comment = written.size > 0
    and not is_header(written[0])
    and any i in skipped..written[0].line - 1 { columns.names_every_quantity(lines[i]) }

  claim if not has_header_in_comment { result == written }
  claim if has_header_in_comment {
    result.size == written.size + 1
      and result[1..] == written
      and skipped < result[0].line < written[0].line
      and result[0].text == lines[result[0].line - 1].trim_prefix("#")
      and columns.names_every_quantity(lines[result[0].line - 1])
      and every i in result[0].line..written[0].line - 1 {
        not columns.names_every_quantity(lines[i])
      }
  }

  var rows = rows_of(lines, skipped)
  if rows.is_empty() or has_no_number(rows[0]) { return rows }

  leading = lines[skipped..rows[0].line - 1]
  if leading.find_last_where(text => columns.names_every_quantity(text)) is some(offset) {
    index = skipped + offset
    rows.insert(0, Row { line: index + 1, text: lines[index].trim_prefix("#") })
  }

  rows
}
