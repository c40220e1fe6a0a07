// Cuts off the lines that --skip-lines counts, and checks that no row is among them.
import ./rejection { Rejection }
import ./rows { Row, is_row, separator_of }

pub type LineCount = Int where it >= 0, "has to be 0 or more"

spec fn line_ends(bytes: [u8]) -> Int { bytes.count(byte => byte == '\n') }

spec fn is_whole_lines(bytes: [u8]) -> Bool { bytes.is_empty() or bytes[bytes.size - 1] == '\n' }

// Returns what follows the first `skipped` lines. It takes bytes, so that a preamble in Latin-1
// doesn't decide the encoding of the rest.
fn after_preamble(contents: [u8], skipped: LineCount) -> [u8] {
  spec start = contents.size - result.size

  // Only the beginning is cut off, and without a preamble nothing is.
  claim start >= 0 and result == contents[start..]
  claim if skipped == 0 { result == contents }

  // What's cut off is just that many whole lines, or else all of a file that has fewer.
  claim if line_ends(contents) >= skipped {
    line_ends(contents[..start]) == skipped and (start == 0 or contents[start - 1] == '\n')
  } else {
    result.is_empty()
  }

  var rest = contents
  for _ in 0..skipped {
    end = rest.find('\n') else return []
    rest = rest[end + 1..]
  }

  rest
}

// Whatever a preamble says, none of it is left in the rest, and nothing after it is lost.
pub proof fn preamble_leaves_no_trace(preamble: [u8], rest: [u8], skipped: LineCount) {
  require preamble.size + rest.size <= Size.max_items()
  require line_ends(preamble) == skipped
  require preamble.is_empty() or preamble[preamble.size - 1] == '\n'
  claim after_preamble(preamble + rest, skipped) == rest
}

// Instruments often write their degree signs in Latin-1.
fn decode(contents: [u8]) -> Text {
  claim line_ends(result.bytes) == line_ends(contents)
  claim if is_whole_lines(contents) { is_whole_lines(result.bytes) }

  if contents.utf8() is some(text) { text } else { Text.from_latin1(contents) }
}

// A file's text. Its lines are those of the preamble, and then those of the rest.
pub data Parts { preamble: Text = "", rest: Text }

pub fn split(contents: [u8], skipped: LineCount) -> Parts {
  spec after = after_preamble(contents, skipped)
  claim result.preamble == decode(contents[..contents.size - after.size])
  claim result.rest == decode(after)

  // Decoding neither adds a line nor loses one, so the rest keeps the file's line numbers.
  claim if line_ends(contents) >= skipped { result.preamble.lines().size == skipped }

  rest = after_preamble(contents, skipped)
  preamble = decode(contents[..contents.size - rest.size])
  Parts { preamble, rest: decode(rest) }
}

// A row may have a bad field, so it's known by its first number, or else by its other two. If no
// row is left to give the separator, the line's own is used.
pub fn looks_like_row(text: Str, first: Row?) -> Bool {
  fields = separator_of(first?.text else text).fields(text)
  is_number = fields.map(field => field.to_float() is not none)
  is_row(text) and is_number is [true, ..] | [_, true, true]
}

pub spec fn names_first_skipped_row(reason: Rejection, lines: [Str], first: Row?) -> Bool {
  reason is :row_skipped(line)
    and 1 <= line <= lines.size
    and looks_like_row(lines[line - 1], first)
    and every i in 0..line - 1 { not looks_like_row(lines[i], first) }
}

pub fn check_preamble(lines: [Str], first: Row?) {
  claim succeeds == every text in lines { not looks_like_row(text, first) }
  claim if fails reason { names_first_skipped_row(reason, lines, first) }

  if lines.find_where(text => looks_like_row(text, first)) is some(index) {
    fail Rejection.row_skipped(index + 1)
  }
}
