// Reasons that several tests expect, written out apart from the program's own.

pub fn cut_off_at(line: Int) -> Text {
  "line {line}: the curve is off its baseline, so the peak may be cut off"
}

pub fn jump_reason(line: Int) -> Text { "line {line}: the temperature jumps" }

pub fn doubt_at(line: Int, option: Str) -> Text {
  "line {line}: its units are in doubt, so give {option}"
}
