// The reasons for which a run is set aside. Lines and fields are counted from 1.
import printf
import ./numbers { rough_text, value_text }
import ./units { Dimension }

pub type Rejection =
  | unreadable(reason: Text)
  | row_skipped(line: Int)
  | missing_column(line: Int, quantity: Text)
  | repeated_column(line: Int, quantity: Text)
  | shared_column(line: Int)
  | unknown_unit(line: Int, column: Text)
  | missing_field(line: Int, field: Int)
  | not_a_number(line: Int, field: Int, found: Text)
  | extra_field(line: Int, expected: Int)
  | units_in_doubt(line: Int, dimension: Dimension)
  | misses_limits
  | too_few_rows(needed: Int)
  | below_absolute_zero(line: Int)
  | time_goes_back(line: Int)
  | no_time_passes
  | too_large
  | temperature_jumps(line: Int)
  | rate_not_positive(rate: F64)
  | no_ramp
  | ends_too_cool
  | no_peak
  | conversion_decreases(line: Int, amount: F64)
  | conversion_above_one(line: Int, amount: F64)
  | off_baseline(line: Int)
  | stray_heat(heat: F64, median: F64)

pub fn Rejection.message(self) -> Text {
  match self {
    :unreadable(reason) => "it can't be read: {reason}"
    :row_skipped(line) => "line {line}: a row would be skipped"
    :missing_column(line, quantity) => "line {line}: the header names no {quantity} column"
    :repeated_column(line, quantity) => "line {line}: the header names several {quantity} columns"
    :shared_column(line) => "line {line}: the header names two quantities in one column"
    :unknown_unit(line, column) => "line {line}: the unit of \"{column}\" isn't known"
    :missing_field(line, field) => "line {line}: field {field} is missing"
    :not_a_number(line, field, found) => "line {line}: field {field} isn't a number: \"{found}\""
    :extra_field(line, expected) => "line {line}: there are more than {expected} fields"
    :units_in_doubt(line, dimension) =>
      "line {line}: its units are in doubt, so give {dimension.option}"
    :misses_limits => "it doesn't heat through its limits"
    :too_few_rows(needed) => "it has fewer than {needed} rows"
    :below_absolute_zero(line) => "line {line}: the temperature isn't above absolute zero"
    :time_goes_back(line) => "line {line}: the time is earlier than in the row before"
    :no_time_passes => "every row has the same time"
    :too_large => "its numbers are too large to compute with"
    :temperature_jumps(line) => "line {line}: the temperature jumps"
    :rate_not_positive(rate) => "its heating rate, {rough_text(rate)} K/min, isn't positive"
    :no_ramp => "no heating ramp was found, perhaps because it cools"
    :ends_too_cool => "it ends too cool for a linear baseline"
    :no_peak => "there's no net heat between the curve and the baseline"
    :conversion_decreases(line, amount) =>
      "line {line}: the conversion decreases, by {rough_text(amount)}"
    :conversion_above_one(line, amount) =>
      "line {line}: the conversion goes above one, by {rough_text(amount)}"
    :off_baseline(line) => "line {line}: the curve is off its baseline, so the peak may be cut off"
    :stray_heat(heat, median) =>
      "its heat, {value_text(heat)}, is too far from the median, {value_text(median)}"
  }
}

pub fn Rejection.may_be_noise(self) -> Bool {
  self is :conversion_decreases(_, amount) | :conversion_above_one(_, amount) and amount < 0.01
}

// A file that isn't fitted, and why.
pub data SetAside { name: Text, rejection: Rejection }

pub fn SetAside.message(self) -> Text {
  printf.replace_control_chars("{@name} is set aside: {@rejection.message()}")
}
