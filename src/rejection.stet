// The reasons for which a run is set aside. Lines and fields are counted from 1.

pub type Rejection =
  | unreadable(reason: Text)
  | missing_column(line: Int, quantity: Text)
  | shared_column(line: Int)
  | unknown_unit(line: Int, column: Text)
  | missing_field(line: Int, field: Int)
  | not_a_number(line: Int, field: Int, found: Text)
  | extra_field(line: Int, expected: Int)

pub fn Rejection.message(self) -> Text {
  match self {
    :unreadable(reason) => "it can't be read: {reason}"
    :missing_column(line, quantity) => "line {line}: the header names no {quantity} column"
    :shared_column(line) => "line {line}: the header names two quantities in one column"
    :unknown_unit(line, column) => "line {line}: the unit of \"{column}\" isn't known"
    :missing_field(line, field) => "line {line}: field {field} is missing"
    :not_a_number(line, field, found) => "line {line}: field {field} isn't a number: \"{found}\""
    :extra_field(line, expected) => "line {line}: there are more than {expected} fields"
  }
}
