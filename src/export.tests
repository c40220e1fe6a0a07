test "columns may be separated by commas, semicolons, tabs or spaces" {
  row = each("2,0,-1.5", " 2 ; 0 ; -1.5", "2\t0\t-15e-1", "  2   0  -1.5 ", `"2","0","-1.5"`)
  expect parse(row) == [Sample { line: 1, seconds: 120.0, kelvin: 273.15, heat_flow: -1.5 }]
}

test "blank lines and comments aren't rows, but they count as lines" {
  expect parse("\u{feff}# resin\r\n0,20,0\r\n\r\n1,30,0").map(sample => sample.line) == [2, 4]
  expect parse("").is_empty()
}

test "a missing field rejects the run" {
  expect parse("0,20,0\n1,,0") fails Rejection.missing_field(2, 2)
  expect parse("0,20,0\n1,30") fails Rejection.missing_field(2, 3)
  expect parse("0,20,0\n,,") fails Rejection.missing_field(2, 1)
  expect parse("0\t20\t0\n\t30\t0") fails Rejection.missing_field(2, 1)
  expect parse("0\t20\t0\n\t\t") fails Rejection.missing_field(2, 1)
}

test "a field that isn't a finite number rejects the run" {
  field = each("n/a", "NaN", "inf", "1e999", "1,5", "3 mW")
  expect parse("0;20;0\n\n1;30;{field}") fails Rejection.not_a_number(3, 3, field)
}

expect parse("0,20,0\n1,30,0,5") fails Rejection.extra_field(2, 3)
expect decode([0xb0, 'C']) == "°C" and decode("°C") == "°C"

type Position = Int where 0 <= it < 12

test "whichever field is spoiled, its line is named" (position: Position, is_blank: Bool) {
  var fields: List<Text> = List.filled(12, "1.5")
  fields[position] = if is_blank { "" } else { "x" }
  text = fields.chunks(3).map(row => row.join(",")).join("\n")
  line = position / 3 + 1
  field = position % 3 + 1
  if is_blank {
    expect parse(text) fails Rejection.missing_field(line, field)
  } else {
    expect parse(text) fails Rejection.not_a_number(line, field, "x")
  }
}
