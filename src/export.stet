// Reads the text that a calorimeter exports into samples, and names the first fault in it.
import ./columns { Columns }
import ./doubts { check_units, leaves_no_doubt, names_first_doubt }
import ./preamble { Parts, check_preamble, looks_like_row, names_first_skipped_row }
import ./rejection { Rejection }
import ./rows { Row, Separator, fields_of, has_no_number, is_header, separator_of, table_of }
import ./sample { Sample }
import ./units { Units }

spec fn are_numbers(fields: [Str]) -> Bool {
  every field in fields { not field.is_empty() and field.to_float() is not none }
}

spec fn is_bad_field_on(reason: Rejection, line: Int) -> Bool {
  reason is :missing_field(at, _) | :not_a_number(at, _, _) | :extra_field(at, _) and at == line
}

fn read_numbers(fields: [Str], width: Size, line: Int) -> List<F64> {
  claim succeeds == (fields.size == width and are_numbers(fields))
  claim if succeeds { result.size == width }
  claim if succeeds {
    every i, number in result { identical(fields[i].to_float(), some(number)) }
  }

  claim if fails reason { is_bad_field_on(reason, line) }

  var numbers = List<F64>()
  for index in 0..width {
    if index >= fields.size or fields[index].is_empty() {
      fail Rejection.missing_field(line, index + 1)
    }

    field = fields[index]
    numbers.push(field.to_float() else fail Rejection.not_a_number(line, index + 1, field))
  }

  if fields.size > width { fail Rejection.extra_field(line, width) }
  numbers
}

spec fn is_sound(fields: [Str], layout: Columns) -> Bool {
  fields.size == layout.width and are_numbers(fields)
}

// The factors are written out, so that a slip in the tables of units can't pass.
spec fn has_numbers_of(sample: Sample, fields: [Str], layout: Columns) -> Bool {
  factor = if layout.units.time is some(:s) { 1.0 } else { 60.0 }
  offset = if layout.units.temperature is some(:kelvin) { 0.0 } else { 273.15 }
  is_sound(fields, layout)
    and fields[layout.time].to_float() is some(time)
    and fields[layout.temperature].to_float() is some(temperature)
    and fields[layout.heat_flow].to_float() is some(heat_flow)
    and identical(sample.seconds, time * factor)
    and identical(sample.kelvin, temperature + offset)
    and identical(sample.heat_flow, heat_flow)
}

fn read_sample(fields: [Str], layout: Columns, line: Int) -> Sample {
  claim succeeds == is_sound(fields, layout)
  claim if succeeds {
    result.line == line and has_numbers_of(result, fields, layout)
  }

  claim if fails reason { is_bad_field_on(reason, line) }

  numbers = read_numbers(fields, layout.width, line)
  Sample {
    line,
    seconds: layout.units.to_seconds(numbers[layout.time]),
    kelvin: layout.units.to_kelvin(numbers[layout.temperature]),
    heat_flow: numbers[layout.heat_flow],
  }
}

spec fn names_first_bad_row(
  reason: Rejection,
  rows: [Row],
  separator: Separator,
  layout: Columns,
) -> Bool {
  any i, bad in rows {
    is_bad_field_on(reason, bad.line)
      and not is_sound(separator.fields(bad.text), layout)
      and every j in 0..i { is_sound(separator.fields(rows[j].text), layout) }
  }
}

fn read_samples(rows: [Row], separator: Separator, layout: Columns) -> List<Sample> {
  claim if succeeds { result.size == rows.size }
  claim if succeeds {
    every i, row in rows {
      result[i].line == row.line and has_numbers_of(result[i], separator.fields(row.text), layout)
    }
  }

  claim if fails reason { names_first_bad_row(reason, rows, separator, layout) }

  rows.map(row => read_sample(separator.fields(row.text), layout, row.line))
}

spec fn layout_of(first: Row, given: Units) -> Columns fails Rejection {
  if is_header(first) {
    columns.from_header(fields_of(first, first), first.line, given)
  } else {
    Columns { width: 3, time: 0, temperature: 1, heat_flow: 2, units: given }
  }
}

// The first row is a header if it has no number in it. It then has to name the columns, so a
// spoiled row can't pass for one.
pub fn parse(file: Parts, given: Units) -> List<Sample> {
  spec all_lines = file.preamble.lines() + file.rest.lines()
  spec all_rows = table_of(all_lines, file.preamble.lines().size)
  spec data_rows = if all_rows.size > 0 and is_header(all_rows[0]) {
    all_rows[1..]
  } else {
    all_rows
  }

  // Unless a header follows it, a row in the preamble rejects the run, and the first is named.
  spec skips_a_row = not (all_rows.size > 0 and is_header(all_rows[0]))
    and any line in file.preamble.lines() { looks_like_row(line, all_rows.first()) }
  claim if skips_a_row {
    fails reason and names_first_skipped_row(reason, file.preamble.lines(), all_rows.first())
  }

  // Every row but a header becomes a sample, with its own line and numbers.
  claim if succeeds { result.size == data_rows.size }
  claim if succeeds and all_rows.size > 0 {
    layout_of(all_rows[0], given) returns layout and every i, row in data_rows {
      result[i].line == row.line and has_numbers_of(result[i], fields_of(row, all_rows[0]), layout)
    }
  }

  // No line above the first row of numbers states seconds or kelvins that would be ignored.
  spec above = if data_rows.size > 0 { all_lines[..data_rows[0].line - 1] } else { [] }
  claim if succeeds and all_rows.size > 0 {
    layout_of(all_rows[0], given) returns layout
      and leaves_no_doubt(above, separator_of(all_rows[0].text), layout.units)
  }

  // With a sound preamble and header, a file is only rejected for a bad row or a unit in doubt.
  claim if fails reason and not skips_a_row and layout_of(all_rows[0], given) returns layout {
    names_first_bad_row(reason, data_rows, separator_of(all_rows[0].text), layout)
      or names_first_doubt(reason, above, separator_of(all_rows[0].text), layout.units)
  }

  skipped = file.preamble.lines()
  lines = skipped + file.rest.lines()
  rows = table_of(lines, skipped.size)
  has_header = rows.size > 0 and has_no_number(rows[0])
  if not has_header { check_preamble(skipped, rows.first()) }

  first = rows.first() else return []
  separator = separator_of(first.text)
  layout = if has_header {
    columns.from_header(separator.fields(first.text), first.line, given)
  } else {
    columns.without_header(given)
  }

  body = if has_header { rows[1..] } else { rows[..] }
  samples = read_samples(body, separator, layout)
  if body.first() is some(row) { check_units(lines[..row.line - 1], separator, layout.units) }
  samples
}
