// Searches the lines above a file's rows for a unit that would otherwise be ignored.
import unicode
import ./columns { normalized }
import ./rejection { Rejection }
import ./rows { Separator, separator_of }
import ./units { Dimension, TemperatureUnit, TimeUnit, Units, spells }

const marks = ascii_set(" \t\"'#.")

// A unit is still alone in quotes, after a comment's #, or with the marks of °K and sec.
fn is_just_unit(text: Str, spellings: Str) -> Bool {
  spells(unicode.lower(normalized(text).trim_chars(marks).trim_prefix("°")), spellings)
}

const opening_brackets = ascii_set("([\{")
const closing_brackets = ascii_set(")]}")

fn has_unit_in_brackets(text: Str, spellings: Str) -> Bool {
  normalized(text).split_in(opening_brackets)[1..].any(rest => {
    rest.find_in(closing_brackets) is some(end) and is_just_unit(rest[..end], spellings)
  })
}

// A line above the rows may have a separator of its own. But spaces only separate its fields if
// they do the rows', or any remark about 500 K would count.
fn states_unit(text: Str, separator: Separator, spellings: Str) -> Bool {
  own = separator_of(text)
  has_unit_in_brackets(text, spellings)
    or separator.fields(text).any(field => is_just_unit(field, spellings))
    or (own != :spaces and own.fields(text).any(field => is_just_unit(field, spellings)))
}

fn raises_doubt(text: Str, separator: Separator, units: Units, dimension: Dimension) -> Bool {
  units.is_assumed(dimension) and states_unit(text, separator, dimension.si_spellings)
}

// Each dimension is written out, so that a slip in their table can't pass.
spec fn is_in_doubt(dimension: Dimension, text: Str, separator: Separator, units: Units) -> Bool {
  match dimension {
    :time => units.time is none and states_unit(text, separator, TimeUnit.s.spellings)
    :temperature =>
      units.temperature is none and states_unit(text, separator, TemperatureUnit.kelvin.spellings)
  }
}

pub spec fn leaves_no_doubt(lines: [Str], separator: Separator, units: Units) -> Bool {
  every text in lines {
    not is_in_doubt(:time, text, separator, units)
      and not is_in_doubt(:temperature, text, separator, units)
  }
}

// The reason names the first line that puts the time's unit in doubt, or else the temperature's.
pub spec fn names_first_doubt(
  reason: Rejection,
  lines: [Str],
  separator: Separator,
  units: Units,
) -> Bool {
  reason is :units_in_doubt(line, dimension)
    and 1 <= line <= lines.size
    and is_in_doubt(dimension, lines[line - 1], separator, units)
    and (every i in 0..line - 1 { not is_in_doubt(dimension, lines[i], separator, units) })
    and (dimension is :time
      or every text in lines { not is_in_doubt(:time, text, separator, units) })
}

// `lines` are all those above a file's first row of numbers.
pub fn check_units(lines: [Str], separator: Separator, units: Units) {
  claim succeeds == leaves_no_doubt(lines, separator, units)
  claim if fails reason { names_first_doubt(reason, lines, separator, units) }

  for dimension in Dimension.all {
    if lines.find_where(text => raises_doubt(text, separator, units, dimension)) is some(index) {
      fail Rejection.units_in_doubt(index + 1, dimension)
    }
  }
}
