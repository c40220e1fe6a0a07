// Works out which column of an export holds what, and in which unit.
import unicode
import ./rejection { Rejection }
import ./units { Dimension, Units }

// How many fields a row has, and the positions of the three that are used.
pub data Columns { width: Size, time: Size, temperature: Size, heat_flow: Size, units: Units }
  where time < width and temperature < width and heat_flow < width

pub fn without_header(units: Units) -> Columns {
  Columns { width: 3, time: 0, temperature: 1, heat_flow: 2, units }
}

// Chinese and Japanese have no spaces, so a word also ends where their letters meet cased ones.
type CharKind = cased_letter | uncased_letter | other

fn kind_of(c: Char) -> CharKind {
  if not unicode.is_letter(c) { return :other }
  if unicode.category(c) is :other_letter { :uncased_letter } else { :cased_letter }
}

// º is typed for a degree sign, and Â° and ø are those of UTF-8 and DOS, taken for Latin-1.
const look_alikes = [("º", "°"), ("Â°", "°"), ("ø", "°"), ("∆", "Δ")]

pub fn normalized(name: Str) -> Text {
  var text = Text(name)
  for (written, meant) in look_alikes { text = text.replace(written, meant) }
  unicode.nfkc(text)
}

// Returns the words of a column's name in any alphabet, so "Temp./℃" has "Temp" and "C".
fn words_of(name: Str) -> List<Text> {
  chars = normalized(name).char_list()
  chars.chunks_by(kind_of).filter(run => kind_of(run[0]) != :other).map(run => Text.from_chars(run))
}

// The symbols t and T differ only in their case.
fn means_time(word: Str) -> Bool { word == "t" or word.lower_ascii() == "time" }

fn means_temperature(word: Str) -> Bool { word == "T" or word.lower_ascii().starts_with("temp") }

fn means(word: Str, dimension: Dimension) -> Bool {
  match dimension {
    :time => means_time(word)
    :temperature => means_temperature(word)
  }
}

fn names_heat_flow(words: [Text]) -> Bool {
  words.join("").lower_ascii().contains("heatflow")
    or words.any(word => word.lower_ascii() is "dsc" | "hf" | "q")
}

pub fn names_every_quantity(text: Str) -> Bool {
  words = words_of(text)
  words.any(word => means_time(word))
    and words.any(word => means_temperature(word))
    and names_heat_flow(words)
}

// Each comes before those that it begins with.
const temperature_names = ["temperature", "température", "temperatura", "temperatur", "temp"]

// A unit is the last word of a name, unless that word is the quantity itself. A word that only
// begins with the temperature's name, such as TempK, has its unit in the rest.
fn unit_word(words: [Text], dimension: Dimension) -> Text? {
  last = try words.last()
  word = unicode.lower(last)
  if not means(last, dimension) { return word }

  name = try temperature_names.first_where(name => word.starts_with(name))
  if word == name { none } else { Text(word.trim_prefix(name)) }
}

// Words have no digits, so this is what keeps "Time (10^3 s)" from being read as seconds.
fn has_number_in_unit(name: Str) -> Bool {
  chars = unicode.nfkc(name).char_list()
  opening = chars.find_where(c => c is '(' | '[' | '/') else return false
  chars[opening..].any(c => unicode.is_digit(c))
}

// Returns the units with the one that this column's name states, if it states any. Returns none if
// that unit isn't known.
fn with_unit_of(name: Str, dimension: Dimension, units: Units) -> Units? {
  if has_number_in_unit(name) { return none }
  word = unit_word(words_of(name), dimension) else return units
  units.with_unit(dimension, word)
}

fn only_column(
  names: [List<Text>],
  line: Int,
  quantity: Str,
  is_match: fn([Text]) -> Bool,
) -> Size {
  claim if succeeds {
    every i, name in names { is_match(name) == (i == result) }
  }

  if names.count(name => is_match(name)) > 1 { fail Rejection.repeated_column(line, quantity) }
  names.find_where(name => is_match(name)) else fail Rejection.missing_column(line, quantity)
}

// Reads a header. A unit that it states takes the place of the one that an option gave.
pub fn from_header(names: [Str], line: Int, given: Units) -> Columns {
  // Each quantity's column is the only one that names it.
  claim if succeeds { result.width == names.size }
  claim if succeeds {
    every i, name in names {
      (i == result.time) == words_of(name).any(word => means_time(word))
        and (i == result.temperature) == words_of(name).any(word => means_temperature(word))
        and (i == result.heat_flow) == names_heat_flow(words_of(name))
    }
  }

  words = names.map(words_of)
  time = only_column(words, line, "time", name => name.any(word => means_time(word)))
  temperature =
    only_column(words, line, "temperature", name => name.any(word => means_temperature(word)))
  heat_flow = only_column(words, line, "heat flow", name => names_heat_flow(name))
  if time == temperature or time == heat_flow or temperature == heat_flow {
    fail Rejection.shared_column(line)
  }

  var units = given
  for (dimension, name) in [
    (Dimension.time, names[time]),
    (Dimension.temperature, names[temperature]),
  ] {
    units = with_unit_of(name, dimension, units) else fail Rejection.unknown_unit(line, name)
  }

  Columns { width: names.size, time, temperature, heat_flow, units }
}
