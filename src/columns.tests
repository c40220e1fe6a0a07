import unicode

const si = Units { time: :s, temperature: :kelvin }
const usual = Units { time: :min, temperature: :celsius }

fn header(names: Str) -> Columns { from_header(names.split(',').list(), 1, Units {}) }

test "columns are found by their names, in any order" {
  expect header("time,temperature,heat_flow") == without_header(Units {})
  expect header("t,T,q") == without_header(Units {})
  expect header("Index,DSC/(mW/mg),Temp./°C,Time/min")
    == Columns { width: 4, time: 3, temperature: 2, heat_flow: 1, units: usual }
}

test "a header's units take the place of the given ones" {
  expect header("Time (s),Sample Temperature [K],Heat Flow (W/g)").units == si
  expect from_header(["time_min", "temp_degC", "HF"], 1, si).units == usual
  expect from_header(["Time", "Temperature", "HeatFlow"], 1, si).units == si
}

test "a difference in temperature isn't the temperature" {
  expect header("time,{each("Δ", "∆", "d")}T (K),temp,dsc").temperature == 2
}

test "a header that leaves a doubt is rejected" {
  expect header("time,temperature,mass") fails Rejection.missing_column(1, "heat flow")
  expect header("time,T (K),temp,dsc") fails Rejection.repeated_column(1, "temperature")
  expect header("time (ms),temp,dsc") fails Rejection.unknown_unit(1, "time (ms)")
  expect header("time,temp (°F),dsc") fails Rejection.unknown_unit(1, "temp (°F)")
  expect header("time temp dsc") fails Rejection.shared_column(1)
}

// Returns the units that these names are read in, or none if they're rejected.
fn units_of(time: Str, temperature: Str, given: Units) -> Units? {
  some(from_header([time, temperature, "DSC"], 1, given).units) catch _ { none }
}

// Latin-1, Greek, Cyrillic, kana, Chinese and Korean. º and ø are left out, as degree signs.
fn foreign_letters() -> List<Char> {
  blocks = [(0xa0, 0x100), (0x386, 0x500), (0x3041, 0x3097), (0x7900, 0x7a00), (0xcd00, 0xce00)]
  codes = blocks.flat_map(((from, to)) => List.filled_by(to - from, i => u32(from + i)))
  codes.filter_map(code => Char.of(code)).filter(c => unicode.is_letter(c) and c is not 'º' | 'ø')
}

test "in any alphabet, the options have no say over a unit that's stated" {
  (opening, closing) = each((" (", ")"), ("/", ""), ("_", ""), ("（", "）"))
  symbols: List<Char> = ['℃', '℉', '\u{212a}', '㎳', 'ｓ']
  for unit in foreign_letters() + symbols {
    stated = "{opening}{unit}{closing}"
    expect units_of("t{stated}", "T (K)", si) == units_of("t{stated}", "T (K)", Units {})
    expect units_of("t (s)", "T{stated}", si) == units_of("t (s)", "T{stated}", Units {})
  }
}

test "one more letter makes it another unit, or another quantity" {
  for c in foreign_letters().filter(c => unicode.is_upper(c) or unicode.is_lower(c)) {
    expect header("t ({c}s),T,q") fails Rejection.unknown_unit(1, _)
    expect header("t,T ({c}K),q") fails Rejection.unknown_unit(1, _)
    expect header("{c}t,T,q") fails Rejection.missing_column(1, "time")
    expect header("t,{c}T,q") fails Rejection.missing_column(1, "temperature")
    expect header("t,T,{c}q") fails Rejection.missing_column(1, "heat flow")
  }
}

// The last three are what a degree sign becomes when a file's encoding is mistaken.
test "a degree sign is read however it's written" {
  unit = each("℃", "°C", "ºC", "˚C", "øC", "Â°C", "\u{fffd}C")
  name = each("T ({unit})", "T{unit}", "Temp{unit}", "温度T/{unit}")
  expect units_of("t (min)", name, si) == usual
}

test "the temperature's unit is read the same with or without a space before it" (given: Units) {
  name = each("Temp", "temp", "TEMP", "Temperature", "Température", "Temperatur", "Temperatura")
  expect units_of("t", name, given) == given

  for unit in ["C", "c", "DegC", "Celsius", "K", "k", "Kelvin", "F", "f", "DegF", "R", "mK"] {
    expect units_of("t", "{name}{unit}", given) == units_of("t", "{name} {unit}", given)
  }
}

fn with_number(parts: [Str], at: Int, number: Str) -> Text {
  "{parts[..at].join("")}{number}{parts[at..].join("")}"
}

test "a number is a label before a unit's bracket or slash, and spoils the unit after it" {
  (opening, closing) = each(("(", ")"), ("[", "]"), ("/", ""), ("（", "）"))
  number = each("0", "9", "10^3", "0.001", "²", "１", "٣")
  (time_unit, temperature_unit, units) = each(("s", "K", si), ("", "", Units {}))
  for at in 1..=4 {
    time = with_number(["Time ", opening, time_unit, closing], at, number)
    temperature = with_number(["T ", opening, temperature_unit, closing], at, number)
    if at == 1 {
      expect units_of(time, temperature, Units {}) == units
    } else {
      expect header("{time},T,q") fails Rejection.unknown_unit(1, time)
      expect header("t,{temperature},q") fails Rejection.unknown_unit(1, temperature)
    }
  }
}

test "other columns may have numbers in their units" {
  expect header("t (s),T (K),DSC (10^-3 W/g),Area [m2]").units == si
}
