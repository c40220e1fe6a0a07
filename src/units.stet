// The units that a file's times and temperatures may be in, and those that are assumed.

pub table TimeUnit | seconds: F64 | spellings: Str {
  min              | 60.0         | "min mins minute minutes"
  s                | 1.0          | "s sec secs second seconds"
}

pub table TemperatureUnit | zero_in_kelvin: F64 | spellings: Str {
  celsius                 | 273.15              | "c degc celsius"
  kelvin                  | 0.0                 | "k kelvin"
}

// The two quantities that have a unit to choose. If a file states the SI one where it wouldn't be
// read, the user is asked for the option.
pub table Dimension | option: Str          | si_spellings: Str {
  time              | "--time-unit"        | TimeUnit.s.spellings
  temperature       | "--temperature-unit" | TemperatureUnit.kelvin.spellings
}

// A doubt asks for the option that settles it.
claim Dimension.time.option == "--time-unit"
  and Dimension.temperature.option == "--temperature-unit"

// A unit is none if neither an option nor a header has given it.
pub data Units { time: TimeUnit? = none, temperature: TemperatureUnit? = none }

const assumed_time = TimeUnit.min
const assumed_temperature = TemperatureUnit.celsius

pub fn Units.to_seconds(self, time: F64) -> F64 { time * (@time else assumed_time).seconds }

pub fn Units.to_kelvin(self, temperature: F64) -> F64 {
  temperature + (@temperature else assumed_temperature).zero_in_kelvin
}

pub fn Units.is_assumed(self, dimension: Dimension) -> Bool {
  match dimension {
    :time => @time is none
    :temperature => @temperature is none
  }
}

// Returns none if the word, which is in lower case, isn't a unit of this dimension.
pub fn Units.with_unit(self, dimension: Dimension, word: Str) -> Units? {
  match dimension {
    :time => Units {
      ..self,
      time: try TimeUnit.all.first_where(unit => spells(word, unit.spellings)),
    }
    :temperature => Units {
      ..self,
      temperature: try TemperatureUnit.all.first_where(unit => spells(word, unit.spellings)),
    }
  }
}

pub fn spells(word: Str, spellings: Str) -> Bool { spellings.words().has(word) }
