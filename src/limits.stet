// The limits of integration, and the window of a file's rows that they choose.
import ./rejection { Rejection }
import ./rounding
import ./sample { Sample }
import ./units { TemperatureUnit }

// Two temperatures, in kelvins.
pub type Limits { pub readonly from: F64, pub readonly to: F64 }
  claim 0.0 < @from < @to

// The reasons for which --limits is refused.
pub type Mistake =
  | malformed(text: Text)
  | not_above_absolute_zero(limit: Text)
  | out_of_order(text: Text)
  | unknown_file(file: Text)
  | repeated(file: Text?)

pub fn Mistake.message(self) -> Text {
  match self {
    :malformed(text) => "--limits takes FROM:TO, as in -20C:493.15K, and not \"{text}\""
    :not_above_absolute_zero(limit) => "--limits has {limit}, which isn't above absolute zero"
    :out_of_order(text) => "--limits has {text}, in which FROM isn't below TO"
    :unknown_file(file) => "--limits names \"{file}\", which isn't one of the files"
    :repeated(file) => "--limits is given twice for {file else "every run"}"
  }
}

// Returns none unless the text is a number followed by C or K.
fn kelvins_of(limit: Str) -> F64? {
  if limit.strip_suffix("K") is some(number) { return number.to_float() }
  celsius = try limit.strip_suffix("C")?.to_float()
  celsius + TemperatureUnit.celsius.zero_in_kelvin
}

// Reads FROM:TO.
pub fn Limits.new(text: Str) -> Limits {
  (low, some(high)) = text.cut(':') else fail Mistake.malformed(text)
  (some(from), some(to)) = (kelvins_of(low), kelvins_of(high)) else fail Mistake.malformed(text)
  if not (from > 0.0) { fail Mistake.not_above_absolute_zero(low) }
  if not (to > 0.0) { fail Mistake.not_above_absolute_zero(high) }

  // One temperature that's written in both units may differ from itself by rounding.
  if not (from < to and to - from > rounding.kelvins) { fail Mistake.out_of_order(text) }
  Limits { from, to }
}

// The limits that were given. Those for every run are under the key none.
pub type Choice { by_file: Map<Text?, Limits> }

// Reads each FROM:TO or FILE=FROM:TO.
pub fn Choice.new(arguments: [Text], files: [Text]) -> Choice {
  var by_file = Map<Text?, Limits>()
  for argument in arguments {
    (file, text) = split_file(argument)
    if file is some(name) and not files.has(name) { fail Mistake.unknown_file(name) }
    if by_file.has(file) { fail Mistake.repeated(file) }
    by_file[file] = Limits(text)
  }

  Choice { by_file }
}

fn split_file(argument: Str) -> (Text?, Text) {
  (file, some(text)) = argument.cut_last('=') else return (none, argument)
  (file, text)
}

// Returns none if the file is to be used whole.
pub fn Choice.limits_of(self, file: Text) -> Limits? { @by_file.get(file) else @by_file.get(none) }

// The first of these rows is at or below FROM, and the last, which is a later one, is at or above
// TO, give or take rounding.
spec fn heats_through(limits: Limits, samples: [Sample], first: Int, last: Int) -> Bool {
  0 <= first < last < samples.size
    and samples[first].kelvin <= limits.from + 1e-9
    and samples[last].kelvin >= limits.to - 1e-9
}

// No heating through the limits ends sooner, and none that ends at the same row begins later.
spec fn is_window(limits: Limits, samples: [Sample], first: Int, last: Int) -> Bool {
  heats_through(limits, samples, first, last)
    and (every end in 0..last {
      every start in 0..end { not heats_through(limits, samples, start, end) }
    })
    and (every start in first + 1..last { not heats_through(limits, samples, start, last) })
}

// Returns the rows of the first heating through the limits.
pub fn Limits.window(self, samples: [Sample]) -> [Sample] {
  claim if succeeds {
    any last in 0..samples.size {
      any first in 0..last {
        is_window(self, samples, first, last) and identical(result, samples[first..last + 1])
      }
    }
  }

  claim if fails {
    every last in 0..samples.size {
      every first in 0..last { not heats_through(self, samples, first, last) }
    }
  }

  cold = @from + rounding.kelvins
  hot = @to - rounding.kelvins
  start = samples.find_where(row => row.kelvin <= cold) else fail Rejection.misses_limits
  var first = start
  for last in start + 1..samples.size {
    invariant start <= first < last and samples[first].kelvin <= cold
    invariant every i in first + 1..last { not (samples[i].kelvin <= cold) }
    invariant every i in start + 1..last { not (samples[i].kelvin >= hot) }

    if samples[last].kelvin >= hot { return samples[first..last + 1] }
    if samples[last].kelvin <= cold { first = last }
  }

  fail Rejection.misses_limits
}
