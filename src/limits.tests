fn reading(text: Str) -> Text {
  limits = Limits(text) catch mistake { return mistake.message() }
  "{limits.from.to_fixed(2)} to {limits.to.to_fixed(2)}"
}

test reading {
  "-20C:493.15K"  => "253.15 to 493.15"
  "+.5K:1e2C"     => "0.50 to 373.15"
  "300K:30C"      => "300.00 to 303.15"
  "-273.14C:1K"   => "0.01 to 1.00"
  "-273.15C:100C" => "--limits has -273.15C, which isn't above absolute zero"
  "0K:100C"       => "--limits has 0K, which isn't above absolute zero"
  "100C:-5K"      => "--limits has -5K, which isn't above absolute zero"
  "100C:300K"     => "--limits has 100C:300K, in which FROM isn't below TO"
  "100C:100C"     => "--limits has 100C:100C, in which FROM isn't below TO"
}

test "both limits are needed, and each is a number followed by C or K" {
  bad = each(
    "",
    "C",
    "100",
    "100F",
    "100c",
    "100 C",
    " 100C",
    "100°C",
    "1CK",
    "1,5C",
    "nanK",
    "infK",
    "1e999K",
  )
  text = each("{bad}:900K", "1K:{bad}", "{bad}", "100C", "1C:2C:3C")
  expect Limits(text) fails Mistake.malformed(_)
}

test "a temperature isn't below itself in the other unit" {
  for hundredths in -27_000..80_000 by 7 {
    (celsius, kelvin) = ("{hundredths}e-2C", "{hundredths + 27_315}e-2K")
    expect Limits("{celsius}:{kelvin}") fails Mistake.out_of_order(_)
    expect Limits("{kelvin}:{celsius}") fails Mistake.out_of_order(_)
  }
}

// Returns the lines in the window of a file that has these hundredths of a degree Celsius.
fn window_lines(limits: Str, hundredths: [Int]) -> List<Int> {
  samples = List.filled_by(hundredths.size, i => {
    Sample {
      line: i + 1,
      seconds: 0.0,
      kelvin: F64(hundredths[i]) / 100.0 + 273.15,
      heat_flow: 0.0,
    }
  })

  Limits(limits).window(samples).map(sample => sample.line)
}

test "the window is the first heating through the limits, whatever comes before or after" {
  expect window_lines("1C:4C", [900, 0, 300, 50, 100, 200, 450, 500, 0, 400]) == [5, 6, 7]
  expect window_lines("1C:4C", [400, 200, 100, 399]) fails Rejection.misses_limits
  expect window_lines("1C:4C", []) fails Rejection.misses_limits
}

test "a row that's on a limit has reached it, at any temperature and in either unit" {
  for from in -15_000..80_000 by 7 {
    limits = "{from + 27_315}e-2K:{from + 28_315}e-2K"
    rows = [-1, 0, 1, 999, 1000, 1001].map(offset => from + offset)
    expect window_lines(limits, rows) == [2, 3, 4, 5]
  }
}

// In degrees. With so few, a file often heats through its limits several times, or not at all.
type Level = Int where 0 <= it <= 6

test "any temperatures give the window that exact arithmetic does" (levels: List<Level>) {
  var heatings = List<(Int, Int)>()
  for last, hot in levels {
    for first, cold in levels[..last] {
      if cold <= 1 and hot >= 5 { heatings.push((first, last)) }
    }
  }

  rows = levels.map(level => 100 * level)
  if heatings.min_by(((first, last)) => (last, -first)) is some((first, last)) {
    expect window_lines("1C:278.15K", rows) == List.filled_by(last - first + 1, i => first + i + 1)
  } else {
    expect window_lines("1C:278.15K", rows) fails Rejection.misses_limits
  }
}

// Returns FROM for each of the files a, b and c=1:2.
fn chosen(arguments: Str) -> Text {
  files: List<Text> = ["a", "b", "c=1:2"]
  choice = Choice(arguments.words().map(word => Text(word)), files) catch mistake {
    return mistake.message()
  }

  files.map(file => choice.limits_of(file).map(limits => "{limits.from}") else "whole").join(" ")
}

test chosen {
  ""                      => "whole whole whole"
  "1K:9K"                 => "1 1 1"
  "b=2K:9K"               => "whole 2 whole"
  "1K:9K b=2K:9K"         => "1 2 1"
  "b=2K:9K 1K:9K a=3K:9K" => "3 2 1"
  "c=1:2=4K:9K"           => "whole whole 4"
  "./a=1K:9K"             => `--limits names "./a", which isn't one of the files`
  "=1K:9K"                => `--limits names "", which isn't one of the files`
  "a="                    => `--limits takes FROM:TO, as in -20C:493.15K, and not ""`
  "a=1K:9K 1K:9K a=1K:9K" => "--limits is given twice for a"
  "1K:9K a=1K:9K 2K:9K"   => "--limits is given twice for every run"
}
