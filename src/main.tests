// The helpers that run the real main on a simulated machine, and the tests of the command as a
// whole. The folder command/ has a file of such tests for each subject.
import server/scenarios { CommandResult, run_command, start_command, write_file }
import ./synthetic { Reaction }

// A file with no contents is named on the command line, but doesn't exist.
pub data File { name: Text, contents: List<u8>? = none }

pub fn File.new(name: Str, contents: [u8]) -> File { File { name, contents: copy contents } }

// Runs the command on these files, on a new machine. The options come last, so that one may lack
// its value.
pub fn kinfit(options: Str, files: [File]) -> CommandResult {
  var outcome: CommandResult? = none
  on_machine_with(files, () => {
    outcome = run_command("{files.map(file => file.name).join(" ")} {options}")
  })

  outcome else panic("the command was run")
}

fn on_machine_with(files: [File], scene: fn()) {
  scenarios.run(main, autostart: false, scene: () => {
    for file in files {
      if file.contents is some(contents) { write_file(file.name, contents) }
    }

    scene()
  })
}

pub const header = "Time (min),Temperature (°C),Heat Flow (W/g)\n"
pub const plain_rows = "0,100,0\n2,120,1\n4,140,4\n6,160,6\n8,180,2\n10,200,0\n"

pub fn headed(name: Str, rows: Str) -> File { File(name, header + rows) }

pub fn pair(first: [u8], second: [u8]) -> List<File> {
  [File("a.csv", first), File("b.csv", second)]
}

// Sound runs, at 5, 10 and 10 K/min.
pub const slow = File("slow", "0,20,0\n1,25,1\n2,30,3\n3,35,1\n4,40,0\n")
pub const fast = File("fast", "0,20,0\n1,30,1\n2,40,3\n3,50,1\n4,60,0\n")
pub const plain = headed("plain.csv", plain_rows)

pub fn refused(messages: [Str]) -> CommandResult {
  CommandResult { exit_code: 2, stderr: messages.map(message => "kinfit: {message}\n").join("") }
}

// What's printed if one of two files is set aside.
pub fn set_aside(name: Str, reason: Str) -> CommandResult {
  refused(["{name} is set aside: {reason}", "a fit needs two heating rates or more, and has 1"])
}

// What's printed if both files of a `pair` are.
pub fn both_set_aside(reason: Str) -> CommandResult {
  refused([
    "a.csv is set aside: {reason}",
    "b.csv is set aside: {reason}",
    "a fit needs two heating rates or more, and has 0",
  ])
}

// What's printed if two files are accepted at one rate. That shows their rate without a fit.
pub fn repeated(first: Str, second: Str, rate: Str = "10") -> CommandResult {
  refused(["the heating rate {rate} K/min is repeated, in {first} and {second}"])
}

fn with_tool(scene: fn()) {
  scenarios.run(main, autostart: false, scene: () => {
    write_file("slow", "0,20,0\n1,25,1\n2,30,3\n3,35,1\n4,40,0\n")
    write_file("fast", "0,20,0\n1,30,1\n2,40,3\n3,50,1\n4,60,0\n")
    scene()
  })
}

table Spoiled | rows: Str                     | reason: Str {
  missing     | "0,20,0\n1,,1\n2,60,0"        | "line 2: field 2 is missing"
  escape      | "0,20,0\n1,40,\u{1b}"         | "line 2: field 3 isn't a number: \"\u{fffd}\""
  cooling     | "0,60,0\n1,40,1\n2,20,0"      | "its heating rate, -20 K/min, isn't positive"
  decreasing  | "0,20,0\n1,40,-1\n2,60,4"     | "line 2: the conversion decreases, by 0.5"
  above_one   | "0,20,4\n1,40,0\n2,60,-2"     | "line 2: the conversion goes above one, by 1"
  empty       | ""                            | "it has fewer than 3 rows"
  extra       | "0,20,0\n1,40,1,5"            | "line 2: there are more than 3 fields"
  unnamed     | "time,temp,mass"              | "line 1: the header names no heat flow column"
  named_twice | "t,time,temp,q"               | "line 1: the header names several time columns"
  shared      | "time temp,q"                 | "line 1: the header names two quantities in one column"
  fahrenheit  | "t,T (F),q"                   | "line 1: the unit of \"T (F)\" isn't known"
  too_cold    | "0,20,0\n1,-273.15,1\n2,60,0" | "line 2: the temperature isn't above absolute zero"
  backwards   | "0,20,0\n2,40,1\n1,60,0"      | "line 3: the time is earlier than in the row before"
  instant     | "1,20,0\n1,40,1\n1,60,0"      | "every row has the same time"
  huge        | "0,20,0\n1,40,1\n1e308,60,0"  | "its numbers are too large to compute with"
  no_heat     | "0,20,0\n1,40,0\n2,60,0"      | "there's no net heat between the curve and the baseline"
}

test "a run that's set aside is named, and changes nothing else" with scenarios {
  spoiled = each(Spoiled.all)
  with_tool(() => {
    write_file("bad", spoiled.rows)
    notice = "bad is set aside: {spoiled.reason}\n"
    without = run_command("-b zero slow fast")
    expect without.exit_code == 0 and without.stderr == ""

    outcome = run_command("-b zero fast bad slow")
    expect outcome.exit_code == 1 and outcome.stderr == "kinfit: {notice}"
    expect outcome.stdout.contains(notice)
    expect outcome.stdout.replace(notice, "") == without.stdout
  })
}

type Kind = sound | missing | spoiled | cooling
type Kinds = List<Kind> where 2 <= it.size <= 5

// Writes the file at this position. Returns the reason for which it should be set aside, if any.
fn Kind.write(self, name: Str, position: Int) -> Text? {
  rate = 20 - 3 * position
  match self {
    :sound => {
      write_file(name, "0,20,0\n1,{20 + rate},1\n2,{20 + 2 * rate},3\n3,{20 + 3 * rate},0\n")
      none
    }
    :missing => "it can't be read: no such file or folder"
    :spoiled => {
      write_file(name, "{"\n".repeat(position)}0,20,\n")
      "line {position + 1}: field 3 is missing"
    }
    :cooling => {
      write_file(name, "0,{20 + 2 * rate},0\n1,{20 + rate},1\n2,20,0\n")
      "its heating rate, -{rate} K/min, isn't positive"
    }
  }
}

test "each file is reported once, with its own rate or reason" (kinds: Kinds) with scenarios {
  with_tool(() => {
    names = List.filled_by(kinds.size, i => "run{i}")
    var fitted = List<Text>(), notices = List<Text>()
    for i, kind in kinds {
      if kind.write(names[i], i) is some(reason) {
        notices.push("{names[i]} is set aside: {reason}")
      } else {
        fitted.insert(0, "{names[i]} {20 - 3 * i}")
      }
    }

    outcome = run_command("-b zero {names.join(" ")}")
    if fitted.size < 2 {
      notices.push("a fit needs two heating rates or more, and has {fitted.size}")
      expect outcome == refused(notices)
      return
    }

    expect outcome.exit_code == if notices.is_empty() { 0 } else { 1 }
    expect outcome.stderr == refused(notices).stderr

    listed = outcome.stdout.cut_text("\n\n").0.lines()[2..]
    expect listed[..fitted.size].map(line => line.words().list()[..2].join(" ")) == fitted
    expect listed[fitted.size..].map(line => Text(line)) == notices
  })
}

test "nothing is fitted if only one rate remains" with scenarios {
  with_tool(() => {
    expect run_command("-b zero slow gone") == refused([
      "gone is set aside: it can't be read: no such file or folder",
      "a fit needs two heating rates or more, and has 1",
    ])
  })
}

test "exported curves give back their kinetic triplet" with scenarios {
  reaction = Reaction { energy: 120.0, ln_prefactor: 25.0, mechanism: :avrami(2.5) }
  with_tool(() => {
    var row_count = 0
    for rate in [5.0, 10.0] {
      samples = reaction.heat(rate).samples
      rows = samples.map(row => "{row.seconds},{row.kelvin - 273.15},{-row.heat_flow}\n")
      write_file("{rate}.csv", "Time (s),Temperature (°C),Heat Flow (W/g)\n{rows.join("")}")
      row_count += samples.size
    }

    outcome = run_command("--baseline zero --all-rows 5.csv 10.csv")
    expect outcome.exit_code == 0
    sections = outcome.stdout.split_text("\n\n").map(section => section.lines())
    expect sections.size == 12 and sections[11].size == 2 + row_count

    best = sections[2]
    expect best[0].starts_with("1. Am: nucleation-growth")
    values = best[2..5].map(line => line.words().filter_map(word => word.to_float())[0])
    expect values[0].is_near(120.0, 0.05) and values[1].is_near(25.0, 0.02)
    expect values[2].is_near(2.5, 0.02)
  })
}

test "it isn't a success if no model can be evaluated" with scenarios {
  with_tool(() => {
    write_file("frozen", "t (s),T (K),q\n0,1e-300,0\n60,2,0\n120,1e-300,1\n180,2,0\n")
    outcome = run_command("-b zero slow frozen")
    expect outcome.exit_code == 2
    expect outcome.stderr == "kinfit: no model can be evaluated on these runs\n"
    expect outcome.stdout.count(" can't be evaluated on these runs\n") == 9
  })
}

test "the command needs a baseline and two files" with scenarios {
  with_tool(() => {
    outcome = run_command(each("slow fast", "-b zero slow", "-b spline slow fast"))
    expect outcome.exit_code == 2 and outcome.stdout == ""
  })
}

test "output that can't be written is reported" with scenarios {
  with_tool(() => {
    process = start_command("-b zero slow fast")
    process.close_output()
    expect process.wait_for_exit(1m) == 3
  })
}

// These curves don't determine K, so it shows any change in how the fit's sums are rounded.
test "the order of the files doesn't affect the report" with scenarios {
  with_tool(() => {
    write_file("a", "0,100,0\n2,120,2\n4,140,7\n6,160,9\n8,180,1\n10,200,0\n")
    write_file("b", "0,100,0\n30,100,0\n31,120,3\n32,140,3\n33,160,6\n34,180,4\n35,200,0\n")
    outcome = run_command("-b zero a b")
    expect outcome.exit_code == 0 and run_command("-b zero b a") == outcome
  })
}

const held_report: [u8] = embed "golden/held-report.txt"

test "a guess that overflows isn't reported as a fit" with scenarios {
  with_tool(() => {
    write_file("cold", "t,T (K),q\n0,3,0\n0,3,1\n1,1,9\n2,5,0\n")
    outcome = run_command("-b zero slow cold")
    expect outcome.exit_code == 2
    expect outcome.stderr == "kinfit: no model can be evaluated on these runs\n"
    expect not outcome.stdout.contains("-inf")
  })
}

test "if only some guesses overflow, a fit starts from another" with scenarios {
  with_tool(() => {
    write_file("cold", "t,T (K),q\n0,4,0\n1,2,9\n2,1.5,9\n3,5,0\n")
    level_rows = "0,5000,0\n1000,5100,0\n2000,5200,0\n3000,5300,0\n"
    write_file("hot", "t,T (K),q\n{level_rows}4000,5400,1\n5000,5500,1\n6000,5600,0\n")
    outcome = run_command("-b zero cold hot")
    expect outcome.exit_code == 0
    expect not outcome.stdout.contains("-inf") and not outcome.stdout.contains("can't be evaluated")
  })
}

const raw_report: [u8] = embed "golden/raw-report.txt"

const instrument_report: [u8] = embed "golden/instrument-report.txt"

test "the reports that are compared whole have Cnm first, with E near 68" {
  best = each(held_report, raw_report, instrument_report).utf8_lossy().split_text("\n\n")[2].lines()
  expect best[0].starts_with("1. Cnm:")
  expect best[2].words().filter_map(word => word.to_float())[0].is_near(68.0, 0.5)
}

// Runs the command on two files that hold just this.
fn run_pair(options: Str, first: [u8], second: [u8]) -> CommandResult {
  write_file("a.csv", first)
  write_file("b.csv", second)
  run_command("{options} -b zero a.csv b.csv")
}

const foot_slow: [u8] = embed "golden/foot-slow.csv"
const foot_fast: [u8] = embed "golden/foot-fast.csv"

// These are curves of A3, with E = 70 and ln A = 14.58. Am is A3 if its m is 3.
test "curves that begin at the foot of their peak give back their triplet" with scenarios {
  with_tool(() => {
    outcome = run_pair("", foot_slow, foot_fast)
    expect outcome.exit_code == 0

    best = outcome.stdout.split_text("\n\n")[2].lines()
    values = best[2..5].map(line => line.words().filter_map(word => word.to_float())[0])
    expect best[0].starts_with("1. A3:")
      or (best[0].starts_with("1. Am:") and values[2].is_near(3.0, 0.05))
    expect values[0].is_near(70.0, 0.3) and values[1].is_near(14.58, 0.1)
  })
}
