// The helpers that run the real main on a simulated machine, and the tests of the command as a
// whole. The folder command/ has a file of such tests for each subject.
import server/scenarios { CommandResult, run_command, start_command, write_file }

// A file with no contents is named on the command line, but doesn't exist.
pub data File { name: Text, contents: List<u8>? = none }

pub fn File.new(name: Str, contents: [u8]) -> File { File { name, contents: copy contents } }

// Runs the command on these files, on a new machine. The options come last, so that one may lack
// its value.
pub fn kinfit(options: Str, files: [File]) -> CommandResult {
  var outcome: CommandResult? = none
  on_machine_with(files, () => {
    outcome = run_command("{files.map(file => file.name).join(" ")} {options}")
  })

  outcome else panic("the command was run")
}

fn on_machine_with(files: [File], scene: fn()) {
  scenarios.run(main, autostart: false, scene: () => {
    for file in files {
      if file.contents is some(contents) { write_file(file.name, contents) }
    }

    scene()
  })
}

pub const header = "Time (min),Temperature (°C),Heat Flow (W/g)\n"
pub const plain_rows = "0,100,0\n2,120,1\n4,140,4\n6,160,6\n8,180,2\n10,200,0\n"

pub fn headed(name: Str, rows: Str) -> File { File(name, header + rows) }

pub fn pair(first: [u8], second: [u8]) -> List<File> {
  [File("a.csv", first), File("b.csv", second)]
}

// Sound runs, at 5, 10 and 10 K/min.
pub const slow = File("slow", "0,20,0\n1,25,1\n2,30,3\n3,35,1\n4,40,0\n")
pub const fast = File("fast", "0,20,0\n1,30,1\n2,40,3\n3,50,1\n4,60,0\n")
pub const plain = headed("plain.csv", plain_rows)

pub fn refused(messages: [Str]) -> CommandResult {
  CommandResult { exit_code: 2, stderr: messages.map(message => "kinfit: {message}\n").join("") }
}

// What's printed if one of two files is set aside.
pub fn set_aside(name: Str, reason: Str) -> CommandResult {
  refused(["{name} is set aside: {reason}", "a fit needs two heating rates or more, and has 1"])
}

// What's printed if both files of a `pair` are.
pub fn both_set_aside(reason: Str) -> CommandResult {
  refused([
    "a.csv is set aside: {reason}",
    "b.csv is set aside: {reason}",
    "a fit needs two heating rates or more, and has 0",
  ])
}

// What's printed if two files are accepted at one rate. That shows their rate without a fit.
pub fn repeated(first: Str, second: Str, rate: Str = "10") -> CommandResult {
  refused(["the heating rate {rate} K/min is repeated, in {first} and {second}"])
}

test "the command needs a baseline and two files" with scenarios {
  outcomes = [
    kinfit("", [slow, fast]),
    kinfit("-b zero", [slow]),
    kinfit("-b spline", [slow, fast]),
  ]
  for outcome in outcomes { expect outcome.exit_code == 2 and outcome.stdout == "" }
}

test "output that can't be written is reported" with scenarios {
  on_machine_with([slow, fast], () => {
    process = start_command("-b zero slow fast")
    process.close_output()
    expect process.wait_for_exit(1m) == 3
  })
}

table Spoiled | rows: Str                     | reason: Str {
  missing     | "0,20,0\n1,,1\n2,60,0"        | "line 2: field 2 is missing"
  escape      | "0,20,0\n1,40,\u{1b}"         | "line 2: field 3 isn't a number: \"\u{fffd}\""
  cooling     | "0,60,0\n1,40,1\n2,20,0"      | "its heating rate, -20 K/min, isn't positive"
  decreasing  | "0,20,0\n1,40,-1\n2,60,4"     | "line 2: the conversion decreases, by 0.5"
  above_one   | "0,20,4\n1,40,0\n2,60,-2"     | "line 2: the conversion goes above one, by 1"
  empty       | ""                            | "it has fewer than 3 rows"
  extra       | "0,20,0\n1,40,1,5"            | "line 2: there are more than 3 fields"
  unnamed     | "time,temp,mass"              | "line 1: the header names no heat flow column"
  named_twice | "t,time,temp,q"               | "line 1: the header names several time columns"
  shared      | "time temp,q"                 | "line 1: the header names two quantities in one column"
  fahrenheit  | "t,T (F),q"                   | "line 1: the unit of \"T (F)\" isn't known"
  too_cold    | "0,20,0\n1,-273.15,1\n2,60,0" | "line 2: the temperature isn't above absolute zero"
  backwards   | "0,20,0\n2,40,1\n1,60,0"      | "line 3: the time is earlier than in the row before"
  instant     | "1,20,0\n1,40,1\n1,60,0"      | "every row has the same time"
  huge        | "0,20,0\n1,40,1\n1e308,60,0"  | "its numbers are too large to compute with"
  no_heat     | "0,20,0\n1,40,0\n2,60,0"      | "there's no net heat between the curve and the baseline"
}

test "a run that's set aside is named, and changes nothing else" with scenarios {
  spoiled = each(Spoiled.all)
  notice = "bad is set aside: {spoiled.reason}\n"
  without = kinfit("-b zero", [slow, fast])
  expect without.exit_code == 0 and without.stderr == ""

  outcome = kinfit("-b zero", [fast, File("bad", spoiled.rows), slow])
  expect outcome.exit_code == 1 and outcome.stderr == "kinfit: {notice}"
  expect outcome.stdout.contains(notice)
  expect outcome.stdout.replace(notice, "") == without.stdout
}

test "nothing is fitted if only one rate remains" with scenarios {
  expect kinfit("-b zero", [slow, File { name: "gone" }])
    == set_aside("gone", "it can't be read: no such file or folder")
}

type Kind = sound | missing | spoiled | cooling
type Kinds = List<Kind> where 2 <= it.size <= 5

// Returns the file at this position, and the reason for which it should be set aside, if any.
fn Kind.file(self, position: Int) -> (File, Text?) {
  name = "run{position}"
  rate = 20 - 3 * position
  match self {
    :sound =>
      (File(name, "0,20,0\n1,{20 + rate},1\n2,{20 + 2 * rate},3\n3,{20 + 3 * rate},0\n"), none)
    :missing => (File { name }, "it can't be read: no such file or folder")
    :spoiled =>
      (File(name, "{"\n".repeat(position)}0,20,\n"), "line {position + 1}: field 3 is missing")
    :cooling => (
      File(name, "0,{20 + 2 * rate},0\n1,{20 + rate},1\n2,20,0\n"),
      "its heating rate, -{rate} K/min, isn't positive",
    )
  }
}

test "each file is reported once, with its own rate or reason" (kinds: Kinds) with scenarios {
  var files = List<File>(), fitted = List<Text>(), notices = List<Text>()
  for i, kind in kinds {
    (file, fault) = kind.file(i)
    files.push(file)
    if fault is some(reason) {
      notices.push("{file.name} is set aside: {reason}")
    } else {
      fitted.insert(0, "{file.name} {20 - 3 * i}")
    }
  }

  outcome = kinfit("-b zero", files)
  if fitted.size < 2 {
    notices.push("a fit needs two heating rates or more, and has {fitted.size}")
    expect outcome == refused(notices)
    return
  }

  expect outcome.exit_code == if notices.is_empty() { 0 } else { 1 }
  expect outcome.stderr == refused(notices).stderr

  listed = outcome.stdout.cut_text("\n\n").0.lines()[2..]
  expect listed[..fitted.size].map(line => line.words().list()[..2].join(" ")) == fitted
  expect listed[fitted.size..].map(line => Text(line)) == notices
}
