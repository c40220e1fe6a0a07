// The command line, the files and the exit codes. No other module uses a port.
import cli
import io
import system
import ./export
import ./integrate { Baseline, Noise }
import ./limits { Choice }
import ./preamble { LineCount }
import ./ranking
import ./rejection { Rejection, SetAside }
import ./report
import ./run { Run }
import ./screening { HeatTolerance, Outcome, Screened, is_stray, screen }
import ./series { Series }
import ./units { TemperatureUnit, TimeUnit, Units }

// Fits reaction models to DSC curves that were measured at several heating rates.
data Options {
  files: Files,        // one export for each heating rate
  baseline: Baseline,  // what the heat flow would be with no reaction
  noise: Noise = 0.0,  // leave out tails that stay within this percentage of the peak's height
  limits: List<Text>,  // integrate between these, as in -20C:493.15K, in every run or in one FILE
  // set aside a run whose heat is further than this from the median
  heat_tolerance: HeatTolerance?,
  skip_lines: LineCount = 0,  // the first N lines of every file are a preamble, and not rows
  time_unit: TimeUnit?,  // for a file whose header doesn't say; min is assumed without it
  temperature_unit: TemperatureUnit?,  // likewise; celsius is assumed without it
  all_rows: Bool,  // print the residuals of every row, and not just of each tenth of conversion
}

type Files = List<cli.File> where it.size >= 2, "needs a curve for each of two rates or more"

Options is cli.Cli {
  files as "FILE",
  baseline as "-b --baseline",
  noise as "--noise PERCENT",
  limits as "--limits [FILE=]FROM:TO",
  heat_tolerance as "--heat-tolerance PERCENT",
  skip_lines as "--skip-lines N",
  time_unit as "--time-unit",
  temperature_unit as "--temperature-unit"
}

fn load(file: cli.File, options: Options, choice: Choice) -> Run {
  claim before io.read(path, _) { path == file.path() }
  claim if succeeds { result.name == file.text() }

  // All that follows the preamble is read first. From there on, its window is the run.
  claim before export.parse(parts, _) {
    last io.read returned stored and parts == preamble.split(stored, options.skip_lines)
  }

  claim before Run.new(_, samples, _, _) {
    last export.parse returned all and match choice.limits_of(file.text()) {
      some(limits) => limits.window(all) returns window and identical(samples, window)
      none => identical(samples, all)
    }
  }

  claim if succeeds { last Run.new returned run and identical(result, run) }

  contents = io.read(file.path()) catch e { fail Rejection.unreadable("{e.reason}") }
  given = Units { time: options.time_unit, temperature: options.temperature_unit }
  rows = export.parse(preamble.split(contents, options.skip_lines), given)
  used = if choice.limits_of(file.text()) is some(limits) { limits.window(rows) } else { rows[..] }
  Run(file.text(), used, options.baseline, options.noise)
}

fn load_all(options: Options, choice: Choice) -> List<Outcome> {
  // Each file has one outcome, under its own name.
  claim result.size == options.files.size
  claim every i, outcome in result { outcome.name() == options.files[i].text() }

  // The files are loaded in turn. Every run is kept, and every rejection is under its file's name.
  claim load.calls.size == options.files.size
  claim before load(file, _, _) { identical(options.files.get(load.calls.size), some(file)) }
  claim every load returned run {
    any outcome in result { outcome is :passed(kept) and identical(kept, run) }
  }

  claim every load(file, _, _) failed reason {
    any outcome in result {
      outcome is :failed(run) and run.name == file.text() and identical(run.rejection, reason)
    }
  }

  var outcomes = List<Outcome>()
  for file in options.files {
    run = load(file, options, choice) catch rejection {
      outcomes.push(:failed(SetAside { name: file.text(), rejection }))
      continue
    }

    outcomes.push(:passed(run))
  }

  outcomes
}

table Exit        | code: u8 {
  all_runs_fitted | 0
  some_set_aside  | 1
  nothing_fitted  | 2
  output_lost     | 3
}

fn complain(message: Str) { Log.line("kinfit: {system.unquoted_line(message)}") }

fn announce(set_aside: [SetAside]) {
  claim complain.calls.size == set_aside.size
  claim before complain(message) { message == set_aside[complain.calls.size].message() }

  for run in set_aside { complain(run.message()) }
}

fn analyze(options: Options, choice: Choice) -> Exit {
  // The outcomes of all the files are screened, and no stray heat reaches a fit.
  claim before screen(outcomes, tolerance) {
    last load_all returned loaded
      and identical(outcomes, loaded)
      and identical(tolerance, options.heat_tolerance)
  }

  claim before ranking.compare_models(series) {
    last load_all returned loaded
      and every run in series.runs { not is_stray(run.heat, loaded, options.heat_tolerance) }
  }

  // Every run that's set aside is named, whether or not the rest can be fitted.
  claim last screen returned screened
    and last announce(runs) returned _
    and identical(runs, screened.set_aside)

  // What's fitted is all of the accepted runs, and what's printed is the report of that ranking.
  claim before ranking.compare_models(series) {
    last screen returned screened and is_permutation(series.runs, screened.accepted)
  }

  claim before report.render(series, set_aside, ranked, _) {
    (last screen returned screened and identical(set_aside, screened.set_aside))
      and (last ranking.compare_models(fitted) returned made
        and identical(fitted, series)
        and identical(made, ranked))
  }

  claim before io.write_stdout(bytes) { last report.render returned text and bytes == text.bytes }

  // Only a refusal of the rates keeps the report from being printed.
  claim before Series.new(runs) {
    last screen returned screened and identical(runs, screened.accepted)
  }

  claim Series.new failed _ or io.write_stdout called
  claim if result.code <= 1 {
    io.write_stdout returned _
      and last screen returned screened
      and (result.code == 0) == screened.set_aside.is_empty()
  }

  Screened { accepted, set_aside } = screen(load_all(options, choice), options.heat_tolerance)
  announce(set_aside)
  if options.noise == 0.0 and set_aside.any(run => run.rejection.may_be_noise()) {
    complain("if that's only noise before or after the peak, give its size with --noise")
  }

  series = Series(accepted) catch refusal {
    complain(refusal.message())
    return :nothing_fitted
  }

  ranked = ranking.compare_models(series)
  io.write_stdout(report.render(series, set_aside, ranked, options.all_rows)) catch e {
    complain("the output is incomplete: {e}")
    return :output_lost
  }

  if ranked.fits.is_empty() {
    complain("no model can be evaluated on these runs")
    return :nothing_fitted
  }

  if set_aside.is_empty() { :all_runs_fitted } else { :some_set_aside }
}

fn main() -> u8 {
  options = cli.read<Options>("kinfit") catch e { return cli.report(e) }
  choice = Choice(options.limits, options.files.map(file => Text(file.text()))) catch mistake {
    return cli.report(cli.invalid("kinfit", system.unquoted_line(mistake.message())))
  }

  analyze(options, choice).code
}
