// The command line, the files and the exit codes. No other module uses a port.
import cli
import io
import system
import ./columns { TemperatureUnit, TimeUnit, Units }
import ./export
import ./integrate { Baseline, Noise }
import ./ranking
import ./rejection { Rejection }
import ./report { SetAside }
import ./run { Run }
import ./series { Series }

// Fits reaction models to DSC curves that were measured at several heating rates.
data Options {
  files: Files,  // one export for each heating rate
  baseline: Baseline,  // what the heat flow would be with no reaction
  noise: Noise = 0.0,  // leave out tails that stay within this percentage of the peak's height
  time_unit: TimeUnit = :min,  // for a file whose header doesn't say
  temperature_unit: TemperatureUnit = :celsius,  // for a file whose header doesn't say
  all_rows: Bool,  // print the residuals of every row, and not just of each tenth of conversion
}

type Files = List<cli.File> where it.size >= 2, "needs a curve for each of two rates or more"

Options is cli.Cli {
  files as "FILE",
  baseline as "-b --baseline",
  noise as "--noise PERCENT",
  time_unit as "--time-unit",
  temperature_unit as "--temperature-unit"
}

fn load(file: cli.File, options: Options) -> Run {
  contents = io.read(file.path()) catch e { fail Rejection.unreadable("{e.reason}") }
  units = Units { time: options.time_unit, temperature: options.temperature_unit }
  Run(file.text(), export.parse(export.decode(contents), units), options.baseline, options.noise)
}

data Screened { accepted: List<Run> = [], set_aside: List<SetAside> = [] }

fn screen(options: Options) -> Screened {
  // Each file is either accepted or set aside.
  claim result.accepted.size + result.set_aside.size == options.files.size

  var screened = Screened {}
  for file in options.files {
    run = load(file, options) catch rejection {
      screened.set_aside.push(SetAside { name: file.text(), rejection })
      continue
    }

    screened.accepted.push(run)
  }

  screened
}

table Exit        | code: u8 {
  all_runs_fitted | 0
  some_set_aside  | 1
  nothing_fitted  | 2
  output_lost     | 3
}

fn complain(message: Str) { Log.line("kinfit: {system.unquoted_line(message)}") }

fn analyze(options: Options) -> Exit {
  Screened { accepted, set_aside } = screen(options)
  for run in set_aside { complain(run.message()) }
  if options.noise == 0.0 and set_aside.any(run => run.rejection.may_be_noise()) {
    complain("if that's only noise before or after the peak, give its size with --noise")
  }

  series = Series(accepted) catch refusal {
    complain(refusal.message())
    return :nothing_fitted
  }

  ranked = ranking.compare_models(series)
  io.write_stdout(report.render(series, set_aside, ranked, options.all_rows)) catch e {
    complain("the output is incomplete: {e}")
    return :output_lost
  }

  if ranked.fits.is_empty() {
    complain("no model can be evaluated on these runs")
    return :nothing_fitted
  }

  if set_aside.is_empty() { :all_runs_fitted } else { :some_set_aside }
}

fn main() -> u8 {
  options = cli.read<Options>("kinfit") catch e { return cli.report(e) }
  analyze(options).code
}
