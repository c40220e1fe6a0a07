// The command line, the files and the exit codes. No other module uses a port.
import cli
import io
import printf
import ./columns { TemperatureUnit, TimeUnit, Units }
import ./export
import ./integrate { Baseline }
import ./rejection { Rejection }
import ./run { Run }

// Fits reaction models to DSC curves that were measured at several heating rates.
data Options {
  files: Files,                                  // one export for each heating rate
  baseline: Baseline,                            // what the heat flow would be with no reaction
  time_unit: TimeUnit = :min,                    // for a file whose header doesn't say
  temperature_unit: TemperatureUnit = :celsius,  // for a file whose header doesn't say
}

type Files = List<cli.File> where it.size >= 2, "needs a curve for each of two rates or more"

Options is cli.Cli {
  files as "FILE",
  baseline as "-b --baseline",
  time_unit as "--time-unit",
  temperature_unit as "--temperature-unit"
}

fn load(file: cli.File, options: Options) -> Run {
  contents = io.read(file.path()) catch e { fail Rejection.unreadable("{e.reason}") }
  units = Units { time: options.time_unit, temperature: options.temperature_unit }
  Run(file.text(), export.parse(export.decode(contents), units), options.baseline)
}

fn main() -> u8 {
  options = cli.read<Options>("kinfit") catch e { return cli.report(e) }
  for file in options.files {
    outcome = "{load(file, options).rate} K/min" catch rejection { rejection.message() }
    Console.print(printf.replace_control_chars("{file.text()}: {outcome}"))
  }

  0
}
