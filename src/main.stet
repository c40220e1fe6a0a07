// The command line, the files and the exit codes. No other module uses a port.
import cli
import io
import printf
import ./export
import ./rejection { Rejection }

// Fits reaction models to DSC curves that were measured at several heating rates.
data Options {
  files: Files,  // one export for each heating rate
}

type Files = List<cli.File> where it.size >= 2, "needs a curve for each of two rates or more"

Options is cli.Cli { files as "FILE" }

fn load(file: cli.File) -> List<export.Sample> {
  contents = io.read(file.path()) catch e { fail Rejection.unreadable("{e.reason}") }
  export.parse(export.decode(contents))
}

fn main() -> u8 {
  options = cli.read<Options>("kinfit") catch e { return cli.report(e) }
  for file in options.files {
    outcome = "{load(file).size} rows" catch rejection { rejection.message() }
    Console.print(printf.replace_control_chars("{file.text()}: {outcome}"))
  }

  0
}
