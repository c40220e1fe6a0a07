// Lays out the results as text columns.
import printf
import unicode
import ./rejection { Rejection }
import ./run { Run }
import ./series { Series, rate_text }

pub data SetAside { name: Text, rejection: Rejection }

pub fn SetAside.message(self) -> Text {
  printf.replace_control_chars("{@name} is set aside: {@rejection.message()}")
}

// The first column is aligned left, and the others, which hold numbers, right.
fn columns(heading: [Text], rows: [List<Text>]) -> Text {
  alignments = List.filled_by(heading.size, i => if i == 0 { unicode.Align.left } else { :right })
  unicode.format_table(List.filled(1, copy heading) + rows, alignments)
}

fn run_row(run: Run) -> List<Text> {
  first = run.points[0]
  last = run.points[run.points.size - 1]
  [
    run.name,
    rate_text(run.rate),
    "{run.points.size}",
    first.kelvin.to_fixed(2),
    last.kelvin.to_fixed(2),
  ]
}

pub fn runs(series: Series, set_aside: [SetAside]) -> Text {
  var text = "Runs\n"
  text += columns(["file", "K/min", "rows", "from K", "to K"], series.runs.map(run_row))
  for run in set_aside { text += "{run.message()}\n" }
  text
}
