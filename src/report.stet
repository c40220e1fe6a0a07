// Lays out the results as text columns.
import unicode { Align }
import ./fit { Estimate, Fit, root_mean_square }
import ./numbers { fraction_text, prefactor_text, rate_text, rough_text, value_text }
import ./ranking { Ranking, score }
import ./rejection { SetAside }
import ./run { Run }
import ./series { Series }

// The columns at the positions in `words` are aligned left, and those that hold numbers right.
fn columns(heading: List<Text>, rows: [List<Text>], words: [Int]) -> Text {
  alignments = List.filled_by(heading.size, i => if words.has(i) { Align.left } else { :right })
  unicode.format_table(List.filled(1, heading) + rows, alignments)
}

fn run_row(run: Run) -> List<Text> {
  from = run.points[0].kelvin.to_fixed(2)
  to = run.points[run.points.size - 1].kelvin.to_fixed(2)
  [run.name, rate_text(run.rate), "{run.points.size}", from, to, value_text(run.heat)]
}

fn runs_section(series: Series, set_aside: [SetAside]) -> Text {
  claim result.bytes.ends_with(set_aside.flat_map(run => "{run.message()}\n".bytes))

  heading: List<Text> = ["file", "K/min", "rows", "from K", "to K", "heat"]
  var text = "Runs\n"
  text += columns(heading, series.runs.map(run_row), [0])
  for run in set_aside { text += "{run.message()}\n" }
  text
}

// This shows the very number that the models are ranked by.
fn rms_text(rms_residual: F64) -> Text { (F64(score(rms_residual)) / 1e4).to_fixed(4) }

fn warning(fit: Fit) -> Text {
  if not fit.has_converged { return "didn't converge" }
  if fit.value_of(:energy) <= 0.0 { "E isn't positive" } else { "" }
}

spec fn is_row_for(row: [Text], rank: Int, fit: Fit) -> Bool {
  row.size >= 4
    and row[0] == "{rank}"
    and row[1] == fit.model.code
    and row[2] == "{fit.estimates.size}"
    and row[3] == rms_text(fit.rms_residual)
}

fn ranking_row(rank: Int, fit: Fit) -> List<Text> {
  claim is_row_for(result, rank, fit)

  var row: List<Text> = ["{rank}", fit.model.code, "{fit.estimates.size}"]
  row.push(rms_text(fit.rms_residual))
  for residuals in fit.residuals { row.push(rms_text(root_mean_square(residuals))) }
  if not warning(fit).is_empty() { row.push(warning(fit)) }
  row
}

fn ranking_section(series: Series, ranking: Ranking) -> Text {
  // The table has a row for each fit, numbered from 1 in the ranking's order.
  claim any columns(_, rows, _) returned laid_out {
    rows.size == ranking.fits.size
      and (every i, fit in ranking.fits { is_row_for(rows[i], i + 1, fit) })
      and result.contains(laid_out)
  }

  var heading: List<Text> = ["rank", "model", "parameters", "all runs"]
  for run in series.runs { heading.push("{rate_text(run.rate)} K/min") }
  rows = List.filled_by(ranking.fits.size, i => ranking_row(i + 1, ranking.fits[i]))

  ranked = columns(heading, rows, [1])
  notes = ranking.unfitted.map(model => "{model.code} can't be evaluated on these runs\n")
  "Ranking, by the RMS residual of conversion\n{ranked}{notes.join("")}"
}

fn estimate_row(estimate: Estimate) -> List<Text> {
  error = estimate.standard_error.map(rough_text)
  [estimate.parameter.label, value_text(estimate.value), error else "undetermined"]
}

fn fit_section(rank: Int, fit: Fit) -> Text {
  claim result.starts_with("{rank}. {fit.model.code}: ")

  var text = "{rank}. {fit.model.code}: {fit.model.title}, f(a) = {fit.model.formula}\n"
  if not warning(fit).is_empty() { text += "Don't rely on this fit: {warning(fit)}\n" }
  text += columns(["parameter", "value", "standard error"], fit.estimates.map(estimate_row), [0])
  text += "prefactor A: {prefactor_text(fit.value_of(:ln_prefactor))} 1/s\n"
  correlation = fit.correlation.map(value => value.to_fixed(6)) else "undetermined"
  text + "correlation of E and ln A: {correlation}\n"
}

// Returns the positions of the first points to reach each tenth of the conversion.
fn tenths(run: Run) -> List<Int> {
  claim every position in result { 0 <= position < run.points.size }

  var positions = List<Int>()
  for tenth in 1..10 {
    positions.push_unique(run.points.partition_point(point => point.conversion < F64(tenth) / 10.0))
  }

  positions
}

fn residuals_section(series: Series, fits: [Fit], has_all_rows: Bool) -> Text {
  var heading: List<Text> = ["K/min", "line", "K", "conversion"], rows = List<List<Text>>()
  for fit in fits { heading.push(fit.model.code) }
  for run_index, run in series.runs {
    for i in if has_all_rows { List.filled_by(run.points.size, at => at) } else { tenths(run) } {
      point = run.points[i]
      var row: List<Text> = [rate_text(run.rate), "{point.line}", point.kelvin.to_fixed(2)]
      row.push(fraction_text(point.conversion))
      for fit in fits { row.push(fraction_text(fit.residuals[run_index][i])) }
      rows.push(row)
    }
  }

  "Residuals, as measured less predicted conversion\n{columns(heading, rows, [])}"
}

fn sections(
  series: Series,
  set_aside: [SetAside],
  ranking: Ranking,
  has_all_rows: Bool,
) -> List<Text> {
  claim result.size == ranking.fits.size + 3
  claim result[0] == runs_section(series, set_aside)
    and result[1] == ranking_section(series, ranking)
  claim every i, fit in ranking.fits { result[2 + i] == fit_section(i + 1, fit) }

  var all: List<Text> = [runs_section(series, set_aside), ranking_section(series, ranking)]
  for i, fit in ranking.fits { all.push(fit_section(i + 1, fit)) }
  all.push(residuals_section(series, ranking.fits, has_all_rows))
  all
}

pub fn render(series: Series, set_aside: [SetAside], ranking: Ranking, has_all_rows: Bool) -> Text {
  sections(series, set_aside, ranking, has_all_rows).join("\n")
}
