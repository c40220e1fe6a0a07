import ./models { Model }
import ./synthetic { fit_with, ramp }

fn two_runs() -> Series {
  Series([
    Run("fast.csv", ramp([0.0, -1.0, 0.0], 10.0), :zero),
    Run("slow.csv", ramp([0.0, 1.0, 0.0], 2.5), :zero),
  ]) catch _ {
    panic("the runs are sound")
  }
}

fn two_fits() -> Ranking {
  good = Fit {
    model: :first_order,
    estimates: [
      Estimate { parameter: :energy, value: 75.12345, standard_error: 0.25 },
      Estimate { parameter: :ln_prefactor, value: 15.0, standard_error: 0.0625 },
    ],
    correlation: 0.9987654,
    has_converged: true,
    residuals: [[0.0, 0.03, 0.0], [-1e-9, -0.04, 0.01]],
    rms_residual: 0.0208167,
  }

  stuck = Fit {
    model: :avrami_2,
    estimates: good.estimates.map(estimate => Estimate { ..estimate, standard_error: none }),
    correlation: none,
    has_converged: false,
    residuals: [[0.0, 0.5, 0.0], [0.0, -0.5, 0.0]],
    rms_residual: 0.288675,
  }

  Ranking([good, stuck], [:kamal])
}

test "the whole report" {
  set_aside = SetAside { name: "bad.csv", rejection: :missing_field(7, 2) }
  expect render(two_runs(), [set_aside], two_fits(), has_all_rows: true) == """
    Runs
    file      K/min  rows  from K    to K  heat
    slow.csv    2.5     3  300.00  305.00    60
    fast.csv     10     3  300.00  320.00   -60
    bad.csv is set aside: line 7: field 2 is missing

    Ranking, by the RMS residual of conversion
    rank  model  parameters  all runs  2.5 K/min  10 K/min
       1  F1              2    0.0208     0.0173    0.0238
       2  A2              2    0.2887     0.2887    0.2887  didn't converge
    Cnm can't be evaluated on these runs

    1. F1: first order, f(a) = 1-a
    parameter          value  standard error
    E (kJ/mol)       75.1235            0.25
    ln A (A in 1/s)       15          0.0625
    prefactor A: 3.269e+06 1/s
    correlation of E and ln A: 0.998765

    2. A2: nucleation-growth, 2D, f(a) = 2 (1-a) (-ln(1-a))^(1/2)
    Don't rely on this fit: didn't converge
    parameter          value  standard error
    E (kJ/mol)       75.1235    undetermined
    ln A (A in 1/s)       15    undetermined
    prefactor A: 3.269e+06 1/s
    correlation of E and ln A: undetermined

    Residuals, as measured less predicted conversion
    K/min  line       K  conversion         F1         A2
      2.5     1  300.00    0.000000   0.000000   0.000000
      2.5     2  302.50    0.500000   0.030000   0.500000
      2.5     3  305.00    1.000000   0.000000   0.000000
       10     1  300.00    0.000000   0.000000   0.000000
       10     2  310.00    0.500000  -0.040000  -0.500000
       10     3  320.00    1.000000   0.010000   0.000000

    """
}

test "by default, residuals are shown at each tenth of the conversion" {
  even_steps = ramp(List.filled_by(21, i => F64(i % 2)))
  expect tenths(Run("a", even_steps, :zero)) == [2, 4, 6, 8, 10, 12, 14, 16, 18]
  expect tenths(two_runs().runs[0]) == [1, 2]
}

test "a fit whose energy isn't positive is marked" {
  var fit = copy two_fits().fits[0]
  fit.estimates[0].value = -3.0
  expect warning(fit) == "E isn't positive"
}

// In hundred-thousandths, and so few that residuals often tie once they're rounded.
type Residual = Int where 0 <= it <= 40

test "as printed, the models are in order, and in the same one throughout" (
  residuals: [Residual; 9],
) {
  fits = Model.all.map(model => fit_with(model, F64(residuals[Int(model)]) / 1e5))
  printed = render(two_runs(), [], Ranking(fits, []), has_all_rows: true)
  parts = printed.split_text("\n\n").map(part => part.lines())
  rows = parts[1][2..].map(line => line.words().list())
  codes = rows.map(row => row[1])
  expect codes.sorted() == Model.all.map(model => model.code).sorted()

  // These are the residual and the number of parameters. Each has a fixed width, so it sorts as
  // text.
  expect rows.map(row => (row[3], row[2])).is_sorted()

  expect parts[11][1].words().list()[4..] == codes
  for i, row in rows {
    fit = fits.first_where(fit => fit.model.code == row[1]) else panic("it's one of the models")
    expect row[0] == "{i + 1}" and parts[2 + i][0].starts_with("{i + 1}. {row[1]}: ")
    expect (row[3].to_float() else 1.0).is_near(fit.rms_residual, 5.1e-5)
    expect parts[11][2].words().get(4 + i) == fit.rms_residual.to_fixed(6)
  }
}

test "models that tie on residual and parameters come in a fixed order" {
  ranking = Ranking(Model.all.map(model => fit_with(model, 1e-4)), [])
  expect ranking.fits.map(fit => fit.model.code).join(" ") == "F1 F2 A2 A3 Fn Am Cn SB Cnm"
}

test "a prefactor that's beyond a float's range is printed as a power of e" {
  ln_prefactor = each(836.06, -800.5)
  var fit = copy two_fits().fits[0]
  fit.estimates[1].value = ln_prefactor
  expect fit_section(1, fit).contains("prefactor A: exp({ln_prefactor}) 1/s\n")
}

type LnPrefactor = Int where -2000 <= it <= 2000

test "the printed prefactor is the one that was fitted" (whole: LnPrefactor) {
  var fit = copy two_fits().fits[0]
  fit.estimates[1].value = F64(whole) + 0.25
  text = fit_section(1, fit).cut_text("prefactor A: ").1?.cut(' ').0 else panic("it's printed")
  logarithm = if text.strip_prefix("exp(") is some(rest) {
    rest.trim_suffix(")").to_float()
  } else {
    text.to_float().map(prefactor => prefactor.ln())
  }

  expect logarithm is some(value) and value.is_near(F64(whole) + 0.25, 1e-3)
}
