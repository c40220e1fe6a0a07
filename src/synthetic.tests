// Curves and fits for the other tests.
import ./fit { Estimate, Fit }
import ./models { Model }
import ./run { Run }
import ./sample { Sample }
import ./series { Series }

// Returns a row a minute, from 300 K.
pub fn ramp(heat_flows: [F64], rate: F64 = 10.0) -> List<Sample> {
  List.filled_by(heat_flows.size, i => Sample {
    line: i + 1,
    seconds: 60.0 * F64(i),
    kelvin: 300.0 + rate * F64(i),
    heat_flow: heat_flows[i],
  })
}

// Returns the heat flow at this row of a flat-topped peak, which only the ends are outside.
pub fn plateau(row: Int, rows: Int) -> F64 {
  if 0 < row < rows - 1 { 1.0 } else { 0.0 }
}

// A row in whole seconds and hundredths of a degree Celsius, so that nothing is rounded.
pub data Reading { seconds: Int, hundredths: Int }
pub type Hundredths = Int where -15_000 <= it <= 80_000

pub fn as_exported(rows: [Reading]) -> List<Sample> {
  List.filled_by(rows.size, i => Sample {
    line: i + 1,
    seconds: F64(rows[i].seconds),
    kelvin: F64(rows[i].hundredths) / 100.0 + 273.15,
    heat_flow: plateau(i, rows.size),
  })
}

// One percent of a peak's height, in millionths of the heat flow's unit, so that the file's numbers
// are decimals.
pub type OnePercent = Int where -100_000 <= it <= 100_000 and it != 0

// In tenths of a kelvin a minute.
pub type RampRate = Int where 1 <= it <= 2000
pub type RampRows = Int where 3 <= it <= 200
pub type Seconds = Int where 0 <= it <= 100_000
pub type Wobble = Int where -20 <= it <= 20

// One row of a hold: how long it lasts, and how many tenths of a kelvin it's off.
pub data Held { seconds: Seconds, wobble: Wobble }

// A straight ramp from 300 to 500 K, with a hold on each side, and perhaps cooling at the end.
pub data Method { before: List<Held>, ramp_rows: RampRows, after: List<Held>, cools: Bool }

pub fn Method.samples(self, rate: F64) -> List<Sample> {
  var rows = List<(F64, F64)>(), now = 0.0
  for held in @before {
    rows.push((now, 300.0 + F64(held.wobble) / 10.0))
    now += F64(held.seconds)
  }

  for i in 0..@ramp_rows {
    rise = 200.0 * F64(i) / F64(@ramp_rows - 1)
    rows.push((now + 60.0 * rise / rate, 300.0 + rise))
  }

  now += 60.0 * 200.0 / rate
  for held in @after {
    now += F64(held.seconds)
    rows.push((now, 500.0 + F64(held.wobble) / 10.0))
  }

  if @cools {
    for i in 1..=40 { rows.push((now + 15.0 * F64(i), 500.0 - 5.0 * F64(i))) }
  }

  List.filled_by(rows.size, i => {
    Sample { line: i + 1, seconds: rows[i].0, kelvin: rows[i].1, heat_flow: plateau(i, rows.size) }
  })
}

// Returns none if the ramp's rows are over 5% of the span apart, and that's taken for a jump.
pub fn Method.run(self, name: Str, rate: F64) -> Run? {
  some(Run(name, @samples(rate), :zero)) catch rejection {
    if not (rejection is :temperature_jumps(_) and @ramp_rows < 21) { fail rejection }
    none
  }
}

// A reaction, written from the textbook equations and sharing no code with the program's models.
pub type Mechanism =
  | order(n: F64)
  | avrami(m: F64)
  | kamal(n: F64, m: F64, k: F64)
  | sestak_berggren(n: F64, m: F64)

pub data Reaction { energy: F64, ln_prefactor: F64, mechanism: Mechanism }

fn Mechanism.f(self, a: F64) -> F64 {
  if a >= 1.0 { return 0.0 }
  match self {
    :order(n) => (1.0 - a).pow(n)
    :avrami(m) => m * (1.0 - a) * (-((-a).log1p())).pow(1.0 - 1.0 / m)
    :kamal(n, m, k) => (1.0 + k * a.pow(m)) * (1.0 - a).pow(n)
    :sestak_berggren(n, m) => a.pow(m) * (1.0 - a).pow(n)
  }
}

// The conversion after a tiny exposure. Two of the mechanisms would never leave exactly 0.
fn Mechanism.seed(self, exposure: F64) -> F64 {
  match self {
    :order(_) | :kamal(_, _, _) => exposure
    :avrami(m) => exposure.pow(m)
    :sestak_berggren(_, m) => ((1.0 - m) * exposure).pow(1.0 / (1.0 - m))
  }
}

fn Reaction.k(self, kelvin: F64) -> F64 {
  (@ln_prefactor - 1000.0 * @energy / (8.314462618 * kelvin)).exp()
}

pub data Simulated { samples: List<Sample>, conversions: List<F64> }

// Heats from 250 K with a row every `spacing` kelvins until the reaction is over, by Runge-Kutta
// steps in time. The heat flow is the reaction's rate.
pub fn Reaction.heat(self, rate: F64, spacing: F64 = 1.0) -> Simulated {
  step = 60.0 * spacing / rate / 10.0
  var a = @mechanism.seed(@k(250.0) * step), out = Simulated { samples: [], conversions: [] }
  for row in 0..10_000 {
    kelvin = 250.0 + F64(row) * spacing
    heat_flow = @k(kelvin) * @mechanism.f(a)
    out.samples.push(Sample { line: row + 1, seconds: F64(row) * 10.0 * step, kelvin, heat_flow })
    out.conversions.push(min(a, 1.0))
    if a > 0.99999 { break }

    for tenth in 0..10 {
      start = kelvin + F64(tenth) / 10.0 * spacing
      k1 = @k(start) * @mechanism.f(a)
      k2 = @k(start + 0.05 * spacing) * @mechanism.f(a + step / 2.0 * k1)
      k3 = @k(start + 0.05 * spacing) * @mechanism.f(a + step / 2.0 * k2)
      k4 = @k(start + 0.1 * spacing) * @mechanism.f(a + step * k3)
      a += step / 6.0 * (k1 + 2.0 * k2 + 2.0 * k3 + k4)
    }
  }

  out
}

// Cuts off the rows before the last that's within this share of the peak's height, on its way up.
pub fn from_foot(samples: [Sample], share: F64) -> [Sample] {
  peak = samples.map(row => row.heat_flow).max() else panic("a curve has rows")
  rising = samples.find_where(row => row.heat_flow > share * peak) else panic("a row is the peak")
  samples[max(rising - 1, 0)..]
}

// Each run begins where its heat flow is `foot` of its peak's height.
pub fn Reaction.series(self, spacing: F64 = 1.0, foot: F64 = 0.0) -> Series {
  runs = [2.0, 5.0, 20.0].map(rate => {
    samples = from_foot(@heat(rate, spacing).samples, foot)
    Run("{rate}", samples, :zero) catch _ { panic("the run is sound") }
  })

  Series(runs) catch _ { panic("the rates differ") }
}

// Returns a fit to two runs of three rows, each of which has this residual.
pub fn fit_with(model: Model, rms_residual: F64) -> Fit {
  estimates =
    model.parameters().map(parameter => Estimate { parameter, value: 1.0, standard_error: none })
  residuals = List.filled(2, List.filled(3, rms_residual))
  Fit { model, estimates, correlation: none, has_converged: true, residuals, rms_residual }
}
