// The candidate models. Each says that the conversion a grows at the rate A exp(-E / RT) f(a).
import extra/dual { Elementary }

// E is in kJ/mol, and A is per second. A and K are fitted as logarithms, which keeps them positive.
pub table Parameter | label: Str {
  energy            | "E (kJ/mol)"
  ln_prefactor      | "ln A (A in 1/s)"
  order             | "n"
  exponent          | "m"
  ln_catalysis      | "ln K"
}

// A value for every parameter, in the table's order. T is F64, or a dual that carries derivatives.
pub data Values<T> { all: [T; 5] }

pub fn Values.of<T: Elementary>(self, parameter: Parameter) -> T { @all[Int(parameter)] }

// Where a fit starts, and where the parameters that a model doesn't fit stay.
pub data Shape { order: F64 = 1.0, exponent: F64 = 1.0, ln_catalysis: F64 = 0.0 }

pub fn Shape.values(self, energy: F64, ln_prefactor: F64) -> Values<F64> {
  Values { all: [energy, ln_prefactor, @order, @exponent, @ln_catalysis] }
}

pub type Family = nth_order | avrami | kamal | sestak_berggren

// Returns ln f(a), given ln a and ln (1 - a), which stay accurate at both ends of the reaction.
pub fn Family.ln_rate<T: Elementary>(self, values: Values<T>, ln_done: F64, ln_left: F64) -> T {
  n = values.of(:order)
  m = values.of(:exponent)
  match self {
    :nth_order => n * ln_left
    :avrami => m.ln() + ln_left + (1.0 - 1.0 / m) * (-ln_left).ln()
    :kamal => (values.of(:ln_catalysis) + m * ln_done).exp().log1p() + n * ln_left
    :sestak_berggren => m * ln_done + n * ln_left
  }
}

pub table Model   | code: Str | family: Family   | title: Str                       | formula: Str {
  first_order     | "F1"      | :nth_order       | "first order"                    | "1-a"
  second_order    | "F2"      | :nth_order       | "second order"                   | "(1-a)^2"
  nth_order       | "Fn"      | :nth_order       | "nth order"                      | "(1-a)^n"
  avrami_2        | "A2"      | :avrami          | "nucleation-growth, 2D"          | "2 (1-a) (-ln(1-a))^(1/2)"
  avrami_3        | "A3"      | :avrami          | "nucleation-growth, 3D"          | "3 (1-a) (-ln(1-a))^(2/3)"
  avrami          | "Am"      | :avrami          | "nucleation-growth, Avrami"      | "m (1-a) (-ln(1-a))^(1-1/m)"
  autocatalytic   | "Cn"      | :kamal           | "autocatalytic"                  | "(1 + K a) (1-a)^n"
  sestak_berggren | "SB"      | :sestak_berggren | "autocatalytic, Sestak-Berggren" | "a^m (1-a)^n"
  kamal           | "Cnm"     | :kamal           | "autocatalytic, Kamal-Sourour"   | "(1 + K a^m) (1-a)^n"
}

// The parameters that a fit adjusts. E and ln A always come first.
pub fn Model.parameters(self) -> List<Parameter> {
  match self {
    :first_order | :second_order | :avrami_2 | :avrami_3 => [:energy, :ln_prefactor]
    :nth_order => [:energy, :ln_prefactor, :order]
    :avrami => [:energy, :ln_prefactor, :exponent]
    :autocatalytic => [:energy, :ln_prefactor, :order, :ln_catalysis]
    :sestak_berggren => [:energy, :ln_prefactor, :order, :exponent]
    :kamal => [:energy, :ln_prefactor, :order, :exponent, :ln_catalysis]
  }
}

pub table starting_shape(model: Model) -> Shape {
  :first_order or :nth_order => Shape {}
  :second_order              => Shape { order: 2.0 }
  :avrami_2 or :avrami       => Shape { exponent: 2.0 }
  :avrami_3                  => Shape { exponent: 3.0 }
  :autocatalytic or :kamal   => Shape { ln_catalysis: 2.0 }
  :sestak_berggren           => Shape { exponent: 0.3 }
}
