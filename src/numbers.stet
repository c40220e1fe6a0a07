// How numbers are printed, in the report and in messages.
import printf

// Prints a heat or a parameter.
pub fn value_text(value: F64) -> Text { printf.format_double(value, 'g', 6) }

pub fn rate_text(rate: F64) -> Text { printf.format_double(rate, 'g', 4) }

// Prints a number of which only the size matters, such as a standard error.
pub fn rough_text(number: F64) -> Text { printf.format_double(number, 'g', 3) }

// Adding 0 turns a negative zero into a plain one.
pub fn fraction_text(fraction: F64) -> Text { (fraction.round_to(6) + 0.0).to_fixed(6) }

// A prefactor that a float can't hold to full precision is left as a power of e.
pub fn prefactor_text(ln_prefactor: F64) -> Text {
  prefactor = ln_prefactor.exp()
  if F64.smallest_normal() <= prefactor <= F64.max_value() {
    printf.format_double(prefactor, 'e', 3)
  } else {
    "exp({value_text(ln_prefactor)})"
  }
}
