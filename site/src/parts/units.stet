// Amounts with their units, in the reader's way of writing numbers.
import locale
import messages
import ../rules/job { Kilograms }
import ../rules/recipe { Dose }

table Say             | text: Literal? {
  minutes(count: Int) | `{count, number} min`
}

Say is translated

pub fn kg(weight: Kilograms) -> Text { "{locale.number(weight)} kg" }

pub fn liters(volume: Int) -> Text { "{locale.number(volume)} L" }

// Even a large dose is in grams, so that nobody mistakes 1.600 kg for 1,600 kg.
pub fn grams(weight: Int) -> Text { "{locale.number(weight)} g" }

pub fn mg_per_kg(amount: Int) -> Text { "{locale.number(amount)} mg/kg" }

pub fn celsius(degrees: Int) -> Text { "{degrees} °C" }

pub fn minutes(count: Int) -> Text { say(:minutes(count)) }

pub fn stopwatch(seconds: Int) -> Text { "{seconds / 60}:{(seconds % 60).zero_pad(2)}" }

pub fn rate(dose: Dose) -> Text {
  "{locale.number(dose.rate)} {if dose.basis is :per_liter { "g/L" } else { "g/kg" }}"
}
