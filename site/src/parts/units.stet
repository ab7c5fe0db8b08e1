// Amounts with their units, in the reader's way of writing numbers.
import locale
import ../rules/job { Kilograms }

pub fn kg(weight: Kilograms) -> Text { "{locale.number(weight)} kg" }

pub fn liters(volume: Int) -> Text { "{locale.number(volume)} L" }
