// The words that several screens use for the rules' values.
import locale
import messages
import ../rules/cycle { Cycle }
import ../rules/recipe { Bath }
import ./units

table Say     | text: Literal? {
  added_rinse | `Added rinse`
  shade_check | `shade check`
  spin        | `spin`
}

Say is translated

pub fn bath_name(cycle: Cycle) -> Text {
  if cycle.is_added_rinse { say(:added_rinse) } else { cycle.bath.name }
}

pub fn settings(bath: Bath) -> Text {
  var parts: List<Text> = [
    "1:{locale.number(bath.ratio)}",
    units.celsius(bath.celsius),
    units.minutes(bath.minutes),
  ]
  if bath.has_shade_check { parts.push(say(:shade_check)) }
  if bath.ends_with_spin { parts.push(say(:spin)) }
  parts.join(" · ")
}
