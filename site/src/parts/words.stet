// The words that several screens use for the rules' values.
import locale
import messages
import ../rules/batch { Batch }
import ../rules/cycle { Cycle }
import ../rules/recipe { Bath, Substance }
import ../rules/wash { Shade }
import ./units

table Say                      | text: Literal? {
  added_rinse                  | `Added rinse`
  extra_rinse                  | `Extra rinse`
  too_short                    | `too short to count`
  shade_check                  | `shade check`
  spin                         | `spin`
  batch(number: Text)          | `Batch {number}`
  practice_batch(number: Text) | `Practice batch {number}`
  enzyme                       | `Enzyme`
  alkali                       | `Alkali`
  acid                         | `Acid`
  chlorine                     | `Chlorine`
  sulfite                      | `Sulfite`
  detergent                    | `Detergent`
  too_dark                     | `Too dark`
  matches                      | `Matches`
  too_light                    | `Too light`
}

Say is translated

pub fn bath_name(cycle: Cycle) -> Text {
  match cycle.origin {
    :recipe => cycle.bath.name
    :added_rinse => say(:added_rinse)
    :extra_rinse => say(:extra_rinse)
  }
}

pub fn too_short() -> Text { say(:too_short) }

pub fn settings(bath: Bath) -> Text {
  var parts: List<Text> = [
    "1:{locale.number(bath.ratio)}",
    units.celsius(bath.celsius),
    units.minutes(bath.minutes),
  ]
  if bath.has_shade_check { parts.push(say(:shade_check)) }
  if bath.ends_with_spin { parts.push(say(:spin)) }
  parts.join(" · ")
}

pub fn batch_name(batch: Batch) -> Text {
  number = "{batch.ticket.number}"
  say(if batch.ticket.is_practice { :practice_batch(number) } else { :batch(number) })
}

pub fn summary(batch: Batch) -> Text {
  job = batch.wash.job
  parts: List<Text> = [batch_name(batch), job.recipe.name, units.kg(job.kg), batch.ticket.lot]
  parts.filter(part => not part.is_empty()).join(" · ")
}

pub fn substance(kind: Substance) -> Text {
  say(match kind {
    :enzyme => :enzyme
    :alkali => :alkali
    :acid => :acid
    :chlorine => :chlorine
    :sulfite => :sulfite
    :detergent => :detergent
  })
}

pub fn shade(verdict: Shade) -> Text {
  say(match verdict {
    :too_dark => :too_dark
    :matches => :matches
    :too_light => :too_light
  })
}
