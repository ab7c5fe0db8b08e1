// How a batch came out, in a word and in detail.
import locale
import messages
import ../rules/batch { Batch }
import ../rules/review { Deviation, Outcome, deviations }
import ./units
import ./words

table Say                                       | text: Literal? {
  in_progress                                   | `In the machine`
  as_written                                    | `To recipe`
  with_deviations                               | `With deviations`
  off_shade                                     | `Off shade`
  abandoned                                     | `Abandoned`
  title                                         | `Deviations`
  no_deviations                                 | `None recorded.`
  extra_rinse                                   | `The operator chose this rinse.`
  fill(filled: Text, asked: Text)               | `The fresh water was {filled}, in place of {asked}.`
  dose(product: Text, added: Text, asked: Text) | `{product} was {added}, in place of {asked}.`
  top_up(product: Text, added: Text, time: Text) | `{added} more of {product} was added, at {time}.`
  time(length: Text, minutes: Int)              | `The drum ran {length}, in place of {minutes} min.`
  stand(length: Text, minutes: Int)             | `The jeans stood {length}, over the limit of {minutes} min.`
  shade(verdict: Text)                          | `Last shade check: {verdict}.`
}

Say is translated

pub fn outcome_name(outcome: Outcome) -> Text {
  say(match outcome {
    :in_progress => :in_progress
    :as_written => :as_written
    :with_deviations => :with_deviations
    :off_shade => :off_shade
    :abandoned => :abandoned
  })
}

table tone(outcome: Outcome) -> Literal {
  :in_progress             => "primary"
  :as_written              => "success"
  :with_deviations         => "warning"
  :off_shade or :abandoned => "danger"
}

pub view OutcomeBadge(outcome: Outcome) {
  <span class="badge {tone(outcome)}">{outcome_name(outcome)}</span>
}

pub view Deviations(batch: Batch) {
  lines = deviation_lines(batch)

  <div class="card stack deviations">
    <h2>{say(:title)}</h2>
    if lines.is_empty() { <p class="muted">{say(:no_deviations)}</p> }
    for i, line in lines key i { <p>{line}</p> }
  </div>
}

fn deviation_lines(batch: Batch) -> List<Text> {
  var lines = List<Text>()
  for position, cycle in batch.wash.cycles {
    for deviation in deviations(batch, position) {
      lines.push("{position + 1}. {words.bath_name(cycle)} · {describe(deviation)}")
    }
  }

  lines
}

fn describe(deviation: Deviation) -> Text {
  match deviation {
    :extra_rinse => say(:extra_rinse)
    :fill(asked, filled) => say(:fill(units.liters(filled), units.liters(asked)))
    :dose(product, asked, added) => say(:dose(product, units.grams(added), units.grams(asked)))
    :top_up(product, grams, at) => say(:top_up(product, units.grams(grams), locale.moment_time(at)))
    :time(minutes, seconds_run) => say(:time(units.stopwatch(seconds_run), minutes))
    :stand(minutes, seconds_stood) => say(:stand(units.stopwatch(seconds_stood), minutes))
    :shade(shade) => say(:shade(words.shade(shade)))
  }
}
