// One batch's record, on the screen and on paper.
import icons { Icon }
import locale
import messages
import ../parts/bath_table { BathTable }
import ../parts/outcome { Deviations, OutcomeBadge }
import ../parts/residue_chart { ResidueChart }
import ../parts/units
import ../parts/words
import ../rules/batch { Batch }
import ../rules/review
import ../rules/totals
import ../rules/wash { Wash }
import ../state/batches
import ./layout { Layout, Missing }

table Say                          | text: Literal? {
  print                            | `Print`
  resume                           | `Back to the prompts`
  recipe                           | `Recipe`
  machine                          | `Machine`
  weight                           | `Dry weight`
  lot                              | `Lot or order`
  operator                         | `Operator`
  loaded                           | `Loaded`
  ended                            | `Ended`
  fresh_water                      | `Fresh water`
  added_rinses                     | `Added rinses`
  extensions                       | `Extensions`
  minutes_of(used: Int, most: Int) | `{used} of {most} min`
  minutes_and_late(used: Int, most: Int, late: Int) | `{used} of {most} min, and {late} min run late`
  remarks                          | `Remarks`
  supervisor                       | `Supervisor`
}

Say is translated

view Record(number: Int) at "/records/{number}" in Layout {
  if batches.find(number) is some(batch) {
    <BatchRecord batch={batch}/>
  } else if not batches.may_be_missing {
    <Missing/>
  }
}

view BatchRecord(batch: Batch) {
  number = batch.ticket.number

  <title>{words.summary(batch)}</title>
  <div class="sheet-heading paper-only"><p>{sheet_heading(batch)}</p></div>
  <header>
    <div class="row">
      <h1>{words.batch_name(batch)}</h1><OutcomeBadge outcome={review.outcome(batch)}/>
    </div>
    <div class="row end screen-only">
      if not batch.wash.is_over() {
        <a class="button" href="/batches/{number}">{say(:resume)}</a>
      }
      <button class="primary" on.click={Window.print()}>
        <Icon name={icons.printer}/>{say(:print)}
      </button>
    </div>
  </header>
  <Facts batch={batch}/>
  if not batch.wash.cycles.is_empty() { <BathTable batch={batch}/> }
  <div class="columns">
    <ResidueChart plan={batch.wash} drained={batch.wash.position()}/>
    <div class="stack">
      <Deviations batch={batch}/>
      <div class="card stack">
        <h2>{say(:remarks)}</h2>
        <textarea
          class="screen-only"
          aria-label={say(:remarks)}
          value={batch.remarks}
          on.input={batches.set_remarks(number, value)}
        ></textarea>
        <p class="remarks paper-only">{batch.remarks}</p>
      </div>
    </div>
  </div>
  <div class="signatures paper-only">
    <span>{say(:operator)}</span><span>{say(:supervisor)}</span>
  </div>
}

fn sheet_heading(batch: Batch) -> Text {
  loaded = "{say(:loaded)} {locale.date_time(batch.ticket.loaded)}"
  parts: List<Text> = [words.batch_name(batch), batch.ticket.lot, loaded]
  parts.filter(part => not part.is_empty()).join(" · ")
}

view Facts(batch: Batch) {
  (ticket, wash) = (batch.ticket, batch.wash)

  <dl class="facts">
    <Fact label={:recipe} text={wash.job.recipe.name}/>
    <Fact label={:machine} text={wash.job.machine.name}/>
    <Fact label={:weight} text={units.kg(wash.job.kg)}/>
    <Fact label={:lot} text={ticket.lot}/>
    <Fact label={:operator} text={ticket.operator}/>
    <Fact label={:loaded} text={locale.date_time(ticket.loaded)}/>
    <Fact label={:ended} text={batch.ended().map(end => locale.date_time(end)) else ""}/>
    <Fact label={:fresh_water} text={units.liters(totals.fresh_liters(wash))}/>
    <Fact label={:added_rinses} text="{totals.added_rinses(wash)}"/>
    <Fact label={:extensions} text={allowance_used(wash)}/>
  </dl>
}

fn allowance_used(wash: Wash) -> Text {
  (used, most) = (wash.extended_minutes(), wash.job.recipe.max_extension_minutes)
  late = Int(wash.late_minutes())
  say(if late > 0 { :minutes_and_late(used, most, late) } else { :minutes_of(used, most) })
}

view Fact(label: Say, text: Str) {
  <div>
    <dt>{say(label)}</dt>
    <dd>
      if text.is_empty() { "–" } else { {text} }
    </dd>
  </div>
}
