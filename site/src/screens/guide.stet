// The screen that stands beside a machine while a batch is in it.
import messages
import ../parts/corrections { AbandonButton }
import ../parts/drum { LoadedDrum }
import ../parts/instruction { instruction }
import ../parts/outcome { OutcomeBadge }
import ../parts/prompts { Prompt }
import ../parts/residue_chart { ResidueChart }
import ../parts/route { Route }
import ../parts/undo { UndoButton }
import ../parts/words
import ../rules/batch { Batch }
import ../rules/forecast { forecast }
import ../rules/review
import ../state/batches
import ./layout { Layout, Missing }

table Say                                       | text: Literal? {
  progress(number: Int, count: Int, bath: Text) | `Bath {number} of {count} · {bath}`
  open_record                                   | `Open the batch record`
}

Say is translated

view Guide(number: Int) at "/batches/{number}" in Layout {
  if batches.find(number) is some(batch) {
    <BatchGuide batch={batch}/>
  } else if not batches.may_be_missing {
    <Missing/>
  }
}

view BatchGuide(batch: Batch) {
  live plan = forecast(batch.wash)

  wash = batch.wash

  <title>"{instruction(batch, batches.now)} · {wash.job.machine.name}"</title>
  <header>
    <hgroup><h1>{wash.job.machine.name}</h1><p>{words.summary(batch)}</p></hgroup>
    if not wash.is_over() {
      <div class="row"><UndoButton batch={batch}/><AbandonButton batch={batch}/></div>
    }
  </header>
  <div class="panel dark">
    <div class="drum"><LoadedDrum wash={wash}/></div>
    <div class="prompt">
      if wash.current() is some(cycle) {
        <p class="progress">
          {say(:progress(wash.position() + 1, @plan.cycles.size, words.bath_name(cycle)))}
        </p>
      }
      <h2 class="instruction" aria-live={if wash.stage is :running { "off" } else { "polite" }}>
        {instruction(batch, batches.now)}
      </h2>
      if wash.current() is some(cycle) {
        <Prompt key={batch.journal.size} batch={batch} cycle={cycle}/>
      } else {
        <p><OutcomeBadge outcome={review.outcome(batch)}/></p>
        <a class="button large go" href="/records/{batch.ticket.number}">{say(:open_record)}</a>
      }
    </div>
  </div>
  <div class="columns">
    <Route plan={@plan} current={wash.position()}/>
    <ResidueChart plan={@plan} drained={wash.position()}/>
  </div>
}
