// The details of each kind of step, and the button that says it's been done.
import messages
import widgets/dialog
import ../rules/batch { Batch }
import ../rules/cycle { Cycle }
import ../rules/wash { Action }
import ../state/batches
import ./corrections { AddedMore, ChangeMinutes, OtherAmount, OtherFill, RinseFirst }
import ./shade { ExtensionNote, ShadePrompt, ShadeWarning }
import ./undo { is_undo_focused }
import ./units
import ./words

table Say                    | text: Literal? {
  dry_cloth(heat: Text)      | `Water at {heat}. The cloth is dry, so this is the whole bath.`
  wet_cloth(heat: Text, held: Text, total: Text) | `Water at {heat}. The cloth already holds {held}, which makes {total}.`
  lowest_level(water: Text)  | `That’s the machine’s lowest level. The recipe’s ratio alone would give {water}.`
  has_to_wait(bath: Text, substance: Text, amount: Int, limit: Int) | `“{bath}” has to wait. {substance} is at {amount, number} mg/kg, and its limit is {limit, number}.`
  filled                     | `Filled`
  added                      | `Added`
  hold_heat(heat: Text)      | `Hold the bath at {heat}.`
  start                      | `Start the timer`
  stopped                    | `Drum stopped`
  stop_early                 | `Stop early`
  ask_to_stop                | `Stop before the time is up?`
  stop_is_recorded           | `The record will show how long the drum ran.`
  will_not_count(time: Text) | `This rinse won’t count, or take any residue away, unless it has run for {time}.`
  stop_now                   | `Stop now`
  will_keep(water: Text)     | `The cloth will keep about {water}.`
  drained                    | `Drained`
}

Say is translated

pub view Prompt(batch: Batch, cycle: Cycle) {
  match batch.wash.stage {
    :fill => <FillPrompt batch={batch} cycle={cycle}/>
    :dose => <DosePrompt batch={batch} cycle={cycle}/>
    :ready(_) => {
      <ExtensionNote wash={batch.wash}/>
      <p class="detail">{say(:hold_heat(units.celsius(cycle.bath.celsius)))}</p>
      <Done batch={batch} step={:started} label={:start}>
        <ChangeMinutes batch={batch}/>
        <AddedMore batch={batch}/>
      </Done>
    }
    :running => <RunningPrompt batch={batch} cycle={cycle}/>
    :shade => {
      <ShadePrompt batch={batch}/>
      <div class="row buttons"><AddedMore batch={batch}/></div>
    }
    :drain => {
      <p class="detail">{say(:will_keep(units.liters(batch.wash.job.held_liters(cycle.bath))))}</p>
      <ShadeWarning wash={batch.wash}/>
      <Done batch={batch} step={:drained} label={:drained}><AddedMore batch={batch}/></Done>
    }
    :finished | :abandoned => {}
  }
}

view Done(batch: Batch, step: Action, label: Say, children: view()) {
  <div class="row buttons">
    <BigButton batch={batch} step={step} label={label}/>
    children()
  </div>
}

view BigButton(batch: Batch, step: Action, label: Say) {
  var appeared = Clock.monotonic()

  // A key that's meant for Undo must never take a step.
  var takes_focus = not is_undo_focused()

  // This takes the focus, so it gets the second half of a double press on whatever led here.
  fn ignore_double_press(event: KeyEvent) {
    if event.key is "Enter" | " " and Clock.monotonic() - @appeared < batches.double_press {
      event.prevent_default()
    }
  }

  <button
    class="large go"
    autofocus={@takes_focus}
    on.keydown={ignore_double_press(event)}
    on.click={batches.take_step(batch, step)}
  >
    {say(label)}
  </button>
}

view FillPrompt(batch: Batch, cycle: Cycle) {
  job = batch.wash.job
  heat = units.celsius(cycle.bath.celsius)
  total = job.bath_liters(cycle.bath)

  <p class="detail">
    if cycle.before.liters == 0 {
      {say(:dry_cloth(heat))}
    } else {
      {say(:wet_cloth(heat, units.liters(cycle.before.liters), units.liters(total)))}
    }
    if job.ratio_liters(cycle.bath) < total {
      " {say(:lowest_level(units.liters(job.ratio_liters(cycle.bath))))}"
    }
  </p>
  if batch.wash.next_bath() is some(wanted) {
    for i, limit in cycle.before.broken_limits(job, wanted) key i {
      amount = cycle.before.residue.mg_per_kg(limit.substance, job.kg)
      <p class="caution">
        {say(:has_to_wait(wanted.name, words.substance(limit.substance), amount, limit.mg_per_kg))}
      </p>
    }
  }
  <Done batch={batch} step={:filled} label={:filled}>
    <OtherFill batch={batch} bath_name={words.bath_name(cycle)}/>
    <RinseFirst batch={batch}/>
  </Done>
}

view DosePrompt(batch: Batch, cycle: Cycle) {
  job = batch.wash.job
  dose = cycle.next_dose() else return
  base = match dose.basis {
    :per_liter => units.liters(cycle.liters())
    :per_kg => units.kg(job.kg)
  }

  <p class="product">{dose.product}</p>
  <p class="detail">"{units.rate(dose)} × {base}"</p>
  <Done batch={batch} step={:dosed(job.dose_grams(cycle.liters(), dose))} label={:added}>
    <OtherAmount batch={batch} product={dose.product}/>
  </Done>
}

view RunningPrompt(batch: Batch, cycle: Cycle) {
  action stop_early(seen: Batch) {
    skip if running

    var detail = say(:stop_is_recorded)
    if seen.wash.is_too_short(batches.now) {
      // This names the time, so it's still true if the question is left open past that.
      detail = "{say(:will_not_count(units.stopwatch(cycle.bath.seconds_to_count())))} {detail}"
    }

    if await dialog.confirm(say(:ask_to_stop), detail: detail, accept: say(:stop_now)) {
      batches.take_step(seen, :stopped)
    }
  }

  run = batch.wash.runs.last() else return

  <p class="detail">{say(:hold_heat(units.celsius(cycle.bath.celsius)))}</p>
  <progress
    aria-label={words.bath_name(cycle)}
    max={run.minutes * 60}
    value={batch.wash.timer_seconds(run, batches.now)}
  ></progress>
  <div class="row buttons">
    if batch.is_due(batches.now) {
      <BigButton batch={batch} step={:stopped} label={:stopped}/>
    } else {
      <button class="large quiet" on.click={stop_early(batch)}>{say(:stop_early)}</button>
    }
    // This is outside the `if`, so that what's being typed isn't lost when the time is up.
    <AddedMore batch={batch}/>
  </div>
}
