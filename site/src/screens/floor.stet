// The first screen, which has a card for each machine.
import messages
import ../parts/drum { Drum, LoadedDrum }
import ../parts/instruction { instruction }
import ../parts/units
import ../parts/words
import ../rules/batch { Batch }
import ../rules/job { Machine }
import ../state/batches
import ../state/laundry
import ./layout { Layout }

table Say                             | text: Literal? {
  title                               | `Wash floor`
  introduction                        | `Load a machine, and be guided through every fill, dose, run and drain.`
  is_free                             | `Free`
  capacity(weight: Text, water: Text) | `Up to {weight} and {water}`
  load(machine: Text)                 | `Load {machine}`
  go_to(machine: Text)                | `Go to {machine}`
  no_machines                         | `There are no machines yet. Add one under Machines.`
  invitation                          | `New here? Wet jeans carry water and chemicals from one bath into the next. This guide takes that water off each fill, and adds rinses until the jeans are clean enough to go on.`
  practice                            | `Try a practice batch`
}

Say is translated

view Floor() at "/" in Layout {
  <title>{say(:title)}</title>
  <header><hgroup><h1>{say(:title)}</h1><p>{say(:introduction)}</p></hgroup></header>
  if batches.may_be_missing and batches.all.is_empty() { return }
  if laundry.machines.is_empty() { <p class="card empty">{say(:no_machines)}</p> }
  <div class="machines">
    for id, machine in laundry.machines key id {
      if batches.in_machine(id) is some(batch) {
        <BusyMachine name={machine.name} batch={batch}/>
      } else if not batches.may_be_missing {
        <FreeMachine id={id} machine={machine}/>
      }
    }
    for batch in batches.active key batch.ticket.number {
      if laundry.machines.has(batch.ticket.machine_id) { continue }
      <BusyMachine name={batch.wash.job.machine.name} batch={batch}/>
    }
  </div>
  if batches.all.is_empty() and laundry.machines.keys().first() is some(id) {
    <div class="card row invitation">
      <p>{say(:invitation)}</p>
      <a class="button primary large" href="/load/{id}?practice=true">{say(:practice)}</a>
    </div>
  }
}

view FreeMachine(id: Int, machine: Machine) {
  <article>
    <header class="dark"><h2>{machine.name}</h2><Drum/></header>
    <div class="state">
      <strong>{say(:is_free)}</strong>
      <p class="muted">
        {say(:capacity(units.kg(machine.max_kg), units.liters(machine.max_liters)))}
      </p>
    </div>
    <a class="button large" href="/load/{id}">{say(:load(machine.name))}</a>
  </article>
}

view BusyMachine(name: Str, batch: Batch) {
  <article>
    <header class="dark"><h2>{name}</h2><LoadedDrum wash={batch.wash}/></header>
    <div class="state">
      <strong>{instruction(batch, batches.now)}</strong>
      if batch.wash.current() is some(cycle) { <p>{words.bath_name(cycle)}</p> }
      <p class="muted">{words.summary(batch)}</p>
    </div>
    <a class="button primary large" href="/batches/{batch.ticket.number}">{say(:go_to(name))}</a>
  </article>
}
