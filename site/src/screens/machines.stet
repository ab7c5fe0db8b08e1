// The laundry's machines, to add, change and remove.
import icons { Icon }
import messages
import widgets/dialog
import ../parts/editing { confirm_overwrite }
import ../parts/machine_form { MachineForm }
import ../parts/units
import ../rules/job { Machine }
import ../state/batches
import ../state/laundry
import ../state/samples
import ./layout { Layout }

table Say                   | text: Literal? {
  title                     | `Machines`
  explanation               | `A change applies to the batches that are loaded after it.`
  add                       | `Add a machine`
  description(weight: Text, least: Text, most: Text, drained: Int, spun: Int) | `Up to {weight} · {least} to {most} · cloth holds {drained}% drained, {spun}% spun`
  change(name: Text)        | `Edit {name}`
  remove(name: Text)        | `Remove {name}`
  ask_to_remove(name: Text) | `Remove {name}?`
  confirm_removal           | `Remove`
}

Say is translated

view Machines() at "/machines" in Layout {
  // The id is none for a machine that's being added.
  var editing: (Int?, Machine)? = none

  action save(id: Int?, edited: Machine, original: Machine) {
    skip if running

    if not laundry.save_machine(id, edited, original) {
      if not await confirm_overwrite() { return }
      _ = laundry.save_machine(id, edited, none)
    }

    @editing = none
  }

  <title>{say(:title)}</title>
  <header>
    <hgroup><h1>{say(:title)}</h1><p>{say(:explanation)}</p></hgroup>
    <button class="primary" on.click={@editing = (none, samples.new_machine())}>
      <Icon name={icons.plus}/>{say(:add)}
    </button>
  </header>
  if not laundry.machines.is_empty() {
    <div class="card">
      <ul class="list">
        for id, machine in laundry.machines key id {
          <MachineRow id={id} machine={machine} on.open={@editing = (id, machine)}/>
        }
      </ul>
    </div>
  }
  if @editing is some((id, machine)) {
    <MachineForm machine={machine} on.save={save(id, value, machine)} on.close={@editing = none}/>
  }
}

view MachineRow(id: Int, machine: Machine, on.open) {
  live is_busy = batches.may_be_missing or batches.in_machine(id) is not none

  action remove() {
    skip if running

    is_sure = await dialog.confirm(
      say(:ask_to_remove(machine.name)),
      accept: say(:confirm_removal),
      is_destructive: true,
    )
    if is_sure and not @is_busy { laundry.remove_machine(id) }
  }

  <li>
    <div><b>{machine.name}</b><small>{describe(machine)}</small></div>
    <button class="icon" aria-label={say(:change(machine.name))} on.click={on.open()}>
      <Icon name={icons.pencil}/>
    </button>
    <button
      class="icon"
      aria-label={say(:remove(machine.name))}
      disabled={@is_busy}
      on.click={remove()}
    >
      <Icon name={icons.trash_2}/>
    </button>
  </li>
}

fn describe(machine: Machine) -> Text {
  (least, most) = (units.liters(machine.min_liters), units.liters(machine.max_liters))
  say(
    :description(units.kg(machine.max_kg), least, most, machine.drained_pickup, machine.spun_pickup)
  )
}
