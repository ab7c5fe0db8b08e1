// The dialog that adds a machine or changes one.
import messages
import ../rules/job { Machine }
import ./editing { EditDialog, SaveOrCancel }

table Say         | text: Literal? {
  title           | `Machine`
  name            | `Name`
  max_kg          | `Largest load (kg)`
  min_liters      | `Lowest level (L)`
  max_liters      | `Highest level (L)`
  drained_pickup  | `Water held after a drain (%)`
  spun_pickup     | `Water held after a spin (%)`
  how_to_measure  | `To find the water held, weigh a load dry and then wet. If 100 kg becomes 180 kg, it holds 80%.`
  levels_swapped  | `The lowest level can’t be above the highest.`
  pickups_swapped | `A spin can’t leave more water than a drain.`
}

Say is translated

pub view MachineForm(machine: Machine, on.save: Machine, on.close) {
  var problem: Say? = none

  fn submit(entered: Machine) {
    if entered.min_liters > entered.max_liters {
      @problem = :levels_swapped
    } else if entered.spun_pickup > entered.drained_pickup {
      @problem = :pickups_swapped
    } else {
      on.save(entered)
    }
  }

  <EditDialog aria-label={say(:title)} on.close={on.close()}>
    <h2>{say(:title)}</h2>
    // allow(unchecked-edit): `laundry.save_machine` is given the machine as it was opened.
    <form on.submit={submit(form)}>
      <div class="fields">
        <label>{say(:name)} <input name="name" value={machine.name}/></label>
        <label>
          {say(:max_kg)} <input name="max_kg" inputmode="decimal" value={machine.max_kg}/>
        </label>
        <label>
          {say(:min_liters)}
          <input name="min_liters" inputmode="numeric" value={machine.min_liters}/>
        </label>
        <label>
          {say(:max_liters)}
          <input name="max_liters" inputmode="numeric" value={machine.max_liters}/>
        </label>
        <label>
          {say(:drained_pickup)}
          <input name="drained_pickup" inputmode="numeric" value={machine.drained_pickup}/>
        </label>
        <label>
          {say(:spun_pickup)}
          <input name="spun_pickup" inputmode="numeric" value={machine.spun_pickup}/>
        </label>
      </div>
      <p class="muted">{say(:how_to_measure)}</p>
      if @problem is some(problem) { <p class="alert danger" role="alert">{say(problem)}</p> }
      <SaveOrCancel on.cancel={on.close()}/>
    </form>
  </EditDialog>
}
