// The operator enters the load, and sees the whole wash scaled to it before starting.
import messages
import router
import ../parts/residue_chart { ResidueChart }
import ../parts/route { Route }
import ../parts/units
import ../rules/forecast { forecast }
import ../rules/job { Job, Kilograms, Machine, Misfit }
import ../rules/totals
import ../rules/wash { Wash }
import ../state/batches
import ../state/laundry
import ./layout { Layout, Missing }

table Say                                  | text: Literal? {
  title(machine: Text)                     | `Load {machine}`
  recipe                                   | `Recipe`
  weight                                   | `Dry weight (kg)`
  needs_recipe                             | `Choose a recipe to see the plan. You can add one under Recipes.`
  needs_weight(most: Text)                 | `Enter the dry weight to see the plan: 1 kg to {most}, with one decimal at most.`
  no_baths                                 | `This recipe has no baths yet.`
  too_heavy(most: Text)                    | `This machine takes at most {most}. Split the load, or use a larger machine.`
  too_much_water(needed: Text, most: Text) | `A bath would need {needed}, and this machine holds {most}. Lighten the load.`
  fresh_water                              | `Fresh water`
  carried_water                            | `Carried by the cloth`
  run_time                                 | `Run time`
  added_rinses                             | `Added rinses`
  lot                                      | `Lot or order`
  operator                                 | `Operator`
  start                                    | `Start the batch`
  is_busy                                  | `This machine has a batch in it.`
  no_storage                               | `The batch wasn’t started, because this browser can’t save it. Free some space or allow storage, and reload.`
  go_to_batch                              | `Go to the batch`
  practice                                 | `Practice, with a second for each minute`
}

Say is translated

view Load(machine_id: Int, practice: Bool = false) at "/load/{machine_id}" in Layout {
  if laundry.machines.get(machine_id) is some(machine) {
    <title>{say(:title(machine.name))}</title>
    <h1>{say(:title(machine.name))}</h1>
    if batches.in_machine(machine_id) is some(batch) {
      <div class="card empty">
        <p>{say(:is_busy)}</p>
        <a class="button" href="/batches/{batch.ticket.number}">{say(:go_to_batch)}</a>
      </div>
    } else if not batches.may_be_missing {
      <LoadForm machine_id={machine_id} machine={machine} begins_as_practice={practice}/>
    }
  } else {
    <Missing/>
  }
}

view LoadForm(machine_id: Int, machine: Machine, begins_as_practice: Bool) {
  var recipe_id = laundry.recipes.keys().first()
  var kg: Kilograms? = if begins_as_practice { machine.max_kg } else { none }
  var is_practice = begins_as_practice
  var lacks_storage = false
  var lot = ""
  var operator = batches.all.max_by(batch => batch.ticket.number)?.ticket.operator else ""

  live recipe = if @recipe_id is some(id) { laundry.recipes.get(id) } else { none }
  live job: Job? = if @recipe is some(recipe) and @kg is some(kg) {
    Job { recipe, machine, kg }
  } else {
    none
  }

  live can_start = @job is some(job) and job.misfit() is none

  fn start() {
    chosen = @job else return
    number = batches.start(
      chosen,
      machine_id,
      @lot.trim(),
      @operator.trim(),
      @is_practice,
    ) catch e {
      // If the job doesn't fit or the machine is busy, the screen is already saying so.
      @lacks_storage = e is batches.NoStorage(_)
      return
    }

    router.replace("/batches/{number}")
  }

  <div class="columns">
    <form class="card stack" on.submit={start()}>
      <label>
        {say(:recipe)}
        <select value={edit @recipe_id}>
          for id, choice in laundry.recipes key id { <option value="{id}">{choice.name}</option> }
        </select>
      </label>
      <label>
        {say(:weight)}
        <input class="large" inputmode="decimal" autocomplete="off" autofocus value={edit @kg}/>
      </label>
      <label>{say(:lot)} <input autocomplete="off" value={edit @lot}/></label>
      <label>{say(:operator)} <input value={edit @operator}/></label>
      <label>
        <input type="checkbox" role="switch" checked={edit @is_practice}/> {say(:practice)}
      </label>
      <button class="primary large" disabled={not @can_start}>{say(:start)}</button>
      if @lacks_storage {
        <p class="alert danger" role="alert">{say(:no_storage)}</p>
      }
    </form>
    <div class="wide stack">
      if @job is some(job) {
        <Plan job={job}/>
      } else if @recipe is none {
        <p class="card empty">{say(:needs_recipe)}</p>
      } else {
        <p class="card empty">{say(:needs_weight(units.kg(machine.max_kg)))}</p>
      }
    </div>
  </div>
}

view Plan(job: Job) {
  if job.misfit() is some(misfit) {
    <p class="alert warning" role="alert">{explain(misfit, job.machine)}</p>
  } else if plan_for(job) is some(plan) {
    <dl class="stats">
      <div><dt>{say(:fresh_water)}</dt><dd>{units.liters(totals.fresh_liters(plan))}</dd></div>
      <div><dt>{say(:carried_water)}</dt><dd>{units.liters(totals.carried_liters(plan))}</dd></div>
      <div><dt>{say(:run_time)}</dt><dd>{units.minutes(totals.set_minutes(plan))}</dd></div>
      <div><dt>{say(:added_rinses)}</dt><dd>{totals.added_rinses(plan)}</dd></div>
    </dl>
    <Route plan={plan}/>
    <ResidueChart plan={plan} drained={plan.cycles.size}/>
  }
}

fn plan_for(job: Job) -> Wash? {
  forecast(Wash(job) catch _ { return none })
}

fn explain(misfit: Misfit, machine: Machine) -> Text {
  match misfit {
    :no_baths => say(:no_baths)
    :too_heavy => say(:too_heavy(units.kg(machine.max_kg)))
    :too_much_water(liters) =>
      say(:too_much_water(units.liters(liters), units.liters(machine.max_liters)))
  }
}
