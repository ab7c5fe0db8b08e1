// The operator enters the load, and sees the whole wash scaled to it before starting.
import messages
import ../parts/route { Route }
import ../parts/units
import ../rules/forecast { forecast }
import ../rules/job { Job, Kilograms, Machine, Misfit }
import ../rules/totals
import ../rules/wash { Wash }
import ../state/laundry
import ./layout { Layout, Missing }

table Say                                  | text: Literal? {
  title(machine: Text)                     | `Load {machine}`
  recipe                                   | `Recipe`
  weight                                   | `Dry weight (kg)`
  needs_recipe                             | `Choose a recipe to see the plan. You can add one under Recipes.`
  needs_weight(most: Text)                 | `Enter the dry weight to see the plan: 1 kg to {most}, with one decimal at most.`
  no_baths                                 | `This recipe has no baths yet.`
  too_heavy(most: Text)                    | `This machine takes at most {most}. Split the load, or use a larger machine.`
  too_much_water(needed: Text, most: Text) | `A bath would need {needed}, and this machine holds {most}. Lighten the load.`
  fresh_water                              | `Fresh water`
  carried_water                            | `Carried by the cloth`
  run_time                                 | `Run time`
  added_rinses                             | `Added rinses`
}

Say is translated

view Load(machine_id: Int) at "/load/{machine_id}" in Layout {
  if laundry.machines.get(machine_id) is some(machine) {
    <title>{say(:title(machine.name))}</title>
    <h1>{say(:title(machine.name))}</h1>
    <LoadForm machine={machine}/>
  } else {
    <Missing/>
  }
}

view LoadForm(machine: Machine) {
  var recipe_id = laundry.recipes.keys().first()
  var kg: Kilograms? = none

  live recipe = if @recipe_id is some(id) { laundry.recipes.get(id) } else { none }
  live job: Job? = if @recipe is some(recipe) and @kg is some(kg) {
    Job { recipe, machine, kg }
  } else {
    none
  }

  <div class="columns">
    <form class="card stack">
      <label>
        {say(:recipe)}
        <select value={edit @recipe_id}>
          for id, choice in laundry.recipes key id { <option value="{id}">{choice.name}</option> }
        </select>
      </label>
      <label>
        {say(:weight)} <input
          class="large"
          inputmode="decimal"
          autocomplete="off"
          autofocus
          value={edit @kg}
        />
      </label>
    </form>
    <div class="wide stack">
      if @job is some(job) {
        <Plan job={job}/>
      } else if @recipe is none {
        <p class="card empty">{say(:needs_recipe)}</p>
      } else {
        <p class="card empty">{say(:needs_weight(units.kg(machine.max_kg)))}</p>
      }
    </div>
  </div>
}

view Plan(job: Job) {
  if job.misfit() is some(misfit) {
    <p class="alert warning" role="alert">{explain(misfit, job.machine)}</p>
  } else if plan_for(job) is some(plan) {
    <dl class="stats">
      <div><dt>{say(:fresh_water)}</dt><dd>{units.liters(totals.fresh_liters(plan))}</dd></div>
      <div><dt>{say(:carried_water)}</dt><dd>{units.liters(totals.carried_liters(plan))}</dd></div>
      <div><dt>{say(:run_time)}</dt><dd>{units.minutes(totals.set_minutes(plan))}</dd></div>
      <div><dt>{say(:added_rinses)}</dt><dd>{totals.added_rinses(plan)}</dd></div>
    </dl>
    <Route plan={plan}/>
  }
}

fn plan_for(job: Job) -> Wash? {
  forecast(Wash(job) catch _ { return none })
}

fn explain(misfit: Misfit, machine: Machine) -> Text {
  match misfit {
    :no_baths => say(:no_baths)
    :too_heavy => say(:too_heavy(units.kg(machine.max_kg)))
    :too_much_water(liters) =>
      say(:too_much_water(units.liters(liters), units.liters(machine.max_liters)))
  }
}
