// The laundry's machines and recipes, which are saved in the browser. A batch keeps its own copy of
// both, so a change here never reaches one that has begun.
import json { Json }
import storage
import ../rules/job { Machine }
import ../rules/recipe { Recipe }
import ./samples

data Laundry { machines: Map<Int, Machine>, recipes: Map<Int, Recipe>, next_id: Int }
Laundry is Json

live store = storage.slot("laundry", sample_laundry(), area: :unsent)

pub live is_unreadable = @store.is_unreadable
pub live machines = @store.value.machines
pub live recipes = @store.value.recipes

task save_again {
  run while @store.has_failed

  loop {
    await sleep(2s)
    @store.change(_ => {})
  }
}

fn sample_laundry() -> Laundry {
  var sample = Laundry { machines: Map(), recipes: Map(), next_id: 1 }
  for machine in samples.machines() {
    id = sample.take_id()
    sample.machines[id] = machine
  }

  for recipe in samples.recipes() {
    id = sample.take_id()
    sample.recipes[id] = recipe
  }

  sample
}

fn Laundry.take_id(edit self) -> Int {
  @next_id += 1
  @next_id - 1
}

// With no id, the machine is a new one.
pub fn save_machine(id: Int?, machine: Machine) {
  @store.change(saved => {
    key = id else saved.take_id()
    saved.machines[key] = machine
  })
}

pub fn remove_machine(id: Int) {
  @store.change(saved => saved.machines.retain((key, _) => key != id))
}

pub fn save_recipe(id: Int?, recipe: Recipe) {
  @store.change(saved => {
    key = id else saved.take_id()
    saved.recipes[key] = recipe
  })
}

pub fn remove_recipe(id: Int) {
  @store.change(saved => saved.recipes.retain((key, _) => key != id))
}
