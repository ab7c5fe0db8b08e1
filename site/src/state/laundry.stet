// The laundry's machines and recipes, which are saved in the browser. A batch keeps its own copy of
// both, so a change here never reaches one that has begun.
import json { Json }
import storage
import ../rules/job { Machine }
import ../rules/recipe { Recipe }
import ./samples

data Laundry { machines: Map<Int, Machine>, recipes: Map<Int, Recipe>, next_id: Int }
Laundry is Json

live store = storage.slot("laundry", sample_laundry(), area: :unsent)

pub live is_unreadable = @store.is_unreadable
pub live machines = @store.value.machines
pub live recipes = @store.value.recipes

task save_again {
  run while @store.has_failed

  loop {
    await sleep(2s)
    @store.change(_ => {})
  }
}

fn sample_laundry() -> Laundry {
  var sample = Laundry { machines: Map(), recipes: Map(), next_id: 1 }
  for machine in samples.machines() {
    id = sample.take_id()
    sample.machines[id] = machine
  }

  for recipe in samples.recipes() {
    id = sample.take_id()
    sample.recipes[id] = recipe
  }

  sample
}

fn Laundry.take_id(edit self) -> Int {
  @next_id += 1
  @next_id - 1
}

// Until something is saved there are only the examples, whose names follow the page's language.
fn could_have_changed(id: Int?) -> Bool { id is not none and @store.found is not none }

// Returns false if the value that was `seen` has since been changed or removed.
fn put<T: Equal + Copy + Owned>(edit saved: Map<Int, T>, id: Int, value: T, seen: T?) -> Bool {
  if seen is not none and saved.get(id) != seen { return false }
  saved[id] = value
  true
}

// With no id, the machine is a new one. With nothing `seen`, it replaces whatever is there.
pub fn save_machine(id: Int?, machine: Machine, seen: Machine?) -> Bool {
  expected = if could_have_changed(id) { seen } else { none }
  @store.change(saved => {
    key = id else saved.take_id()
    put(edit saved.machines, key, machine, expected)
  })
}

pub fn remove_machine(id: Int) {
  @store.change(saved => saved.machines.retain((key, _) => key != id))
}

pub fn save_recipe(id: Int?, recipe: Recipe, seen: Recipe?) -> Bool {
  expected = if could_have_changed(id) { seen } else { none }
  @store.change(saved => {
    key = id else saved.take_id()
    put(edit saved.recipes, key, recipe, expected)
  })
}

pub fn remove_recipe(id: Int) {
  @store.change(saved => saved.recipes.retain((key, _) => key != id))
}
