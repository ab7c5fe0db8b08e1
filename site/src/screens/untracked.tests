// A limit can work only if an earlier bath's product counts toward it.
import json
import test_tabs { BrowserTab, css, in_row, open_tab }
import ../rules/batch { Batch }
import ../rules/fixtures { small_job, test_ticket }
import ../rules/forecast { expected_action }
import ../rules/recipe { Bath, Dose, Limit, Substance }
import ./operator { load_washer, open_saved, practice_until }

with test_tabs

// Types a bath with 10 g/kg of cellulase into a new recipe, and leaves its dialog open.
fn type_enzyme_wash() -> BrowserTab {
  tab = open_tab("/recipes/new")
  for label in ["Add a bath", "Add a dose"] { tab.click(label) }
  tab.type("Bath name", "Enzyme wash")
  tab.type("Water (L per kg)", "5")
  tab.type("Product 1", "Cellulase")
  tab.type("Amount", "10")
  tab.type("Unit", "g/kg")
  tab
}

test "a bath isn't kept until it's been said what its product leaves" {
  tab = type_enzyme_wash()
  expect tab.value("Leaves") == ""
  tab.click("Keep this bath")
  expect tab.texts(css("dialog .alert"))
    == ["Choose what each product leaves, even if that’s “Not tracked”."]
  expect tab.count(css(".summary")) == 0
}

fn warning(bath: Str, family: Str) -> Text {
  "“{bath}” limits {family}, but no earlier bath’s product leaves it. That limit can’t bring a rinse."
}

// Keeps the enzyme wash, and adds a bath after it with an enzyme limit of 10.
fn type_recipe(leaves: Str) -> BrowserTab {
  tab = type_enzyme_wash()
  tab.type("Leaves", leaves)
  for label in ["Keep this bath", "Add a bath"] { tab.click(label) }
  tab.type("Bath name", "Soften")
  tab.type("Water (L per kg)", "5")
  tab.type("Enzyme", "10")
  tab.click("Keep this bath")
  tab
}

test "an enzyme limit brings rinses, or else warnings and a record that says it wasn't tracked" {
  set_time_limit(120s)
  (leaves, warning_count, rinses, residue) =
    each(("Enzyme", 0, 3, "4"), ("Not tracked", 1, 0, "not tracked"))
  warnings = List.filled(warning_count, warning("Soften", "Enzyme"))
  editor = type_recipe(leaves)
  expect editor.texts(css(".alert")) == warnings
  editor.click("Save")

  // The choice is still there when the bath is opened again.
  editor.visit("/recipes/7")
  editor.click("Edit Enzyme wash")
  expect editor.value("Leaves") == if leaves == "Enzyme" { "enzyme" } else { "untracked" }

  editor.visit("/load/1")
  editor.type("Recipe", "New recipe")
  editor.type("Dry weight (kg)", "80")
  expect editor.texts(css(".alert")) == warnings
  expect editor.count(css(".route .added")) == rinses

  tab = load_washer(recipe: "New recipe")
  _ = practice_until(tab, "Unload")
  tab.click("Open the batch record")
  expect tab.texts(css("[data-column=residue] div")) == ["Enzyme {residue} ≤ 10 mg/kg"]
}

test "moving a bath ahead of the product that it limits brings the warning" {
  tab = type_recipe("Enzyme")
  tab.drag(
    in_row("Soften", css("button:not(.icon)")),
    in_row("Enzyme wash", css("button:not(.icon)")),
  )
  expect tab.texts(css(".summary b")) == ["Soften", "Enzyme wash"]
  expect tab.texts(css(".alert")) == [warning("Soften", "Enzyme")]
}

test "no example recipe has a warning" {
  tab = open_tab("/recipes/{each(4, 5, 6)}")
  expect tab.is_visible("Edit Soften") and tab.count(css(".alert")) == 0
}

// The product is 10 g/kg, of which the cloth keeps a fifth at each drain.
fn bath(name: Str, leaves: Substance?, limited: [Substance]) -> Bath {
  Bath {
    name,
    ratio: 5,
    celsius: 40,
    minutes: 5,
    doses: [Dose { product: "Product", rate: 10, basis: :per_kg, leaves }],
    limits: limited.map(substance => Limit { substance, mg_per_kg: 5000 }),
  }
}

// A saved laundry that has this saved batch's machine as 1, and its recipe as 2.
fn laundry_of(saved_batch: Str) -> Text {
  saved = json.parse(saved_batch)
  (machine, recipe) = (saved.at("job").at("machine").json(), saved.at("job").at("recipe").json())
  "\{\"machines\":[[1,{machine}]],\"recipes\":[[2,{recipe}]],\"next_id\":3}"
}

test "every screen tells a limit that a product counts toward from one that none does" {
  set_time_limit(180s)
  turn = each(0..6)
  names = ["Enzyme", "Alkali", "Acid", "Chlorine", "Sulfite", "Detergent"]
  (first, last, absent) = (turn, (turn + 1) % 6, (turn + 2) % 6)
  all = Substance.all

  // A family's product is in the same bath, the one before, an earlier one, a later one, or none.
  var job = small_job()
  job.recipe.baths = [
    bath("A", all[first], [all[first]]),
    bath("B", none, [all[first], all[last]]),
    bath("C", all[last], [all[first], all[absent]]),
  ]
  warnings = [warning("A", names[first]), warning("B", names[last]), warning("C", names[absent])]

  now = Clock.now()
  var batch = Batch(test_ticket(loaded: now), job)
  while expected_action(batch.wash) is some(step) { batch.record(step, now) }

  saved = json.encode(batch)
  tab = open_saved("/", [saved.bytes])
  tab.store(:unsent, "laundry", laundry_of(saved))
  tab.visit("/recipes/2")
  expect tab.texts(css(".alert")) == warnings
  tab.visit("/load/1")
  tab.type("Dry weight (kg)", "100")
  expect tab.texts(css(".alert")) == warnings
  tab.visit("/records/1")
  expect tab.texts(css("[data-column=residue] div")) == [
    "{names[first]} not tracked ≤ 5,000 mg/kg",
    "{names[first]} 2,000 ≤ 5,000 mg/kg",
    "{names[last]} not tracked ≤ 5,000 mg/kg",
    "{names[first]} 400 ≤ 5,000 mg/kg",
    "{names[absent]} not tracked ≤ 5,000 mg/kg",
  ]
  expect tab.texts(css("[data-substance={all[last].name}] li")) == ["– ≤5,000", "0", "2,000"]
}
