import test_tabs { css, open_tab }
import ./operator { load_washer, prompt }

with test_tabs

test "a copy is a recipe of its own" {
  tab = open_tab("/recipes")
  for label in ["Copy Dark rinse wash", "Remove Desize", "Save"] { tab.click(label) }
  expect tab.texts(css(".list li"))[2..]
    == ["Dark rinse wash Desize → Soften", "Dark rinse wash (copy) Soften"]
}

test "a batch goes on after every recipe has been removed" {
  tab = load_washer()
  tab.click("Recipes")
  for name in tab.texts(css(".list b")) {
    tab.click("Remove {name}")
    tab.click("Remove")
  }

  tab.visit("/batches/1")
  expect prompt(tab) == "Fill 640 L"
  tab.visit("/load/2")
  expect tab.has_text(css(".empty"), "You can add one under Recipes.")
}

test "the examples never stand in for damaged recipes unannounced" {
  tab = open_tab("/recipes")
  tab.store(:unsent, "laundry", "damaged")
  expect tab.has_text(css(".alert"), "these are the examples")
}

test "a copy keeps its baths when the language is changed" {
  tab = open_tab("/recipes")
  for label in ["Copy Dark rinse wash", "Türkçe", "English"] {
    tab.click(label)
    expect tab.count(css(".summary")) == 2
  }
}
