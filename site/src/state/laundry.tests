import test_tabs { css, open_tab }

// This is just as the first release saved it, so don't edit it.
const old_laundry: [u8] = embed "golden/laundry.json"

test "old machines and recipes give the plan that they did" with test_tabs {
  tab = open_tab("/")
  tab.store(:unsent, "laundry", old_laundry.utf8_lossy())
  tab.reload()
  expect tab.texts(css("article h2")) == ["Washer 1", "Washer 2"]
  tab.click("Load Washer 1")
  tab.type("Recipe", "Enzyme and soften")
  tab.type("Dry weight (kg)", "100")
  expect tab.texts(css(".water")) == ["900 L", "60 L + 940 L", "60 L + 940 L", "60 L + 440 L"]
  expect tab.texts(css(".doses b")) == ["1,000 g", "2,000 g"]
  expect tab.count(css(".alert")) == 0
  for label in ["Recipes", "Edit Enzyme and soften"] { tab.click(label) }
  expect tab.value("Longest stand (min)") == "10"
}

test "no editor saves over what it hasn't seen, or loses its typing" with test_tabs {
  set_time_limit(120s)
  (address, name, field) =
    each(("/recipes", "Dark rinse wash", "Recipe name"), ("/machines", "Washer 2", "Name"))
  (mine, other) = (open_tab(address), open_tab(address))
  mine.click("Edit {name}")
  mine.type(field, "Mine")
  if each("change", "remove") == "change" {
    other.click("Edit {name}")
    other.type(field, "Theirs")
    other.click("Save")
  } else {
    other.click("Remove {name}")
    other.click("Remove")
  }

  theirs = other.stored(:unsent, "laundry")
  mine.click("Save")
  expect other.stored(:unsent, "laundry") == theirs
  mine.press("escape")
  expect other.stored(:unsent, "laundry") == theirs and mine.value(field) == "Mine"
  for label in ["Save", "Save mine"] { mine.click(label) }
  other.reload()
  expect other.count(css(".list b")) == 3 and other.texts(css(".list b")).has("Mine")
}

test "a change of language isn't taken for another tab's change" with test_tabs {
  tab = open_tab("/recipes")
  labels = each(["Türkçe", "Düzenle: Koyu rinse yıkama"], ["Edit Dark rinse wash", "Türkçe"])
  for label in labels { tab.click(label) }
  tab.click("Kaydet")
  expect tab.address() == "/recipes"
}
