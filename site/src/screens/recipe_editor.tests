import test_tabs { BrowserTab, css, in_row, open_tab }
import ./operator { judge, load_washer, practice_until }

with test_tabs

const dark_rinse = "/recipes/6"

fn plan_for(tab: BrowserTab, recipe: Str) -> List<Text> {
  tab.visit("/load/1")
  tab.type("Recipe", recipe)
  tab.type("Dry weight (kg)", "80")
  tab.texts(css(".route h3"))
}

test "a tighter limit brings more rinses, and a blank one brings none" {
  (limit, rinses) = each(("7", 3), ("", 0))
  tab = open_tab(dark_rinse)
  tab.click("Edit Soften")
  tab.type("Detergent", limit)
  for label in ["Keep this bath", "Save"] { tab.click(label) }
  expect plan_for(tab, "Dark rinse wash").count(name => name == "Added rinse") == rinses
  expect tab.browser_messages() == []
}

test "a mistyped limit isn't taken for no limit" {
  tab = open_tab(dark_rinse)
  tab.click("Edit Soften")
  tab.type("Detergent", each("1o0", "0"))
  tab.click("Keep this bath")
  expect tab.is_visible("Keep this bath")
  tab.press("escape")
  tab.click("Throw it away")
  expect tab.texts(css(".badge")) == ["Detergent ≤ 100 mg/kg"]
}

test "a recipe is written from nothing" {
  tab = open_tab("/recipes/new")
  tab.type("Recipe name", "Salt soak")
  tab.type("Most in a batch (min)", "7")
  for label in ["Add a bath", "Add a dose", "Add a dose"] { tab.click(label) }
  tab.type("Product 2", "Salt")
  tab.click("Remove product 1")
  tab.type("Bath name", "Soak")
  tab.type("Amount", "2.5")
  tab.type("Unit", "g/kg")
  tab.type("Leaves", "Not tracked")
  for label in ["Keep this bath", "Save"] { tab.click(label) }
  expect plan_for(tab, "Salt soak") == ["Soak"]
  expect tab.texts(css(".doses")) == ["Salt 200 g"]
  tab.visit("/recipes/7")
  expect (tab.value("One extension (min)"), tab.value("Most in a batch (min)")) == ("5", "7")
}

test "a product that's added after one was removed has nothing of any other" {
  tab = open_tab("/recipes/5")
  for label in ["Edit Bleach", "Remove product 2", "Add a dose"] { tab.click(label) }
  expect (tab.value("Product 1"), tab.value("Product 2")) == ("Soda ash", "")
  tab.click("Remove product 1")
  expect tab.count(css(".dose")) == 1
  expect (tab.value("Product 1"), tab.value("Amount"), tab.value("Leaves")) == ("", "", "")
}

test "baths are put in order with the keys" {
  tab = open_tab(dark_rinse)
  tab.press_in(in_row("Desize", css("button:not(.icon)")), "space")
  tab.press("down")
  tab.press("space")
  tab.click("Save")
  expect plan_for(tab, "Dark rinse wash") == ["Soften", "Desize"]
}

test "leaving with changes asks first, and Cancel throws them away" {
  tab = open_tab(dark_rinse)
  for label in ["Remove Desize", "Floor"] { tab.click(label) }
  expect tab.browser_messages() == ["Leave without saving this recipe?"]
  tab.click("Cancel")
  expect plan_for(tab, "Dark rinse wash") == ["Desize", "Added rinse", "Soften"]
}

test "each setting of a bath and of the added rinse reaches the plan" {
  tab = open_tab(dark_rinse)
  tab.type("Rinse water (L per kg)", "9.5")
  tab.type("Rinse heat (°C)", "25")
  tab.type("Rinse time (min)", "6")
  for label in ["Edit Desize", "Spin after draining"] { tab.click(label) }
  tab.type("Water (L per kg)", "7")
  tab.type("Temperature (°C)", "65")
  tab.type("Time (min)", "18")
  tab.click("Keep this bath")
  for label in ["Edit Soften", "Check the shade before draining", "Keep this bath", "Save"] {
    tab.click(label)
  }

  expect plan_for(tab, "Dark rinse wash") == ["Desize", "Added rinse", "Soften"]
  expect tab.texts(css(".settings")) == [
    "1:7 · 65 °C · 18 min · spin",
    "1:9.5 · 25 °C · 6 min",
    "1:5 · 40 °C · 15 min · shade check · spin",
  ]
}

test "a product counts toward the residue that's chosen for it" {
  tab = open_tab(dark_rinse)
  for label in ["Edit Desize", "Remove product 1"] { tab.click(label) }
  tab.type("Leaves", "Alkali")
  for label in ["Keep this bath", "Save"] { tab.click(label) }
  expect plan_for(tab, "Dark rinse wash") == ["Desize", "Soften"]
  expect tab.texts(css(".chart h3")) == ["Alkali"]
}

test "the extensions that are typed are the ones that a dark shade gets" {
  set_time_limit(120s)
  editor = open_tab(dark_rinse)
  editor.type("One extension (min)", "4")
  editor.type("Most in a batch (min)", "7")
  for label in ["Edit Desize", "Check the shade before draining", "Keep this bath", "Save"] {
    editor.click(label)
  }

  tab = load_washer(recipe: "Dark rinse wash")
  _ = practice_until(tab, "Check the shade")
  for minutes in [4, 3] {
    judge(tab, "too_dark")
    expect practice_until(tab, "Check the shade") == ["Run {minutes} min"]
  }

  expect tab.texts(css("[data-shade] span")) == ["No time left, so drain", "Drain", "Drain"]
}

test "an editor that was left open doesn't loosen a limit that has been tightened since" {
  (forgotten, tab) = (open_tab(dark_rinse), open_tab(dark_rinse))
  tab.click("Edit Soften")
  tab.type("Detergent", "7")
  for label in ["Keep this bath", "Save"] { tab.click(label) }
  forgotten.type("Rinse time (min)", "4")
  forgotten.click("Save")
  tab.visit(dark_rinse)
  expect tab.texts(css(".badge")) == ["Detergent ≤ 7 mg/kg"]
}
