// A rinse that the operator asks for, as when a test strip still shows chlorine.
import test_tabs { BrowserTab, css }
import ../state/timing { DeviceClock }
import ./operator { charted, fill_with, follow, load_washer, practice_until, press, prompt }
import ./real_time { SkippingClock, finish, real_time_until, stop_after }

with test_tabs, DeviceClock = SkippingClock {}

fn at_the_softener() -> BrowserTab {
  tab = load_washer(recipe: "Dark rinse wash", is_practice: false)
  real_time_until(tab, "Fill 560 L")
  expect not tab.is_visible("Rinse first")
  real_time_until(tab, "Fill 320 L")
  tab
}

test "an extra rinse is a deviation and not an added rinse, with or without a reload" {
  set_time_limit(120s)
  tab = at_the_softener()
  press(tab, "Rinse first")
  if each(false, true) { tab.reload() }
  expect tab.is_visible("Bath 3 of 4 · Extra rinse") and not tab.is_visible("Rinse first")
  expect tab.texts(css("[data-substance=detergent] li")) == ["500 ≤100", "63 ≤100", "8 ≤100", "1"]
  expect finish(tab) == ["With deviations", "3. Extra rinse · The operator chose this rinse."]
  expect tab.texts(css("tbody tr"))[2]
    == "3. Extra rinse 1:8 · 30 °C · 3 min 80 L + 560 L 3:00 of 3 min, from 9:18 AM"
  expect tab.texts(css("[data-column=residue]"))[3] == "Detergent 8 ≤ 100 mg/kg"
  expect tab.texts(css(".facts dd"))[7..9] == ["2,080 L", "1"]
}

test "a choice that's undone leaves no trace" {
  tab = at_the_softener()
  for label in ["Rinse first", "Undo last step"] { press(tab, label) }
  expect prompt(tab) == "Fill 320 L"
  expect finish(tab) == ["To recipe", "None recorded."]
}

test "a choice isn't a deviation until it's filled" {
  tab = load_washer()
  press(tab, "Rinse first")
  tab.visit("/records/1")
  expect tab.texts(css(".deviations p")) == ["None recorded."]
  for label in ["Back to the prompts", "Filled"] { press(tab, label) }
  tab.visit("/records/1")
  expect tab.texts(css(".deviations p")) == ["1. Extra rinse · The operator chose this rinse."]
}

test "a rinse before the first bath wets the cloth, and changes no dose" {
  tab = load_washer(recipe: "Dark rinse wash")
  press(tab, "Rinse first")
  expect tab.texts(css(".route .water"))[..2] == ["640 L", "80 L + 560 L"]
  _ = practice_until(tab, "Fill 560 L")
  expect tab.is_visible("Bath 2 of 4 · Desize")
  follow(tab)
  expect tab.texts(css(".instruction, .product")) == ["Add 640 g", "Amylase"]
}

test "an extra rinse can be chosen again, and can be filled differently or be too short" {
  set_time_limit(120s)
  tab = at_the_softener()
  for label in ["Rinse first", "Filled"] { press(tab, label) }
  expect stop_after(tab, 1m).starts_with("This rinse won’t count")
  for label in ["Drained", "Rinse first"] { press(tab, label) }
  fill_with(tab, "170")
  expect charted(tab, "detergent") == ["500", "63", "63", "20", "3"]
  expect finish(tab) == [
    "With deviations",
    "3. Extra rinse · The operator chose this rinse.",
    "3. Extra rinse · The drum ran 1:00, in place of 3 min.",
    "4. Extra rinse · The operator chose this rinse.",
    "4. Extra rinse · The fresh water was 170 L, in place of 560 L.",
  ]
}
