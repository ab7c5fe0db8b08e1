// A bath that gets more or less water than its prompt asked for.
import test_tabs { BrowserTab, css, open_tab }
import ../state/timing { DeviceClock }
import ./operator {
  charted, dismiss_refusal, fill_with, follow, load_washer, practice_until, press, prompt,
}
import ./real_time { SkippingClock, finish, real_time_until }

with test_tabs, DeviceClock = SkippingClock {}

test "two rinses of 320 L after the bleach bring a third, with or without a reload" {
  set_time_limit(120s)
  reloads = each(false, true)
  tab = load_washer(recipe: "Light bleach wash", is_practice: false)
  real_time_until(tab, "Fill 720 L")
  for _ in 0..2 {
    real_time_until(tab, "Fill 560 L")
    fill_with(tab, "320")
    if reloads { tab.reload() }
  }

  expect charted(tab, "chlorine")[5..9] == ["15,000", "3,000", "600", "75"]
  expect tab.texts(css(".route .water"))[6..9] == ["80 L + 320 L", "80 L + 320 L", "80 L + 560 L"]
  real_time_until(tab, "Fill 560 L")
  expect tab.is_visible("Bath 9 of 13 · Added rinse")
  expect finish(tab) == [
    "With deviations",
    "7. Added rinse · The fresh water was 320 L, in place of 560 L.",
    "8. Added rinse · The fresh water was 320 L, in place of 560 L.",
  ]
  expect tab.texts(css("[data-column=water]"))[6..8] == ["80 L + 320 L", "80 L + 320 L"]
  expect tab.texts(css("[data-column=bath] b"))[9] == "10. Neutralize"
  expect tab.texts(css("[data-column=residue]"))[9] == "Chlorine 75 ≤ 500 mg/kg"
  expect tab.texts(css(".facts dd"))[7..9] == ["6,560 L", "8"]
}

fn overfill_the_enzyme_bath() -> BrowserTab {
  tab = load_washer(recipe: "Light bleach wash", is_practice: false)
  real_time_until(tab, "Fill 320 L")
  fill_with(tab, "420")
  tab
}

test "only a bath's own per-liter doses and its drain go by its real water" {
  set_time_limit(120s)
  tab = overfill_the_enzyme_bath()
  expect tab.texts(css(".instruction, .product, .detail"))
    == ["Add 250 g", "Acetic acid", "0.5 g/L × 500 L"]
  follow(tab)
  expect prompt(tab) == "Add 800 g"
  real_time_until(tab, "Drain")
  follow(tab)
  expect (charted(tab, "enzyme")[2], charted(tab, "acid")[2]) == ("1,620", "500")
  expect prompt(tab) == "Fill 560 L"
  expect finish(tab)
    == ["With deviations", "3. Enzyme wash · The fresh water was 420 L, in place of 320 L."]
}

test "a different fill that's undone leaves no trace" {
  set_time_limit(120s)
  tab = overfill_the_enzyme_bath()
  for label in ["Undo last step", "Filled"] { press(tab, label) }
  expect prompt(tab) == "Add 200 g"
  expect finish(tab) == ["To recipe", "None recorded."]
}

fn at_the_added_rinse() -> BrowserTab {
  tab = load_washer(recipe: "Dark rinse wash", is_practice: false)
  real_time_until(tab, "Fill 560 L")
  tab
}

test "a fill that's out of range, or isn't whole, is refused with the range" {
  set_time_limit(120s)
  tab = at_the_added_rinse()
  saved = tab.stored_file("batches/1")?.text()
  for liters in [
    "", "169", "1421", "320.5", "32,0", "1.200", "-320", "lots", "9223372036854775807",
  ] {
    fill_with(tab, liters)
    expect (liters, dismiss_refusal(tab)) == (liters, ["Enter 170 to 1,420 L, in whole liters."])
  }

  expect prompt(tab) == "Fill 560 L" and tab.stored_file("batches/1")?.text() == saved
}

test "the range goes by the held water and the load" {
  tab = load_washer(recipe: "Dark rinse wash")
  fill_with(tab, "249")
  expect dismiss_refusal(tab) == ["Enter 250 to 1,500 L, in whole liters."]
  for label in ["Abandon batch", "Abandon"] { press(tab, label) }

  heavy = open_tab("/load/1?practice=true")
  heavy.type("Recipe", "Dark rinse wash")
  heavy.type("Dry weight (kg)", "100")
  heavy.click("Start the batch")
  _ = practice_until(heavy, "Fill 700 L")
  fill_with(heavy, "199")
  expect dismiss_refusal(heavy) == ["Enter 200 to 1,400 L, in whole liters."]
}

test "the ends of the range are accepted, and the prompted amount is to recipe" {
  set_time_limit(120s)
  (liters, detergent, outcome) = each(
    ("170", "500 160 20 3", "With deviations"),
    ("1420", "500 27 3", "With deviations"),
    ("1,420", "500 27 3", "With deviations"),
    ("560", "500 63 7", "To recipe"),
  )
  tab = at_the_added_rinse()
  fill_with(tab, liters)
  expect charted(tab, "detergent").join(" ") == detergent
  expect finish(tab)[0] == outcome
}

test "a refused fill's dialog opens afresh, and the doses and rinses follow the next answer" {
  set_time_limit(120s)
  note = "The residue and the rinses are worked out from what really went in."
  tab = load_washer(recipe: "Light bleach wash", is_practice: false)
  fill_with(tab, "249")
  expect tab.texts(css("dialog h2, dialog p, dialog button"))
    == ["Desize", "Enter 250 to 1,500 L, in whole liters.", note, "Cancel", "Record it"]
  for label in ["Cancel", "I filled a different amount"] { tab.click(label) }
  expect tab.value("Liters of fresh water") == "" and tab.texts(css("dialog p")) == [note]
  tab.type("Liters of fresh water", "1,000")
  press(tab, "Record it")
  expect prompt(tab) == "Add 1,000 g"
  follow(tab)
  expect prompt(tab) == "Add 500 g"
  tab.click("I added a different amount")
  tab.type("Grams added", "0")
  press(tab, "Record it")
  expect tab.texts(css(".route h3"))[..2] == ["Desize", "Enzyme wash"]
  expect finish(tab) == [
    "With deviations",
    "1. Desize · The fresh water was 1,000 L, in place of 640 L.",
    "1. Desize · Detergent was 0 g, in place of 500 g.",
  ]
  expect tab.count(css("tbody tr")) == 11 and tab.texts(css(".facts dd"))[7..9] == ["6,280 L", "6"]
}
