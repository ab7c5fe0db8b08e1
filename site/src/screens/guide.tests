import test_tabs { css, open_tab, wait }
import ./operator { follow, judge, load_washer, practice_until, press, prompt }

with test_tabs

test "every fill, dose, run and drain is prompted in order" {
  tab = load_washer(recipe: "Dark rinse wash")
  expect practice_until(tab, "Unload") == [
    "Fill 640 L", "Add 640 g", "Add 320 g", "Run 15 min", "Drain",
    "Fill 560 L", "Run 3 min", "Drain",
    "Fill 320 L", "Add 1,600 g", "Run 15 min", "Drain and spin",
  ]
  tab.click("Floor")
  expect tab.is_visible("Load Washer 1")
}

test "a prompt shows its working" {
  tab = load_washer()
  _ = practice_until(tab, "Fill 320 L")
  expect tab.is_visible("Bath 3 of 7 · Enzyme wash")
  expect tab.texts(css("li.done h3")) == ["Desize", "Rinse"]
  expect tab.texts(css("li[aria-current] h3")) == ["Enzyme wash"]
  expect tab.is_visible("Water at 50 °C. The cloth already holds 80 L, which makes 400 L.")
  follow(tab)
  expect tab.texts(css(".product, .detail")) == ["Acetic acid", "0.5 g/L × 400 L"]
  follow(tab)
  expect tab.texts(css(".product, .detail")) == ["Cellulase", "10 g/kg × 80 kg"]
}

test "a small load is told why it gets more water than its ratio, and the drum shows the level" {
  tab = open_tab("/load/2")
  tab.type("Dry weight (kg)", "20")
  tab.click("Start the batch")
  expect prompt(tab) == "Fill 400 L"
  expect tab.has_text(css(".detail"), "The recipe’s ratio alone would give 160 L.")
  expect tab.attribute(css("svg .water"), "style") == "transform: translateY(92px);"
  tab.click("Filled")
  expect tab.attribute(css("svg .water"), "style") == "transform: translateY(68px);"
}

test "an added rinse says which limit called for it" {
  tab = load_washer(recipe: "Dark rinse wash")
  _ = practice_until(tab, "Fill 560 L")
  expect tab.texts(css(".caution"))
    == ["“Soften” has to wait. Detergent is at 500 mg/kg, and its limit is 100."]
  _ = practice_until(tab, "Fill 320 L")
  expect tab.count(css(".caution")) == 0
}

test "a shade that stays dark gets 5, 5 and 2 minutes, and is then drained" {
  set_time_limit(120s)
  tab = load_washer()
  _ = practice_until(tab, "Check the shade")
  for minutes in [5, 5, 2] {
    expect tab.is_visible("Run {minutes} min more")
    judge(tab, "too_dark")
    expect practice_until(tab, "Check the shade") == ["Run {minutes} min"]
  }

  tab.reload()
  expect tab.has_text(css(".detail"), "Extensions so far: 12 of 12 min.")
  judge(tab, "too_dark")
  expect prompt(tab) == "Drain" and tab.has_text(css(".caution"), "still dark")
}

test "the timer goes by the clock, through a reload and past its end" {
  set_time_limit(180s)
  tab = load_washer(is_practice: false)
  _ = practice_until(tab, "Run 15 min")
  tab.click("Start the timer")
  expect prompt(tab) == "15:00"
  wait(90.5s)
  tab.reload()
  expect prompt(tab) == "13:30"
  expect tab.attribute(css("progress"), "value") == "90"
  expect tab.attribute(css("progress"), "max") == "900"
  wait(815.2s)
  expect prompt(tab) == "Stop the drum +0:05"
}

test "stopping early takes a second answer" {
  tab = load_washer()
  _ = practice_until(tab, "Run 15 min")
  for label in ["Start the timer", "Stop early", "Cancel"] { press(tab, label) }
  for label in ["Stop early", "Stop now"] { press(tab, label) }
  expect prompt(tab) == "Drain"
}

test "a double tap takes only one step" {
  tab = load_washer()
  tab.click("Filled")
  tab.click("Added")
  expect prompt(tab) == "Add 640 g"
}

test "a run is told its own bath's heat, and a drain the water that the cloth will keep" {
  tab = load_washer(recipe: "Dark rinse wash")
  _ = practice_until(tab, "Run 15 min")
  expect tab.texts(css(".detail")) == ["Hold the bath at 60 °C."]
  tab.click("Start the timer")
  wait(15s)
  expect tab.texts(css(".detail")) == ["Hold the bath at 60 °C."]
  press(tab, "Drum stopped")
  expect tab.texts(css(".detail")) == ["The cloth will keep about 80 L."]
  _ = practice_until(tab, "Drain and spin")
  expect tab.texts(css(".detail")) == ["The cloth will keep about 44 L."]
}

test "a warning about the shade is only for the bath that was checked" {
  set_time_limit(120s)
  tab = load_washer()
  _ = practice_until(tab, "Check the shade")
  judge(tab, "too_light")
  expect tab.count(css(".caution")) == 1
  follow(tab)
  _ = practice_until(tab, "Drain")
  expect tab.count(css(".caution")) == 0
}

test "Enter pressed twice at the weight doesn't record the first fill" {
  tab = open_tab("/load/1")
  tab.type("Dry weight (kg)", "80")
  tab.press("enter")
  wait(150ms)
  tab.press("enter")
  expect prompt(tab) == "Fill 640 L"
}

test "no double press that opens a batch takes its step, and a later press does" {
  set_time_limit(120s)
  (address, label) = each(
    ("/load/2?practice=true", "Start the batch"),
    ("/", "Go to Washer 1"),
    ("/load/1", "Go to the batch"),
    ("/records/1", "Back to the prompts"),
  )
  tab = load_washer()
  tab.visit(address)
  key = each("enter", "space")
  tab.press_in(label, "enter")
  wait(400ms)
  tab.press(key)
  expect prompt(tab).starts_with("Fill")
  wait(200ms)
  tab.press(key)
  expect prompt(tab).starts_with("Add")
}
