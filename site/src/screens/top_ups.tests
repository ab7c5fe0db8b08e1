// More of a product, which goes in after the bath's own doses.
import test_tabs { BrowserTab, css, open_tab, wait }
import ../state/timing { DeviceClock }
import ./operator { add_more, charted, follow, judge, load_washer, practice_until, press, prompt }
import ./real_time { SkippingClock, at_the_bleach, finish, pass, real_time_until, run }

with test_tabs, DeviceClock = SkippingClock {}

const bleach = "Sodium hypochlorite"

// Returns 5:01 into the run.
fn double_the_bleach() -> BrowserTab {
  tab = at_the_bleach()
  tab.click("Start the timer")
  pass(5m)
  add_more(tab, bleach, "13600")
  tab
}

test "more bleach leaves the timer alone, and has its own line, with or without a reload" {
  set_time_limit(120s)
  tab = double_the_bleach()
  if each(false, true) { tab.reload() }
  expect prompt(tab) == "6:59" and tab.is_visible("Bath 6 of 12 · Bleach")
  expect tab.texts(css("li[aria-current] .doses b")) == ["800 g", "12,000 g", "+13,600 g"]

  // The page reads the clock twice a second.
  pass(7m - 1.5s)
  expect prompt(tab) == "0:01"
  wait(1s)
  expect prompt(tab) == "Stop the drum +0:00"
  expect finish(tab) == [
    "With deviations",
    "6. Bleach · 13,600 g more of Sodium hypochlorite was added, at 10:09 AM.",
  ]
  expect tab.texts(css("[data-column=doses] div"))[4..7] == [
    "Soda ash 800 g",
    "Sodium hypochlorite 12,000 g",
    "Sodium hypochlorite 13,600 g more, at 10:09 AM",
  ]
  expect tab.texts(css("[data-column=residue]"))[8] == "Chlorine 500 ≤ 500 mg/kg"
}

test "one gram more brings a rinse at once, and undoing it leaves the timer running" {
  set_time_limit(120s)
  tab = double_the_bleach()
  add_more(tab, bleach, "1")
  expect tab.is_visible("Bath 6 of 13 · Bleach")
  expect charted(tab, "chlorine")[7..9] == ["501", "63"]
  press(tab, "Undo last step")
  expect tab.is_visible("Bath 6 of 12 · Bleach") and prompt(tab) == "6:57"
  wait(1s)
  expect prompt(tab) == "6:56"
  press(tab, "Undo last step")
  expect tab.is_disabled("Undo last step") and prompt(tab) == "6:55"
}

test "nothing is recorded without a product and 1 to 30,000,000 whole grams" {
  set_time_limit(120s)
  tab = load_washer()
  _ = practice_until(tab, "Run 15 min")
  for (product, grams, said) in [
    ("Amylase", "0", "Enter 1 to 30,000,000 grams."),
    ("Amylase", "30000001", "Enter 1 to 30,000,000 grams."),
    ("Amylase", "1.5", "Enter a whole number."),
    ("Amylase", "", "This is required."),
    ("", "5", "This is required."),
  ] {
    add_more(tab, product, grams)
    expect tab.texts(css("dialog .field-error")) == [said]
    tab.click("Cancel")
  }

  add_more(tab, "Amylase", "30000000")
  expect tab.texts(css("li[aria-current] .doses b")) == ["640 g", "320 g", "+30,000,000 g"]
}

test "more bleach neither ends nor restarts a stand, and uses no allowance" {
  set_time_limit(120s)
  tab = at_the_bleach()
  run(tab)
  judge(tab, "too_dark")
  pass(9m - 2s)
  add_more(tab, bleach, "2000")
  pass(59.9s)
  expect tab.count(css(".alarms a")) == 0
  wait(1.1s)
  expect tab.texts(css(".alarms a")) == ["Standing too long in Washer 1."]
  expect prompt(tab) == "Run 3 min"
  expect tab.is_visible("This is an extension. After it, 6 min of extensions will be left.")
  pass(28s)
  expect finish(tab) == [
    "With deviations",
    "6. Bleach · 2,000 g more of Sodium hypochlorite was added, at 10:25 AM.",
    "6. Bleach · The jeans stood 10:30, over the limit of 10 min.",
  ]
}

test "more is offered only from a bath's last dose until its drain" {
  set_time_limit(120s)
  tab = load_washer(recipe: "Light bleach wash", is_practice: false)
  real_time_until(tab, "Fill 720 L")
  var offered = List<Text>()
  while prompt(tab) != "Add 1,280 g" {
    if tab.is_visible("I added more") { offered.push(prompt(tab)) }
    if not prompt(tab).starts_with("Run") {
      follow(tab)
      continue
    }

    tab.click("Start the timer")
    if tab.is_visible("I added more") { offered.push(prompt(tab)) }
    pass(12m)
    press(tab, "Drum stopped")
  }

  expect offered == ["Run 12 min", "12:00", "Check the shade", "Drain"]
}

test "what's being typed is kept when the time is up" {
  tab = load_washer()
  _ = practice_until(tab, "Run 15 min")
  for label in ["Start the timer", "I added more"] { press(tab, label) }
  tab.type("Product", "Detergent")
  tab.type("Further grams", "40")
  wait(15s)
  press(tab, "Record it")
  expect tab.texts(css("li[aria-current] .doses span")).last() == "Detergent +40 g"
  expect tab.is_visible("Drum stopped")
}

test "two tabs can each add more, but not to a bath that the other has drained" {
  set_time_limit(120s)
  first = load_washer()
  _ = practice_until(first, "Drain")
  second = open_tab("/batches/1")
  add_more(first, "Amylase", "10")
  add_more(second, "Detergent", "20")
  first.click("I added more")
  press(second, "Drained")
  expect first.count(css("dialog[open]")) == 0 and not first.is_visible("I added more")
  expect first.texts(css("li.done .doses b")) == ["640 g", "320 g", "+10 g", "+20 g"]
}
