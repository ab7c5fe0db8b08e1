// Jeans that stand in a dosed bath go on being worked on by it.
import test_tabs { BrowserTab, css, open_tab, wait }
import ../state/timing { DeviceClock }
import ./operator { judge, load_washer, practice_until, press, prompt }
import ./real_time { SkippingClock, at_the_bleach, finish, pass, real_time_until, run }

with test_tabs, DeviceClock = SkippingClock {}

const call = "Standing too long in Washer 1."

fn alarms(tab: BrowserTab) -> List<Text> { tab.texts(css(".alarms a")) }

// Returns a second after the bleach's timer was stopped.
fn stop_the_bleach() -> BrowserTab {
  tab = at_the_bleach()
  run(tab)
  tab
}

test "an hour's stand in the bleach calls the operator from 10:01, and is a deviation" {
  set_time_limit(180s)
  tab = stop_the_bleach()
  pass(5m - 1s)
  judge(tab, "matches")
  wait(5m - 0.1s)
  expect alarms(tab) == []
  wait(0.1s)
  expect alarms(tab) == [call]
  for address in ["/", "/records", "/records/1", "/recipes", "/machines"] {
    tab.visit(address)
    expect alarms(tab) == [call]
  }

  tab.click(call)
  pass(50m - 1s)
  expect alarms(tab) == [call]
  tab.click("Drained")
  expect alarms(tab) == []
  wait(1s)
  expect finish(tab)
    == ["With deviations", "6. Bleach · The jeans stood 60:00, over the limit of 10 min."]
}

test "a recipe that allows an hour's stand is silent for it, and to recipe" {
  set_time_limit(180s)
  editor = open_tab("/recipes/5")
  editor.type("Longest stand (min)", "60")
  editor.click("Save")
  editor.close()

  tab = stop_the_bleach()
  pass(5m - 1s)
  judge(tab, "matches")
  pass(55m - 1s)
  expect alarms(tab) == []
  expect finish(tab) == ["To recipe", "None recorded."]
}

test "the longest stand is 10 in a new recipe, and can be 1 to 240" {
  (typed, is_saved) = each(("", false), ("0", false), ("1", true), ("240", true), ("241", false))
  tab = open_tab("/recipes/new")
  expect tab.value("Longest stand (min)") == "10"
  tab.type("Longest stand (min)", typed)
  tab.click("Save")
  expect (tab.address() == "/recipes") == is_saved
  if is_saved {
    tab.visit("/recipes/7")
    expect tab.value("Longest stand (min)") == typed
  }
}

test "each stand is judged alone, from the first dose, and a plain rinse has none" {
  set_time_limit(180s)
  starts_late = each(false, true)
  tab = load_washer(is_practice: false)
  for label in ["Filled", "Added"] { press(tab, label) }
  if starts_late { pass(10m - 1s) }
  real_time_until(tab, "Run 4 min")
  run(tab)
  pass(1h)
  expect alarms(tab) == []

  real_time_until(tab, "Check the shade")
  for minutes in [5, 5, 2] {
    pass(8m - 2s)
    judge(tab, "too_dark")
    expect prompt(tab) == "Run {minutes} min"
    run(tab)
  }

  pass(8m - 2s)
  record: List<Text> = if starts_late {
    ["With deviations", "1. Desize · The jeans stood 10:01, over the limit of 10 min."]
  } else {
    ["To recipe", "None recorded."]
  }

  expect finish(tab) == record
}

test "abandoning ends a stand, which goes by real time in practice too" {
  tab = load_washer()
  for label in ["Filled", "Added"] { press(tab, label) }
  pass(20m - 2s)
  for label in ["Abandon batch", "Abandon", "Open the batch record"] { press(tab, label) }
  pass(1h)
  expect alarms(tab) == []
  expect tab.texts(css(".badge, .deviations p"))
    == ["Abandoned", "1. Desize · The jeans stood 20:00, over the limit of 10 min."]
}

test "each machine that needs the operator is named, for its own reason" {
  first = load_washer()
  for label in ["Filled", "Added"] { press(first, label) }
  tab = load_washer(machine: 2)
  _ = practice_until(tab, "Run 15 min")
  for label in ["Start the timer", "Floor"] { press(tab, label) }
  pass(10m)
  expect alarms(tab) == [call, "Time is up at Washer 2."]
}

test "correcting the first dose doesn't wipe out its stand, and a dose that's undone has none" {
  set_time_limit(120s)
  tab = load_washer(recipe: "Dark rinse wash", is_practice: false)
  for label in ["Filled", "Added"] { press(tab, label) }
  pass(1h - 1s)
  press(tab, "Undo last step")
  pass(20m)
  expect alarms(tab) == []

  tab.reload()
  press(tab, "Added")
  expect alarms(tab) == [call]
  expect finish(tab)
    == ["With deviations", "1. Desize · The jeans stood 60:02, over the limit of 10 min."]
}
