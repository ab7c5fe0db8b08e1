import test_tabs { BrowserTab, css, open_tab, wait }
import ../screens/operator { change_minutes, follow, judge, load_washer, practice_until, press, prompt }

with test_tabs

test "an overdose brings another rinse, and undoing it takes that away" {
  tab = load_washer(recipe: "Dark rinse wash")
  _ = practice_until(tab, "Add 320 g")
  tab.click("I added a different amount")
  tab.type("Grams added", "3200")
  press(tab, "Record it")
  expect tab.texts(css(".route h3")) == ["Desize", "Added rinse", "Added rinse", "Soften"]
  expect tab.texts(css(".doses b")) == ["640 g", "3,200 g", "1,600 g"]
  tab.double_click("Undo last step")
  expect prompt(tab) == "Add 320 g"
  expect tab.texts(css(".route h3")) == ["Desize", "Added rinse", "Soften"]
}

test "an amount that isn't one is not recorded" {
  tab = load_washer()
  follow(tab)
  tab.click("I added a different amount")
  tab.type("Grams added", each("", "-1", "lots"))
  tab.click("Record it")
  tab.click("Cancel")
  expect prompt(tab) == "Add 640 g"
}

test "abandoning a batch frees its machine" {
  tab = load_washer()
  for label in ["Filled", "Abandon batch", "Cancel"] { press(tab, label) }
  expect prompt(tab) == "Add 640 g"
  for label in ["Abandon batch", "Abandon"] { press(tab, label) }
  expect prompt(tab) == "Abandoned"
  tab.click("Floor")
  expect tab.is_visible("Load Washer 1")
}

test "two tabs share a batch, and an answer to a stale question does nothing" {
  first = load_washer()
  _ = practice_until(first, "Run 15 min")
  for label in ["Start the timer", "Stop early"] { press(first, label) }

  second = open_tab("/batches/1")
  for label in ["Stop early", "Stop now", "Drained", "Filled", "Start the timer"] {
    press(second, label)
  }

  first.click("Stop now")
  wait(3s)
  expect first.is_visible("Drum stopped") and second.is_visible("Drum stopped")
}

test "a question is stale too if another tab has replaced the last step" {
  first = load_washer()
  for label in ["Filled", "I added a different amount"] { press(first, label) }
  first.type("Grams added", "6400")
  for label in ["Record it", "Abandon batch"] { press(first, label) }

  second = open_tab("/batches/1")
  for label in ["Undo last step", "Added"] { press(second, label) }

  press(first, "Abandon")
  expect (prompt(first), prompt(second)) == ("Add 320 g", "Add 320 g")
}

// Presses a key wherever the focus is, a second apart, and returns the prompt after each press.
fn prompts_after(tab: BrowserTab, key: Str, presses: Int) -> List<Text> {
  var prompts = List<Text>()
  for _ in 0..presses {
    tab.press(key)
    wait(1s)
    prompts.push(prompt(tab))
  }

  prompts
}

test "a key on Undo takes back each change of minutes, and never starts the timer" {
  set_time_limit(120s)
  tab = load_washer(recipe: "Light bleach wash")
  _ = practice_until(tab, "Run 12 min")
  follow(tab)
  judge(tab, "too_dark")
  for minutes in ["5", "2"] { change_minutes(tab, minutes) }
  tab.focus("Undo last step")
  expect prompts_after(tab, each("enter", "space"), 4)
    == ["Run 5 min", "Run 3 min", "Check the shade", "Check the shade"]
}

test "a key on Undo goes back to the first fill, and stays there" {
  tab = load_washer(recipe: "Light bleach wash")
  _ = practice_until(tab, "Run 15 min")
  tab.focus("Undo last step")
  expect prompts_after(tab, each("enter", "space"), 5)
    == ["Add 320 g", "Add 640 g", "Fill 640 L", "Fill 640 L", "Fill 640 L"]
}
