import test_tabs { open_tab, wait }
import ../screens/operator { follow, load_washer, practice_until, press, prompt }

with test_tabs

test "an amount that isn't one is not recorded" {
  tab = load_washer()
  follow(tab)
  tab.click("I added a different amount")
  tab.type("Grams added", each("", "-1", "lots"))
  tab.click("Record it")
  tab.click("Cancel")
  expect prompt(tab) == "Add 640 g"
}

test "abandoning a batch frees its machine" {
  tab = load_washer()
  for label in ["Filled", "Abandon batch", "Cancel"] { press(tab, label) }
  expect prompt(tab) == "Add 640 g"
  for label in ["Abandon batch", "Abandon"] { press(tab, label) }
  expect prompt(tab) == "Abandoned"
  tab.click("Floor")
  expect tab.is_visible("Load Washer 1")
}

test "two tabs share a batch, and an answer to a stale question does nothing" {
  first = load_washer()
  _ = practice_until(first, "Run 15 min")
  for label in ["Start the timer", "Stop early"] { press(first, label) }

  second = open_tab("/batches/1")
  for label in ["Stop early", "Stop now", "Drained", "Filled", "Start the timer"] {
    press(second, label)
  }

  first.click("Stop now")
  wait(3s)
  expect first.is_visible("Drum stopped") and second.is_visible("Drum stopped")
}

test "a question is stale too if another tab has replaced the last step" {
  first = load_washer()
  for label in ["Filled", "I added a different amount"] { press(first, label) }
  first.type("Grams added", "6400")
  for label in ["Record it", "Abandon batch"] { press(first, label) }

  second = open_tab("/batches/1")
  for label in ["Undo last step", "Added"] { press(second, label) }

  press(first, "Abandon")
  expect (prompt(first), prompt(second)) == ("Add 320 g", "Add 320 g")
}
