// What a changed clock does to runs and stands. To the page, a sleep is a jump forward.
import test_tabs { css, open_tab, wait }
import ../screens/operator { judge, load_washer, practice_until, press, prompt }
import ../screens/real_time { SkippingClock, at_the_bleach, finish, pass, real_time_until, run }

with test_tabs, DeviceClock = SkippingClock {}

test "a run ends on time though the clock is set back" {
  tab = load_washer()
  _ = practice_until(tab, "Run 15 min")
  tab.click("Start the timer")
  wait(3s)
  DeviceClock.skipped = -1h
  wait(12.1s)
  expect prompt(tab) == "Stop the drum +0:00"
}

test "the timer and the record go by the time that passed" {
  set_time_limit(180s)
  var tab = load_washer(is_practice: false)
  _ = practice_until(tab, "Run 15 min")
  tab.click("Start the timer")
  wait(5s)
  DeviceClock.skipped = each(-2s, -1h)
  wait(1s)
  next = each("stay", "reload", "new tab", "reopen")
  if next == "reopen" { tab.close() }
  wait(4s)
  match next {
    "reload" => tab.reload()
    "new tab" | "reopen" => tab = open_tab("/batches/1")
    else => {}
  }

  // The countdown moves every half second, so this reads it just after that.
  wait(2.1s)
  expect prompt(tab) == "14:48"
  for label in ["Stop early", "Stop now"] { press(tab, label) }
  tab.visit("/records/1")
  expect tab.texts(css("[data-column=runs]")) == ["0:13 of 15 min, from 9:00 AM"]
}

test "a jump forward counts, whichever tab sees it" {
  set_time_limit(180s)
  var tab = load_washer(is_practice: false)
  _ = practice_until(tab, "Run 15 min")
  tab.click("Start the timer")
  wait(5s)
  (set_back, shown) = each((2s, "14:46"), (1h, "Stop the drum +45:12"))
  DeviceClock.skipped = -set_back
  wait(5s)
  next = each("stay", "reload", "new tab", "reopen")
  match next {
    "reload" => tab.reload()
    "new tab" => tab = open_tab("/batches/1")
    "reopen" => tab.close()
    else => {}
  }

  DeviceClock.skipped = 0s
  if next == "reopen" { tab = open_tab("/batches/1") }
  wait(2.1s)
  expect prompt(tab) == shown
}

test "sleep counts, and the next run goes by the device again" {
  tab = load_washer(is_practice: false)
  _ = practice_until(tab, "Run 15 min")
  tab.click("Start the timer")
  DeviceClock.skipped = 20m
  wait(1.6s)
  expect prompt(tab) == "Stop the drum +5:01"
  DeviceClock.skipped = -1h
  for label in ["Drum stopped", "Drained", "Filled", "Start the timer"] { press(tab, label) }
  tab.reload()
  expect prompt(tab) == "3:59"
  tab.visit("/records/1")
  expect tab.texts(css("[data-column=runs]"))
    == ["20:01 of 15 min, from 9:00 AM", "from 8:00 AM, with no stop recorded"]
}

test "a stand keeps its time through a reload, and if the clock is set back" {
  tab = load_washer(is_practice: false)
  for label in ["Filled", "Added"] { press(tab, label) }
  pass(9m + 50s)
  DeviceClock.skipped -= 1h
  press(tab, "Added")
  tab.reload()
  wait(5s)
  expect tab.texts(css(".alarms a")) == []
  wait(5s)
  expect tab.texts(css(".alarms a")) == ["Standing too long in Washer 1."]
}

// Takes two minutes, and sets the clock back an hour after the first.
fn set_back_meanwhile() {
  wait(1m)
  DeviceClock.skipped -= 1h
  wait(1m)
}

test "a sleep counts in a run, though the clock has been set back" {
  set_time_limit(120s)
  tab = at_the_bleach()
  tab.click("Start the timer")
  set_back_meanwhile()
  expect prompt(tab) == "10:00"
  pass(20m)
  expect prompt(tab) == "Stop the drum +10:00"
  tab.click("Floor")
  expect tab.texts(css(".alarms a")) == ["Time is up at Washer 1."]
  tab.visit("/batches/1")
  expect prompt(tab) == "Stop the drum +10:00"
  press(tab, "Drum stopped")
  expect finish(tab) == ["With deviations", "6. Bleach · The drum ran 22:00, in place of 12 min."]
}

test "putting the clock right again counts as time that passed" {
  set_time_limit(120s)
  tab = at_the_bleach()
  tab.click("Start the timer")
  set_back_meanwhile()
  pass(1h)
  expect prompt(tab) == "Stop the drum +50:00"
}

test "a sleep counts in a stand, though the clock has been set back" {
  set_time_limit(120s)
  tab = at_the_bleach()
  run(tab)
  set_back_meanwhile()
  expect tab.texts(css(".alarms a")) == []
  pass(20m)
  expect tab.texts(css(".alarms a")) == ["Standing too long in Washer 1."]
  judge(tab, "matches")
  press(tab, "Drained")
  expect finish(tab)
    == ["With deviations", "6. Bleach · The jeans stood 22:02, over the limit of 10 min."]
}

test "undoing a drain resumes its stand with all its time, though the clock has been set back" {
  set_time_limit(120s)
  tab = load_washer(is_practice: false)
  real_time_until(tab, "Run 15 min")
  run(tab)
  set_back_meanwhile()
  pass(20m)
  press(tab, "Drained")
  if each(false, true) { tab.reload() }
  pass(5m)
  press(tab, "Undo last step")
  expect tab.texts(css(".alarms a")) == ["Standing too long in Washer 1."]
  press(tab, "Drained")
  tab.visit("/records/1")
  expect tab.texts(css(".deviations p"))
    == ["1. Desize · The jeans stood 27:03, over the limit of 10 min."]
}
