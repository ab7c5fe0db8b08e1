// To the page, a sleep is a jump forward of the device's clock.
import test_tabs { css, wait }
import ../state/timing { DeviceClock }
import ./operator { judge, load_washer, press, prompt }
import ./real_time { SkippingClock, at_the_bleach, finish, pass, real_time_until, run }

with test_tabs, DeviceClock = SkippingClock {}

// Takes two minutes, and sets the clock back an hour after the first.
fn set_back_meanwhile() {
  wait(1m)
  DeviceClock.skipped -= 1h
  wait(1m)
}

test "a sleep counts in a run, though the clock has been set back" {
  set_time_limit(120s)
  tab = at_the_bleach()
  tab.click("Start the timer")
  set_back_meanwhile()
  expect prompt(tab) == "10:00"
  pass(20m)
  expect prompt(tab) == "Stop the drum +10:00"
  tab.click("Floor")
  expect tab.texts(css(".alarms a")) == ["Time is up at Washer 1."]
  tab.visit("/batches/1")
  expect prompt(tab) == "Stop the drum +10:00"
  press(tab, "Drum stopped")
  expect finish(tab) == ["With deviations", "6. Bleach · The drum ran 22:00, in place of 12 min."]
}

test "putting the clock right again counts as time that passed" {
  set_time_limit(120s)
  tab = at_the_bleach()
  tab.click("Start the timer")
  set_back_meanwhile()
  pass(1h)
  expect prompt(tab) == "Stop the drum +50:00"
}

test "a sleep counts in a stand, though the clock has been set back" {
  set_time_limit(120s)
  tab = at_the_bleach()
  run(tab)
  set_back_meanwhile()
  expect tab.texts(css(".alarms a")) == []
  pass(20m)
  expect tab.texts(css(".alarms a")) == ["Standing too long in Washer 1."]
  judge(tab, "matches")
  press(tab, "Drained")
  expect finish(tab)
    == ["With deviations", "6. Bleach · The jeans stood 22:02, over the limit of 10 min."]
}

test "undoing a drain resumes its stand with all its time, though the clock has been set back" {
  set_time_limit(120s)
  tab = load_washer(is_practice: false)
  real_time_until(tab, "Run 15 min")
  run(tab)
  set_back_meanwhile()
  pass(20m)
  press(tab, "Drained")
  if each(false, true) { tab.reload() }
  pass(5m)
  press(tab, "Undo last step")
  expect tab.texts(css(".alarms a")) == ["Standing too long in Washer 1."]
  press(tab, "Drained")
  tab.visit("/records/1")
  expect tab.texts(css(".deviations p"))
    == ["1. Desize · The jeans stood 27:03, over the limit of 10 min."]
}
