import test_tabs { css, open_tab, wait }
import ../screens/operator { follow_until, load_washer, press, prompt }

test "a machine whose time is up calls the operator from another screen" with test_tabs {
  first = load_washer()
  _ = follow_until(first, "Run 15 min")
  first.click("Start the timer")
  tab = load_washer(machine: 2)
  wait(14s)
  expect tab.count(css(".alarms a")) == 0
  wait(2s)
  tab.click("Time is up at Washer 1.")
  expect prompt(tab) == "Stop the drum +1:00" and tab.count(css(".alarms a")) == 0
  tab.click("Drum stopped")
  tab.click("Floor")
  expect tab.count(css(".alarms a")) == 0
}

const sound_is_off = "The alarm is silent. Press to turn it on."

test "a page that can't ring after a reload says so" with test_tabs {
  tab = load_washer()
  _ = follow_until(tab, "Run 15 min")
  tab.click("Start the timer")
  wait(1s)
  tab.reload()
  expect tab.is_visible(sound_is_off)
}

test "every screen warns just while a run or a stand is timed with no sound" with test_tabs {
  set_time_limit(120s)
  used = load_washer()
  _ = follow_until(used, "Add 640 g")
  untouched = open_tab(each("/", "/batches/1", "/records/1", "/recipes"))
  expect not untouched.is_visible(sound_is_off)
  press(used, "Added")
  expect untouched.is_visible(sound_is_off) and not used.is_visible(sound_is_off)
  for label in ["Added", "Start the timer"] { press(used, label) }
  expect untouched.is_visible(sound_is_off) and not used.is_visible(sound_is_off)

  // A browser doesn't count these keys as presses.
  for key in ["escape", "shift"] {
    untouched.key_down(key)
    untouched.key_up(key)
  }

  expect untouched.is_visible(sound_is_off)
  untouched.click(sound_is_off)
  expect not untouched.is_visible(sound_is_off)
}
