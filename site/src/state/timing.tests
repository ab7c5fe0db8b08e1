import test_tabs { css, open_tab, wait }
import ../screens/operator { load_washer, practice_until, press, prompt }

with test_tabs

// At a timer, the time that this gives is that of the timer before, so up to half a second behind.
type WrongClock { error: Duration = 0s }

WrongClock is DeviceClock {
  fn now(self) -> Moment { Clock.now() + @error }
}

test "a run ends on time though the clock is set back" with DeviceClock = WrongClock {} {
  tab = load_washer()
  _ = practice_until(tab, "Run 15 min")
  tab.click("Start the timer")
  wait(3s)
  DeviceClock.error = -1h
  wait(12.1s)
  expect prompt(tab) == "Stop the drum +0:00"
}

test "the timer and the record go by the time that passed" with DeviceClock = WrongClock {} {
  set_time_limit(180s)
  var tab = load_washer(is_practice: false)
  _ = practice_until(tab, "Run 15 min")
  tab.click("Start the timer")
  wait(5s)
  DeviceClock.error = each(-2s, -1h)
  wait(1s)
  next = each("stay", "reload", "new tab", "reopen")
  if next == "reopen" { tab.close() }
  wait(4s)
  match next {
    "reload" => tab.reload()
    "new tab" | "reopen" => tab = open_tab("/batches/1")
    else => {}
  }

  // The countdown moves every half second, so this reads it just after that.
  wait(2.1s)
  expect prompt(tab) == "14:48"
  for label in ["Stop early", "Stop now"] { press(tab, label) }
  tab.visit("/records/1")
  expect tab.texts(css("[data-column=runs]")) == ["0:13 of 15 min, from 9:00 AM"]
}

test "a jump forward counts, whichever tab sees it" with DeviceClock = WrongClock {} {
  set_time_limit(180s)
  var tab = load_washer(is_practice: false)
  _ = practice_until(tab, "Run 15 min")
  tab.click("Start the timer")
  wait(5s)
  (set_back, shown) = each((2s, "14:46"), (1h, "Stop the drum +45:12"))
  DeviceClock.error = -set_back
  wait(5s)
  next = each("stay", "reload", "new tab", "reopen")
  match next {
    "reload" => tab.reload()
    "new tab" => tab = open_tab("/batches/1")
    "reopen" => tab.close()
    else => {}
  }

  DeviceClock.error = 0s
  if next == "reopen" { tab = open_tab("/batches/1") }
  wait(2.1s)
  expect prompt(tab) == shown
}

test "sleep counts, and the next run goes by the device again" with DeviceClock = WrongClock {} {
  tab = load_washer(is_practice: false)
  _ = practice_until(tab, "Run 15 min")
  tab.click("Start the timer")
  DeviceClock.error = 20m
  wait(1.6s)
  expect prompt(tab) == "Stop the drum +5:01"
  DeviceClock.error = -1h
  for label in ["Drum stopped", "Drained", "Filled", "Start the timer"] { press(tab, label) }
  tab.reload()
  expect prompt(tab) == "3:59"
  tab.visit("/records/1")
  expect tab.texts(css("[data-column=runs]"))
    == ["20:01 of 15 min, from 9:00 AM", "from 8:00 AM, with no stop recorded"]
}
