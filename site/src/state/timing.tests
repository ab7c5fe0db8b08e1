import test_tabs { wait }
import ../screens/operator { follow_until, load_washer, prompt }

type WrongClock { error: Duration = 0s }

WrongClock is DeviceClock {
  fn now(self) -> Moment { Clock.now() + @error }
}

test "a run ends on time though the clock is set back" with test_tabs, DeviceClock = WrongClock {} {
  tab = load_washer()
  _ = follow_until(tab, "Run 15 min")
  tab.click("Start the timer")
  wait(3s)
  DeviceClock.error = -1h
  wait(12s)
  expect prompt(tab) == "Stop the drum +0:00"
}
