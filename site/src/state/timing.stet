// A page test can't move `Clock`, so the timers read it through this.
pub port DeviceClock {
  now() -> Moment
}

pub data RealClock {}

pub RealClock is DeviceClock {
  fn now(self) -> Moment { Clock.now() }
}
