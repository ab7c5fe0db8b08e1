// The time that steps and timers go by. It's the device's, so it stays right through a reload or a
// sleeping screen. But during a run or a stand it follows the device's clock only forward, or
// setting that back would lengthen the run and hide the stand.
import json
import ../rules/clock { Reading }

// A page test can't move `Clock`, so the timers read it through this.
pub port DeviceClock {
  now() -> Moment
}

pub data RealClock {}

pub RealClock is DeviceClock {
  fn now(self) -> Moment { Clock.now() }
}

var reading = Reading.of(DeviceClock.now())
var read_at = Clock.monotonic()

pub live now = @reading.now

// The latest reading is saved, for a tab that's opened or reloaded meanwhile.
const reading_key = "clock_reading"

pub fn advance() {
  (device, previous) = (DeviceClock.now(), replace(edit @read_at, Clock.monotonic()))
  @reading = @reading.after(device, @read_at - previous)

  // If this can't be saved, this tab's timers are still right.
  _ = Storage.set(:local, reading_key, json.encode(@reading))
}

pub fn resume() {
  device = DeviceClock.now()
  (@reading, @read_at) = (Reading.of(device), Clock.monotonic())
  last = json.try_decode<Reading>(Storage.get(:local, reading_key) else return) else return
  @reading = last.after(device, 0s)
}

// This is for a new step, when nothing is being timed.
pub fn follow_device() {
  _ = Storage.set(:local, reading_key, none)
  resume()
}
