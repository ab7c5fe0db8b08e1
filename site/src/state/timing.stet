// The time that steps and timers go by. It's the device's, so it stays right through a reload or a
// sleeping screen. But during a run or a stand it follows the device's clock only forward, or
// setting that back would lengthen the run and hide the stand.
import json
import ../rules/clock { Reading }

// A page test can't move `Clock`, so the timers read it through this.
pub port DeviceClock {
  now() -> Moment
}

pub data RealClock {}

pub RealClock is DeviceClock {
  fn now(self) -> Moment { Clock.now() }
}

var reading = Reading.of(DeviceClock.now())
var read_at = Clock.monotonic()

pub live now = @reading.now

// Keeps `now` moving, for as long as a run or a stand is being timed.
pub fn keep_time() {
  // This tab hasn't been reading the clock, and another may have been.
  resume()
  loop {
    advance()
    await sleep(500ms)
  }
}

pub type Occasion = step | undo

// The time to record for what the operator has just done. `is_any_timed` says whether a run or a
// stand is being timed in any machine, and so whether `keep_time` is running.
pub fn time_for(occasion: Occasion, is_any_timed: Bool) -> Moment {
  match (is_any_timed, occasion) {
    // What's being timed has to end by the same time that it began by.
    (true, _) => advance()
    // Undoing a drain resumes its stand, which needs the time that it went by before.
    (false, :undo) => resume()
    // Nothing depends on the old time any longer.
    (false, :step) => follow_device()
  }

  @now
}

// The latest reading is saved, for a tab that's opened or reloaded meanwhile.
const reading_key = "clock_reading"

// Moves on from this tab's last reading, by the time that has passed since.
fn advance() {
  (device, previous) = (DeviceClock.now(), replace(edit @read_at, Clock.monotonic()))
  @reading = @reading.after(device, @read_at - previous)

  // If this can't be saved, this tab's timers are still right.
  _ = Storage.set(:local, reading_key, json.encode(@reading))
}

// Moves on from the saved reading, which may be another tab's, or from before a reload. Only the
// device's clock can tell how long ago that was.
fn resume() {
  device = DeviceClock.now()
  (@reading, @read_at) = (Reading.of(device), Clock.monotonic())
  last = json.try_decode<Reading>(Storage.get(:local, reading_key) else return) else return
  @reading = last.after(device, 0s)
}

// Forgets the saved reading, and takes the device's time, even if that's earlier.
fn follow_device() {
  _ = Storage.set(:local, reading_key, none)
  resume()
}
