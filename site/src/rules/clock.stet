// Keeps time by two clocks. The device's goes on through a sleep or a reload, but can be set back.
// The browser's monotonic one can't be set, but may stand still during a sleep.
import json { Json }
import time

// The two clocks never quite agree. If each small lag of the device's were taken for a clock that
// was set back, catching up would count as more time, and the timers would run fast.
const most_lag = 1s

// The page's time, and the device's when that was worked out. `lag` is how much the device's clock
// can catch up without that being a jump forward.
pub data Reading { now: Moment, device: Moment, lag: time.Milliseconds = 0s }
  where 0s <= lag <= most_lag and lag <= now - device

pub Reading is Json

pub fn Reading.of(device: Moment) -> Reading { Reading { now: device, device } }

// The next reading, once the monotonic clock has moved on by `waited`.
pub fn Reading.after(self, device: Moment, waited: Duration) -> Reading {
  // Whatever was done to the clock before, no time that either clock saw pass is lost, to within a
  // second, and none is made up.
  claim result.now >= @now + waited
  claim result.now >= @now + (device - @device - 1s)
  claim result.now <= @now + max(waited, device - @device)
  claim result.device == device

  by_device = @now + (device - @device - @lag)
  now = max(by_device, @now + waited)
  is_set_back = now - by_device > most_lag
  Reading { now, device, lag: if is_set_back { 0s } else { now - by_device } }
}
