// Keeps time by two clocks. The device's goes on through a sleep or a reload, but can be set back.
// The browser's monotonic one can't be set, but may stand still during a sleep.
import json { Json }

// The page's time, and the device's when that was worked out.
pub data Reading { now: Moment, device: Moment } where device <= now
pub Reading is Json

pub fn Reading.of(device: Moment) -> Reading { Reading { now: device, device } }

// The next reading, once the monotonic clock has moved on by `waited`.
pub fn Reading.after(self, device: Moment, waited: Duration) -> Reading {
  // Whatever was done to the clock before, no time that either clock saw pass is lost, to within a
  // second, and none is made up.
  claim result.now >= @now + waited
  claim result.now >= @now + (device - @device - 1s)
  claim result.now <= @now + max(waited, device - @device)
  claim result.device == device

  Reading { now: max(device, @now + waited), device }
}
