import json

type Seconds = Int where 2 <= it <= 100_000
type Milliseconds = Int where 0 <= it <= 100

// What happens between two readings. A browser may round the device's time down.
type Event = tick(rounding: Milliseconds) | set_back(Seconds) | sleep(Seconds) | closed(Seconds)

test "the page counts each wait and each jump forward once, in any order" (events: List<Event>) {
  var device = Moment.epoch(), reading = Reading.of(device), passed = 0s
  for event in events {
    match event {
      :tick(rounding) => {
        (device, passed) = (device + 500ms, passed + 500ms)
        reading = reading.after(device - 1ms * rounding, 500ms)
      }
      :set_back(seconds) => {
        device -= 1s * seconds
        reading = reading.after(device, 0s)
      }
      :sleep(seconds) | :closed(seconds) => {
        (device, passed) = (device + 1s * seconds, passed + 1s * seconds)
        if event is :closed(_) { reading = json.decode<Reading>(json.encode(reading)) }
        reading = reading.after(device, 0s)
      }
    }

    expect reading.now - Moment.epoch() == passed
  }
}

test "a sleep counts once on a device whose monotonic clock runs through it" {
  set_back = Reading.of(Moment.epoch()).after(Moment.epoch() - 1h, 0s)
  expect set_back.after(Moment.epoch() - 40m, 20m).now == Moment.epoch() + 20m
}

test "a reading that an earlier release saved keeps its lead" {
  saved = `{"now":"1970-01-01T01:00:00.000Z","device":"1970-01-01T00:00:00.000Z"}`
  expect json.decode<Reading>(saved).after(Moment.epoch() + 20m, 0s).now == Moment.epoch() + 80m
}
