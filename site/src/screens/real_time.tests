// Runs a batch that isn't for practice, on a device whose clock skips the long waits.
import test_tabs { BrowserTab, css, wait }
import ../state/timing { DeviceClock }
import ./operator { follow, judge, load_washer, press, prompt }

with DeviceClock = SkippingClock {}

// `skipped` is negative for a clock that's been set back. At a timer, the time that this gives is
// that of the timer before, so up to half a second behind.
pub shared type SkippingClock { pub skipped: Duration = 0s }

pub SkippingClock is DeviceClock {
  fn now(self) -> Moment { Clock.now() + @skipped }
}

pub fn pass(time: Duration) {
  DeviceClock.skipped += time - 1s
  wait(1s)
}

// Starts the timer, and stops it after `length`, or else on time.
pub fn run(tab: BrowserTab, length: Duration? = none) {
  minutes = prompt(tab).words().list()[1].to_int() else panic("a run has a number of minutes")
  tab.click("Start the timer")
  pass(length else (1m * minutes))
  press(tab, "Drum stopped")
}

// Starts the timer, and stops it early. Returns what the question said.
pub fn stop_after(tab: BrowserTab, length: Duration) -> Text {
  tab.click("Start the timer")
  pass(length)
  tab.click("Stop early")
  question = tab.texts(css("dialog p")).join(" ")
  press(tab, "Stop now")
  question
}

// Does as prompted, and finds that each shade matches, until `wanted` is the prompt. Each run gets
// its real minutes, so a practice batch needs `practice_until` to be on time.
pub fn real_time_until(tab: BrowserTab, wanted: Str) {
  while prompt(tab) != wanted {
    if prompt(tab).starts_with("Run") { run(tab) } else { follow(tab) }
  }
}

// Takes 80 kg through a Light bleach wash, until the bleach's timer is ready to start.
pub fn at_the_bleach() -> BrowserTab {
  tab = load_washer(recipe: "Light bleach wash", is_practice: false)
  real_time_until(tab, "Run 12 min")
  tab
}

// Finds the shade too dark until it's drained, and returns the extensions that were prompted.
pub fn stay_dark(tab: BrowserTab) -> List<Text> {
  var extensions = List<Text>()
  judge(tab, "too_dark")
  while prompt(tab) != "Drain" {
    extensions.push(prompt(tab))
    run(tab)
    judge(tab, "too_dark")
  }

  extensions
}

// Finishes the batch and opens its record. Returns the outcome, and then each deviation.
pub fn finish(tab: BrowserTab) -> List<Text> {
  real_time_until(tab, "Unload")
  tab.click("Open the batch record")
  tab.texts(css(".badge, .deviations p"))
}
