// A rinse that's stopped before half its minutes are up.
import test_tabs { BrowserTab, css }
import ../state/timing { DeviceClock }
import ./operator { charted, follow, load_washer, practice_until, press, prompt }
import ./real_time { SkippingClock, at_the_bleach, finish, real_time_until, stop_after }

with test_tabs, DeviceClock = SkippingClock {}

const usual = "The record will show how long the drum ran."

fn warning(time: Str) -> Text {
  "This rinse won’t count, or take any residue away, unless it has run for {time}. {usual}"
}

fn ready_to_rinse_the_bleach() -> BrowserTab {
  tab = at_the_bleach()
  real_time_until(tab, "Run 3 min")
  tab
}

// These stop half a second into the second that they name, as the page reads its clock only twice
// a second.
test "a rinse that's stopped at 1:29 takes nothing away, and another is added" {
  set_time_limit(120s)
  tab = ready_to_rinse_the_bleach()
  expect stop_after(tab, 89.5s) == warning("1:30")
  expect charted(tab, "chlorine")[5..9] == ["15,000", "15,000", "1,875", "235"]
  expect tab.texts(css("li[aria-current] .badge")) == ["too short to count"]
  follow(tab)
  expect prompt(tab) == "Fill 560 L"
  expect finish(tab)
    == ["With deviations", "7. Added rinse · The drum ran 1:29, in place of 3 min."]
  expect tab.texts(css("[data-column=runs]"))[6..8]
    == ["1:29 of 3 min, from 10:16 AM too short to count", "3:00 of 3 min, from 10:18 AM"]
  expect tab.texts(css("[data-column=bath] b"))[9] == "10. Neutralize"
  expect tab.texts(css("[data-column=residue]"))[9] == "Chlorine 235 ≤ 500 mg/kg"
  expect tab.texts(css(".facts dd"))[7] == "7,040 L"
}

test "a rinse that's stopped at 1:30 counts" {
  set_time_limit(120s)
  tab = ready_to_rinse_the_bleach()
  expect stop_after(tab, 90.5s) == usual
  expect tab.texts(css(".route h3"))[6..9] == ["Added rinse", "Added rinse", "Neutralize"]
  tab.visit("/records/1")
  expect tab.texts(css("[data-column=runs]"))[6] == "1:30 of 3 min, from 10:16 AM"
}

test "the recipe's own rinse isn't repeated, but the limits add one" {
  set_time_limit(120s)
  tab = load_washer(is_practice: false)
  real_time_until(tab, "Run 4 min")
  expect stop_after(tab, 119.5s) == warning("2:00")
  expect tab.texts(css(".route h3"))[..4] == ["Desize", "Rinse", "Added rinse", "Enzyme wash"]
  real_time_until(tab, "Run 40 min")
  tab.visit("/records/1")
  expect tab.texts(css("[data-column=residue]"))[3] == "Detergent 63 ≤ 100 mg/kg"
}

test "a dosed bath drains as usual, however short" {
  tab = load_washer(is_practice: false)
  real_time_until(tab, "Run 15 min")
  expect stop_after(tab, 1m) == usual
  follow(tab)
  expect charted(tab, "detergent")[0] == "500"
}

test "a practice rinse goes by its timer, and the plan expects it to run in full" {
  tab = load_washer(recipe: "Dark rinse wash")
  _ = practice_until(tab, "Run 3 min")
  press(tab, "Start the timer")
  expect charted(tab, "detergent") == ["500", "63", "7"]
  tab.click("Stop early")
  expect tab.texts(css("dialog p")) == [warning("1:30")]
  press(tab, "Stop now")
  expect charted(tab, "detergent") == ["500", "500", "63", "7"]
}
