// A run that's stopped late lightens the jeans just as an extension does.
import test_tabs { BrowserTab, css }
import ../state/timing { DeviceClock }
import ./operator { judge, load_washer }
import ./real_time { SkippingClock, finish, run, stay_dark, wash_until }

with test_tabs, DeviceClock = SkippingClock {}

fn extensions_on_record(tab: BrowserTab) -> Text? { tab.texts(css(".facts dd")).last() }

test "an extension that runs 15 min late leaves no time for another" {
  set_time_limit(120s)
  tab = load_washer(is_practice: false)
  wash_until(tab, "Check the shade")
  judge(tab, "too_dark")
  run(tab, length: 20m)
  expect tab.texts(css("[data-shade] span")) == ["No time left, so drain", "Drain", "Drain"]
  expect tab.has_text(css(".detail"), "Extensions so far: 5 of 12 min. Run late: 15 min.")
  expect stay_dark(tab) == []
  expect finish(tab)[0] == "Off shade"
  expect extensions_on_record(tab) == "5 of 12 min, and 15 min run late"
}
