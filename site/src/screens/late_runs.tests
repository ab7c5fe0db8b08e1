// A run that's stopped late lightens the jeans just as an extension does.
import test_tabs { BrowserTab, css }
import ../state/timing { DeviceClock }
import ./operator { judge, load_washer, prompt }
import ./real_time { SkippingClock, finish, run, stay_dark, wash_until }

with test_tabs, DeviceClock = SkippingClock {}

fn extensions_on_record(tab: BrowserTab) -> Text? { tab.texts(css(".facts dd")).last() }

test "an extension that runs 15 min late leaves no time for another" {
  set_time_limit(120s)
  tab = load_washer(is_practice: false)
  wash_until(tab, "Check the shade")
  judge(tab, "too_dark")
  run(tab, length: 20m)
  expect tab.texts(css("[data-shade] span")) == ["No time left, so drain", "Drain", "Drain"]
  expect tab.has_text(css(".detail"), "Extensions so far: 5 of 12 min. Run late: 15 min.")
  expect stay_dark(tab) == []
  expect finish(tab)[0] == "Off shade"
  expect extensions_on_record(tab) == "5 of 12 min, and 15 min run late"
}

test "a bath's own run uses up its whole minutes over, if it's late and has a shade check" {
  set_time_limit(180s)
  (desize, enzyme, minutes, shown) = each(
    (30m, 41m, [5, 5, 2][..], "12 of 12 min"),
    (15m, 43m + 59s, [5, 4][..], "9 of 12 min, and 3 min run late"),
  )
  tab = load_washer(is_practice: false)
  wash_until(tab, "Run 15 min")
  run(tab, length: desize)
  wash_until(tab, "Run 40 min")
  run(tab, length: enzyme)
  expect stay_dark(tab) == minutes.map(it => "Run {it} min")
  tab.visit("/records/1")
  expect extensions_on_record(tab) == shown
}

test "a late run in one bath leaves less for the next, though its shade matched" {
  set_time_limit(120s)
  tab = load_washer(recipe: "Light bleach wash", is_practice: false)
  wash_until(tab, "Run 40 min")
  run(tab, length: 47m + 30s)
  judge(tab, "matches")
  wash_until(tab, "Check the shade")
  expect stay_dark(tab) == ["Run 2 min"]
  expect finish(tab)[0] == "Off shade"
  expect extensions_on_record(tab) == "2 of 9 min, and 7 min run late"
}

test "an extension's prompt says that it's one, and what it and the late runs will leave" {
  set_time_limit(120s)
  tab = load_washer(recipe: "Light bleach wash", is_practice: false)
  wash_until(tab, "Run 12 min")
  expect tab.texts(css(".detail")) == ["Hold the bath at 45 °C."]
  run(tab)
  for (asked, left, length) in [("Run 3 min", 6, 5m), ("Run 3 min", 1, 3m), ("Run 1 min", 0, 1m)] {
    judge(tab, "too_dark")
    expect prompt(tab) == asked
    expect tab.texts(css(".detail"))[0]
      == "This is an extension. After it, {left} min of extensions will be left."
    run(tab, length: length)
  }

  wash_until(tab, "Run 3 min")
  expect tab.texts(css(".detail")) == ["Hold the bath at 30 °C."]
}
