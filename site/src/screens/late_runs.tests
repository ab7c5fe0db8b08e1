// A run that's stopped late lightens the jeans just as an extension does.
import test_tabs { BrowserTab, css }
import ../state/timing { DeviceClock }
import ./operator {
  change_minutes, dismiss_refusal, judge, load_washer, practice_until, press, prompt,
}
import ./real_time {
  SkippingClock, at_the_bleach, finish, real_time_until, run, stay_dark, stop_after,
}

with test_tabs, DeviceClock = SkippingClock {}

fn extensions_on_record(tab: BrowserTab) -> Text? { tab.texts(css(".facts dd")).last() }

test "an extension that runs 15 min late leaves no time for another" {
  set_time_limit(120s)
  tab = load_washer(is_practice: false)
  real_time_until(tab, "Check the shade")
  judge(tab, "too_dark")
  run(tab, length: 20m)
  expect tab.texts(css("[data-shade] span")) == ["No time left, so drain", "Drain", "Drain"]
  expect tab.has_text(css(".detail"), "Extensions so far: 5 of 12 min. Run late: 15 min.")
  expect stay_dark(tab) == []
  expect finish(tab)[0] == "Off shade"
  expect extensions_on_record(tab) == "5 of 12 min, and 15 min run late"
}

test "a bath's own run uses up its whole minutes over, if it's late and has a shade check" {
  set_time_limit(180s)
  (desize, enzyme, minutes, shown) = each(
    (30m, 41m, [5, 5, 2][..], "12 of 12 min"),
    (15m, 43m + 59s, [5, 4][..], "9 of 12 min, and 3 min run late"),
  )
  tab = load_washer(is_practice: false)
  real_time_until(tab, "Run 15 min")
  run(tab, length: desize)
  real_time_until(tab, "Run 40 min")
  run(tab, length: enzyme)
  expect stay_dark(tab) == minutes.map(it => "Run {it} min")
  tab.visit("/records/1")
  expect extensions_on_record(tab) == shown
}

test "a late run in one bath leaves less for the next, though its shade matched" {
  set_time_limit(120s)
  tab = load_washer(recipe: "Light bleach wash", is_practice: false)
  real_time_until(tab, "Run 40 min")
  run(tab, length: 47m + 30s)
  judge(tab, "matches")
  real_time_until(tab, "Check the shade")
  expect stay_dark(tab) == ["Run 2 min"]
  expect finish(tab)[0] == "Off shade"
  expect extensions_on_record(tab) == "2 of 9 min, and 7 min run late"
}

test "an extension's prompt says that it's one, and what it and the late runs will leave" {
  set_time_limit(120s)
  tab = at_the_bleach()
  expect tab.texts(css(".detail")) == ["Hold the bath at 45 °C."]
  run(tab)
  for (asked, left, length) in [("Run 3 min", 6, 5m), ("Run 3 min", 1, 3m), ("Run 1 min", 0, 1m)] {
    judge(tab, "too_dark")
    expect prompt(tab) == asked
    expect tab.texts(css(".detail"))[0]
      == "This is an extension. After it, {left} min of extensions will be left."
    run(tab, length: length)
  }

  real_time_until(tab, "Run 3 min")
  expect tab.texts(css(".detail")) == ["Hold the bath at 30 °C."]
}

test "short extensions that each go 58 seconds over use up the maximum" {
  set_time_limit(120s)
  tab = at_the_bleach()
  run(tab)
  for minutes in [3, 3, 3, 3, 2] {
    judge(tab, "too_dark")
    expect prompt(tab) == "Run {minutes} min"
    change_minutes(tab, "1")
    run(tab, length: 1m + 58s)
  }

  expect tab.texts(css("[data-shade=too_dark] span")) == ["No time left, so drain"]
  expect tab.has_text(css(".detail"), "Extensions so far: 5 of 9 min. Run late: 4 min.")
  expect finish(tab) == ["To recipe", "None recorded."]
  expect extensions_on_record(tab) == "5 of 9 min, and 4 min run late"
}

test "the baths with shade checks share one free minute, and an early stop adds nothing to it" {
  set_time_limit(180s)
  (enzyme, bleach, last, shown) = each(
    (40m + 30s, 12m + 30s, 3, "9 of 9 min"),
    (40m + 30s, 12m + 31s, 2, "8 of 9 min, and 1 min run late"),
    (39m, 13m + 1s, 2, "8 of 9 min, and 1 min run late"),
  )
  tab = load_washer(recipe: "Light bleach wash", is_practice: false)
  real_time_until(tab, "Run 15 min")
  run(tab, length: 15m + 50s)
  real_time_until(tab, "Run 40 min")
  if enzyme < 40m { _ = stop_after(tab, enzyme) } else { run(tab, length: enzyme) }
  real_time_until(tab, "Run 12 min")
  run(tab, length: bleach)

  judge(tab, "too_dark")
  change_minutes(tab, "9")
  if last == 2 {
    expect dismiss_refusal(tab) == ["Enter 1 to 8 min, in whole minutes."]
    change_minutes(tab, "8")
  }

  expect prompt(tab) == "Run {6 + last} min"
  for _ in 0..2 { press(tab, "Undo last step") }
  expect stay_dark(tab) == ["Run 3 min", "Run 3 min", "Run {last} min"]
  tab.visit("/records/1")
  expect extensions_on_record(tab) == shown
}

test "one second past the free minute costs a minute, though no run is a deviation" {
  set_time_limit(120s)
  tab = at_the_bleach()
  run(tab, length: 13m)
  judge(tab, "too_dark")
  expect tab.is_visible("This is an extension. After it, 6 min of extensions will be left.")
  run(tab, length: 3m + 1s)
  expect tab.has_text(css(".detail"), "Extensions so far: 3 of 9 min. Run late: 1 min.")
  judge(tab, "too_dark")
  expect tab.is_visible("This is an extension. After it, 2 min of extensions will be left.")
  expect finish(tab) == ["To recipe", "None recorded."]
  expect extensions_on_record(tab) == "6 of 9 min, and 1 min run late"
}

test "in practice, every run still has a free minute of its own" {
  set_time_limit(120s)
  tab = load_washer(recipe: "Light bleach wash")
  for minutes in [40, 12] {
    _ = practice_until(tab, "Run {minutes} min")
    run(tab, length: 1s * minutes + 40s)
  }

  for _ in 0..3 {
    judge(tab, "too_dark")
    expect practice_until(tab, "Check the shade") == ["Run 3 min"]
  }

  expect tab.texts(css("[data-shade=too_dark] span")) == ["No time left, so drain"]
}
