// The operator can see how much more a dark piece needs, and says so.
import test_tabs { BrowserTab, css, open_tab, wait }
import ../state/timing { DeviceClock }
import ./operator {
  change_minutes, dismiss_refusal, follow, judge, load_washer, practice_until, press, prompt,
}
import ./real_time { SkippingClock, at_the_bleach, finish, pass, real_time_until, run, stop_after }

with test_tabs, DeviceClock = SkippingClock {}

fn at_the_bleach_extension() -> BrowserTab {
  tab = at_the_bleach()
  run(tab)
  judge(tab, "too_dark")
  tab
}

test "an extension that's changed to 1 min is prompted, timed and recorded so" {
  set_time_limit(120s)
  tab = at_the_bleach_extension()
  expect tab.texts(css(".prompt button"))
    == ["Start the timer", "Change the minutes", "I added more"]
  change_minutes(tab, "1")
  expect tab.texts(css(".instruction, .prompt .go")) == ["Run 1 min", "Start the timer"]
  expect tab.is_visible("This is an extension. After it, 8 min of extensions will be left.")
  tab.click("Start the timer")

  // This doesn't skip, since the page hears of a skip half a second late.
  wait(59.9s)
  expect prompt(tab) == "0:01"
  wait(0.1s)
  expect prompt(tab) == "Stop the drum +0:00"
  press(tab, "Drum stopped")
  expect finish(tab) == ["To recipe", "None recorded."]
  expect tab.texts(css("[data-column=runs]"))[5]
    == "12:00 of 12 min, from 10:04 AM Shade: Too dark 1:00 of 1 min, from 10:16 AM Shade: Matches"
  expect tab.texts(css(".facts dd")).last() == "1 of 9 min"
}

fn enzyme_changed_to_8() -> BrowserTab {
  tab = load_washer(is_practice: false)
  real_time_until(tab, "Check the shade")
  judge(tab, "too_dark")
  expect prompt(tab) == "Run 5 min"
  change_minutes(tab, "8")
  tab
}

test "a longer extension rings at its new minutes, and not at the usual ones" {
  set_time_limit(120s)
  tab = enzyme_changed_to_8()
  for label in ["Start the timer", "Floor"] { tab.click(label) }
  for time in [5m, 2m + 59.9s] {
    wait(time)
    expect tab.texts(css(".alarms a")) == []
  }

  wait(0.1s)
  expect tab.texts(css(".alarms a")) == ["Time is up at Washer 1."]
  tab.click("Time is up at Washer 1.")
  press(tab, "Drum stopped")
  expect finish(tab) == ["To recipe", "None recorded."]
  expect tab.texts(css(".facts dd")).last() == "8 of 12 min"
}

test "a stop at the usual minutes is early for a longer extension" {
  set_time_limit(120s)
  tab = enzyme_changed_to_8()
  _ = stop_after(tab, 5m)
  expect finish(tab)
    == ["With deviations", "3. Enzyme wash · The drum ran 5:00, in place of 8 min."]
}

test "a stop at the usual minutes is late for a shorter extension" {
  set_time_limit(120s)
  tab = at_the_bleach_extension()
  change_minutes(tab, "1")
  run(tab, length: 3m)
  expect finish(tab) == ["With deviations", "6. Bleach · The drum ran 3:00, in place of 1 min."]
  expect tab.texts(css(".facts dd")).last() == "1 of 9 min, and 2 min run late"
}

test "a change is for one extension alone" {
  set_time_limit(120s)
  tab = at_the_bleach_extension()
  for minutes in ["1", "2"] {
    change_minutes(tab, minutes)
    run(tab)
    judge(tab, "too_dark")
    expect prompt(tab) == "Run 3 min"
  }

  expect finish(tab) == ["To recipe", "None recorded."]
  expect tab.texts(css(".facts dd"))[7..] == ["6,480 L", "7", "6 of 9 min"]
  expect tab.count(css("tbody tr")) == 12
}

test "the last change counts, and Undo takes back one at a time" {
  set_time_limit(120s)
  tab = at_the_bleach_extension()
  for minutes in ["5", "2"] { change_minutes(tab, minutes) }
  expect prompt(tab) == "Run 2 min"
  tab.reload()
  expect prompt(tab) == "Run 2 min"
  for earlier in ["Run 5 min", "Run 3 min", "Check the shade"] {
    press(tab, "Undo last step")
    expect prompt(tab) == earlier
  }

  expect tab.has_text(css(".detail"), "Extensions so far: 0 of 9 min.")
}

test "minutes that aren't whole, or are out of range, are refused and not recorded" {
  set_time_limit(120s)
  tab = at_the_bleach_extension()
  saved = tab.stored_file("batches/1")?.text()
  for minutes in ["", "0", "-1", "1.5", "1,5", "two", "10", "30", "31", "9223372036854775808"] {
    change_minutes(tab, minutes)
    expect (minutes, dismiss_refusal(tab)) == (minutes, ["Enter 1 to 9 min, in whole minutes."])
  }

  expect prompt(tab) == "Run 3 min" and tab.stored_file("batches/1")?.text() == saved
}

test "a change can take all that the maximum has left, and no more" {
  set_time_limit(120s)
  tab = at_the_bleach_extension()
  run(tab, length: 5m)
  judge(tab, "too_dark")
  tab.click("Change the minutes")
  expect tab.texts(css("dialog p")) == ["The recipe’s maximum leaves 4 min for it."]
  tab.click("Cancel")
  change_minutes(tab, "5")
  expect dismiss_refusal(tab) == ["Enter 1 to 4 min, in whole minutes."]
  change_minutes(tab, " 4 ")
  run(tab)
  expect tab.texts(css("[data-shade=too_dark] span")) == ["No time left, so drain"]
}

test "a change stops at 30, and its dialog names the maximum only if that leaves less" {
  set_time_limit(120s)
  editor = open_tab("/recipes/5")
  editor.type("Most in a batch (min)", "40")
  editor.click("Save")
  editor.close()

  tab = at_the_bleach_extension()
  change_minutes(tab, "31")
  expect tab.texts(css("dialog p")) == ["Enter 1 to 30 min, in whole minutes."]
  for label in ["Cancel", "Change the minutes"] { tab.click(label) }
  expect tab.value("Minutes for this extension") == "" and tab.texts(css("dialog p")) == []
  expect tab.texts(css("dialog button")) == ["Cancel", "Change"]
  tab.type("Minutes for this extension", "30")
  press(tab, "Change")
  expect prompt(tab) == "Run 30 min"
  run(tab)
  judge(tab, "too_dark")
  tab.click("Change the minutes")
  expect tab.texts(css("dialog p")) == ["The recipe’s maximum leaves 10 min for it."]
}

test "a first run, a rinse and a running extension can't be changed" {
  set_time_limit(120s)
  tab = at_the_bleach()
  expect not tab.is_visible("Change the minutes")
  run(tab)
  judge(tab, "too_dark")
  expect tab.is_visible("Change the minutes")
  tab.click("Start the timer")
  expect not tab.is_visible("Change the minutes")
  pass(3m)
  press(tab, "Drum stopped")
  real_time_until(tab, "Run 3 min")
  expect tab.is_visible("Bath 7 of 12 · Added rinse") and not tab.is_visible("Change the minutes")
}

test "a change neither ends nor restarts a stand" {
  set_time_limit(120s)
  tab = at_the_bleach_extension()

  // The stop and the shade check each took a second, and so does the change.
  pass(9m - 2s)
  change_minutes(tab, "2")
  pass(59.9s)
  expect tab.texts(css(".alarms a")) == []
  wait(1.1s)
  expect tab.texts(css(".alarms a")) == ["Standing too long in Washer 1."]
  pass(28s)
  expect prompt(tab) == "Run 2 min"
  expect finish(tab)
    == ["With deviations", "6. Bleach · The jeans stood 10:30, over the limit of 10 min."]
}

test "in Turkish and in practice, an extension of 2 min is up after 2 seconds" {
  set_time_limit(120s)
  tab = load_washer(recipe: "Light bleach wash")
  _ = practice_until(tab, "Run 12 min")
  follow(tab)
  judge(tab, "too_dark")
  tab.resize(320, 640)
  for label in ["Türkçe", "Süreyi değiştir", "Değiştir"] { press(tab, label) }
  expect tab.texts(css("dialog p")) == [
    "1 ile 9 dk arasında, tam dakika olarak girin.",
    "Reçeteye göre bunun için en fazla 9 dk uzatma hakkı var.",
  ]
  tab.type("Bu uzatmanın süresi (dk)", "2")
  press(tab, "Değiştir")
  expect prompt(tab) == "2 dk çalıştır" and not tab.overflows_horizontally(css("html, .panel"))
  tab.click("Süreyi başlat")
  wait(1.9s)
  expect tab.is_visible("Erken durdur")
  wait(0.1s)
  expect tab.is_visible("Tambur durdu")
}

test "two tabs go by the last change, and neither can change what the other has started" {
  set_time_limit(120s)
  first = enzyme_changed_to_8()
  second = open_tab("/batches/1")
  change_minutes(second, "2")
  expect prompt(first) == "Run 2 min"
  second.click("Change the minutes")
  second.type("Minutes for this extension", "12")
  press(first, "Start the timer")
  expect second.count(css("dialog[open]")) == 0
  pass(2m)
  expect first.is_visible("Drum stopped") and second.is_visible("Drum stopped")
}
