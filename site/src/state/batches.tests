// The files in golden/ are just as earlier releases saved them. A batch is loaded by taking its
// steps again, so if one of these tests fails, a change has altered or lost records that people
// have signed. Don't edit the files or the figures. Give the rules a new edition.
import test_tabs { BrowserTab, css, open_tab, wait }
import ../screens/operator {
  change_minutes, charted, dismiss_refusal, fill_with, follow, judge, load_washer, open_saved,
  practice_until, press, prompt,
}
import ../screens/real_time {
  SkippingClock, finish, pass, real_time_until, run, stay_dark, stop_after,
}
import ./timing { DeviceClock }

with test_tabs

const finished: [u8] = embed "golden/finished.json"
const abandoned: [u8] = embed "golden/abandoned.json"
const running: [u8] = embed "golden/running.json"
const first_batches: [[u8]] = [finished, abandoned, running]

fn trail(tab: BrowserTab, substance: Str) -> Text { charted(tab, substance).join(" ") }

test "an old finished record says what it did when it was signed" {
  tab = open_saved("/records/1", first_batches)
  expect tab.texts(css("h1, .badge, .deviations p")) == [
    "Batch 1",
    "Off shade",
    "6. Bleach · Sodium hypochlorite was 13,000 g, in place of 12,375 g.",
    "6. Bleach · Last shade check: Too dark.",
    "9. Neutralize · The drum ran 11:30, in place of 10 min.",
  ]
  expect tab.texts(css(".facts dd")) == [
    "Light bleach wash", "Washer 1", "82.5 kg", "L-204", "Çağrı",
    "Mar 1, 2027, 9:00 AM", "Mar 1, 2027, 11:05 AM", "6,678 L", "7", "9 of 9 min",
  ]
  rinse = "Added rinse 1:8 · 30 °C · 3 min 83 L + 577 L 3:05 of 3 min"
  expect tab.texts(css("tbody tr")) == [
    "1. Desize 1:8 · 60 °C · 15 min 0 L + 660 L Amylase 660 g Detergent 330 g"
      + " 15:05 of 15 min, from 9:00 AM",
    "2. {rinse}, from 9:15 AM",
    "3. Enzyme wash 1:5 · 50 °C · 40 min · shade check 83 L + 330 L Detergent 64 ≤ 100 mg/kg"
      + " Acetic acid 207 g Cellulase 825 g 40:05 of 40 min, from 9:18 AM Shade: Matches",
    "4. {rinse}, from 9:58 AM",
    "5. {rinse}, from 10:01 AM",
    "6. Bleach 1:10 · 45 °C · 12 min · shade check 83 L + 742 L Acid 8 ≤ 20 mg/kg"
      + " Soda ash 825 g Sodium hypochlorite 13,000 g"
      + " 12:05 of 12 min, from 10:04 AM Shade: Too dark"
      + " 3:05 of 3 min, from 10:16 AM Shade: Too dark"
      + " 3:05 of 3 min, from 10:20 AM Shade: Too dark"
      + " 3:05 of 3 min, from 10:23 AM Shade: Too dark",
    "7. {rinse}, from 10:26 AM",
    "8. {rinse}, from 10:29 AM",
    "9. Neutralize 1:8 · 40 °C · 10 min 83 L + 577 L Chlorine 251 ≤ 500 mg/kg"
      + " Sodium metabisulfite 1,320 g 11:30 of 10 min, from 10:32 AM",
    "10. {rinse}, from 10:44 AM",
    "11. {rinse}, from 10:47 AM",
    "12. Soften 1:5 · 40 °C · 15 min · spin 83 L + 330 L Sulfite 32 ≤ 50 mg/kg"
      + " Silicone softener 1,650 g 15:05 of 15 min, from 10:50 AM",
  ]
  expect trail(tab, "chlorine") == "0 0 0 0 0 15,854 1,994 251 32 4 1 1"
  expect tab.value("Remarks") == "İki pantolon yırtık."
}

test "so does an old practice batch, of a small load that was abandoned" {
  tab = open_saved("/records/2", first_batches)
  expect tab.texts(css("h1, .badge, .deviations p"))
    == ["Practice batch 2", "Abandoned", "3. Enzyme wash · Last shade check: Too light."]
  expect tab.texts(css(".facts dd"))[6..]
    == ["Mar 1, 2027, 11:07 AM", "1,537 L", "0", "12 of 12 min"]
  expect tab.texts(css("tbody tr")) == [
    "1. Desize 1:8 · 60 °C · 15 min 0 L + 400 L Amylase 400 g Detergent 200 g"
      + " 15:00 of 15 min, from 11:05 AM",
    "2. Rinse 1:8 · 40 °C · 4 min 21 L + 379 L 4:00 of 4 min, from 11:05 AM",
    "3. Enzyme wash 1:5 · 50 °C · 40 min · shade check 21 L + 379 L Detergent 27 ≤ 100 mg/kg"
      + " Acetic acid 200 g Cellulase 205 g"
      + " 40:00 of 40 min, from 11:06 AM Shade: Too dark"
      + " 5:00 of 5 min, from 11:06 AM Shade: Too dark"
      + " 5:00 of 5 min, from 11:06 AM Shade: Too dark"
      + " 2:00 of 2 min, from 11:06 AM Shade: Too light",
    "4. Enzyme stop 1:8 · 80 °C · 10 min 21 L + 379 L",
  ]
  expect trail(tab, "enzyme") == "1,025 54 528"
}

// Its second rinse is there only because drains round up, so the least change would lose it.
test "an old batch that was left running can be finished" {
  tab = open_saved("/batches/3", first_batches)
  expect tab.texts(css(".route h3")) == ["Desize", "Added rinse", "Added rinse", "Soften"]
  expect trail(tab, "enzyme") == "667 41 3 1"
  for label in ["Stop early", "Stop now"] { press(tab, label) }
  expect practice_until(tab, "Unload") == ["Drain and spin"]
}

test "an old batch that's still in its machine may stand" with DeviceClock = SkippingClock {} {
  tab = open_saved("/batches/3", first_batches)
  pass(3h)
  press(tab, "Drum stopped")
  pass(1h)
  expect prompt(tab) == "Drain and spin" and tab.count(css(".alarms a")) == 0
  expect not finish(tab).any(line => line.contains("stood"))
}

test "saving an old record's remarks changes nothing else in it" {
  tab = open_saved("/records/1", first_batches)
  tab.type("Remarks", "Mended.")
  wait(1s)
  expect tab.stored_file("batches/1")?.text()
    == finished.utf8_lossy().trim().replace("İki pantolon yırtık.", "Mended.")
}

test "a new batch is numbered after the old ones, and leaves them alone" {
  old_tab = open_saved("/", first_batches)
  expect load_washer(machine: 2).address() == "/batches/4"
  wait(1s)
  for i, saved in first_batches {
    expect old_tab.stored_file("batches/{i + 1}")?.text() == saved.utf8_lossy()
  }
}

test "a batch that can't be saved isn't started, so it can't write over another tab's later" {
  (first, second) = (open_tab("/load/1?practice=true"), open_tab("/load/2?practice=true"))
  first.set_storage_full(true)
  first.click("Start the batch")
  expect first.has_text(css("form .alert"), "this browser can’t save it")
  first.set_storage_full(false)
  second.click("Start the batch")
  for label in ["Start the batch", "Filled", "Floor"] { press(first, label) }
  first.reload()
  expect first.texts(css(".state"))[..2] == [
    "Add 1,200 g Desize Practice batch 2 · Mid-blue enzyme wash · 150 kg",
    "Fill 2,000 L Desize Practice batch 1 · Mid-blue enzyme wash · 250 kg",
  ]
}

test "a number isn't given again, though its batch hasn't reached the disk" {
  first = load_washer()
  wait(1s)
  first.store_file("batches/1", none)
  expect load_washer(machine: 2).address() == "/batches/2"
}

// These were saved before standing time and late runs counted, and when any bath's shade could make
// a batch "Off shade".
const stood: [u8] = embed "golden/stood.json"
const ran_late: [u8] = embed "golden/ran_late.json"
const dark_then_matched: [u8] = embed "golden/dark_then_matched.json"

test "a record that was signed under the first rules keeps its outcome" {
  set_time_limit(120s)
  tab = open_saved("/records/1", [stood, ran_late, dark_then_matched])

  // This one stood for an hour in the bleach.
  expect tab.texts(css(".badge, .deviations p")) == ["To recipe", "None recorded."]

  tab.visit("/records/2")
  expect tab.texts(css(".facts dd")).last() == "12 of 12 min"
  expect tab.texts(css(".badge, .deviations p")) == [
    "Off shade",
    "3. Enzyme wash · The drum ran 20:00, in place of 5 min.",
    "3. Enzyme wash · Last shade check: Too dark.",
  ]

  tab.visit("/records/3")
  expect tab.texts(css(".badge, .deviations p"))
    == ["Off shade", "3. Enzyme wash · Last shade check: Too dark."]
}

// These were saved when every rinse counted, and before a batch could be told of a different fill,
// more of a product or an extra rinse.
const short_rinses: [u8] = embed "golden/short_rinses.json"
const at_the_bleach: [u8] = embed "golden/at_the_bleach.json"

test "two rinses of 0:36 still count in a record that was signed under the second rules" {
  tab = open_saved("/records/1", [short_rinses])
  expect tab.texts(css(".badge, .deviations p")) == [
    "With deviations",
    "7. Added rinse · The drum ran 0:36, in place of 3 min.",
    "8. Added rinse · The drum ran 0:36, in place of 3 min.",
  ]
  expect tab.texts(css(".facts dd"))[7..] == ["6,480 L", "7", "0 of 9 min"]
  rows = tab.texts(css("tbody tr"))
  expect rows.size == 12
  expect rows[6..9] == [
    "7. Added rinse 1:8 · 30 °C · 3 min 80 L + 560 L 0:36 of 3 min, from 10:16 AM",
    "8. Added rinse 1:8 · 30 °C · 3 min 80 L + 560 L 0:36 of 3 min, from 10:17 AM",
    "9. Neutralize 1:8 · 40 °C · 10 min 80 L + 560 L Chlorine 235 ≤ 500 mg/kg"
      + " Sodium metabisulfite 1,280 g 10:00 of 10 min, from 10:17 AM",
  ]
}

test "a batch left at the bleach's fill gets no new buttons" with DeviceClock = SkippingClock {} {
  set_time_limit(120s)
  tab = open_saved("/batches/1", [at_the_bleach])
  pass(2h)
  expect prompt(tab) == "Fill 720 L"
  var offered = Set<Text>()
  while prompt(tab) != "Unload" {
    for label in tab.texts(css(".prompt button.quiet")) { offered.add(label) }
    if prompt(tab).starts_with("Run") { run(tab) } else { follow(tab) }
  }

  expect offered == Set.of(["I added a different amount"])
  expect finish(tab) == ["To recipe", "None recorded."]
}

test "an old batch's rinses still count however short" with DeviceClock = SkippingClock {} {
  set_time_limit(120s)
  tab = open_saved("/batches/1", [at_the_bleach])
  pass(2h)
  real_time_until(tab, "Run 3 min")
  expect stop_after(tab, 36s) == "The record will show how long the drum ran."
  expect trail(tab, "chlorine") == "0 0 0 0 0 15,000 1,875 235 30 4 1 1"
}

test "the second rules count a late run and a stand" with DeviceClock = SkippingClock {} {
  set_time_limit(120s)
  tab = open_saved("/batches/1", [at_the_bleach])
  pass(2h)
  real_time_until(tab, "Run 12 min")
  run(tab, length: 14m + 30s)
  pass(11m - 2s)
  expect tab.texts(css(".alarms a")) == ["Standing too long in Washer 1."]
  judge(tab, "too_dark")
  expect prompt(tab) == "Run 3 min" and tab.texts(css(".prompt button")) == ["Start the timer"]
  run(tab)
  expect stay_dark(tab) == ["Run 3 min", "Run 1 min"]
  expect finish(tab) == [
    "Off shade",
    "6. Bleach · The drum ran 14:30, in place of 12 min.",
    "6. Bleach · The jeans stood 11:00, over the limit of 10 min.",
    "6. Bleach · Last shade check: Too dark.",
  ]
  expect tab.texts(css(".facts dd")).last() == "7 of 9 min, and 2 min run late"
}

// These were saved before an extension's minutes could be changed.
const departed: [u8] = embed "golden/departed.json"
const at_an_extension: [u8] = embed "golden/at_an_extension.json"

test "a record that was signed under the third rules keeps its departures and extensions" {
  tab = open_saved("/records/1", [departed])
  expect tab.texts(css(".badge, .deviations p")) == [
    "With deviations",
    "6. Bleach · 2,000 g more of Sodium hypochlorite was added, at 10:16 AM.",
    "6. Bleach · The drum ran 5:00, in place of 3 min.",
    "7. Added rinse · The fresh water was 320 L, in place of 560 L.",
    "7. Added rinse · The drum ran 0:36, in place of 3 min.",
    "13. Extra rinse · The operator chose this rinse.",
  ]
  expect tab.texts(css(".facts dd"))[7..] == ["7,360 L", "8", "6 of 9 min, and 2 min run late"]
  expect tab.texts(css("[data-column=runs]"))[5..7] == [
    "12:00 of 12 min, from 10:04 AM Shade: Too dark 5:00 of 3 min, from 10:16 AM Shade: Too dark"
      + " 3:00 of 3 min, from 10:21 AM Shade: Matches",
    "0:36 of 3 min, from 10:24 AM too short to count",
  ]
  expect trail(tab, "chlorine") == "0 0 0 0 0 17,500 17,500 2,188 274 35 5 1 1 1"
}

test "a batch left at an extension can't change its minutes" with DeviceClock = SkippingClock {} {
  set_time_limit(120s)
  tab = open_saved("/batches/1", [at_an_extension])
  pass(1h + 17m)
  expect prompt(tab) == "Run 3 min"
  expect tab.texts(css(".prompt button")) == ["Start the timer", "I added more"]
  expect finish(tab) == ["To recipe", "None recorded."]
  expect tab.texts(css(".facts dd")).last() == "3 of 9 min"
}

test "the third rules take a fill, and free each overrun" with DeviceClock = SkippingClock {} {
  set_time_limit(120s)
  tab = open_saved("/batches/1", [at_an_extension])
  pass(1h + 17m)
  for _ in 0..3 {
    expect prompt(tab) == "Run 3 min"
    run(tab, length: 3m + 58s)
    judge(tab, "too_dark")
  }

  press(tab, "Drained")
  fill_with(tab, "320")
  expect finish(tab) == [
    "Off shade",
    "6. Bleach · Last shade check: Too dark.",
    "7. Added rinse · The fresh water was 320 L, in place of 560 L.",
  ]
  expect trail(tab, "chlorine").starts_with("0 0 0 0 0 15,000 3,000 375 ")
  expect tab.texts(css(".facts dd"))[7..] == ["6,240 L", "7", "9 of 9 min"]
}

// These were saved when every run had a free minute of its own. Each of the bleach's extensions was
// changed to 1 min, and stopped at 1:58.
const nine_overruns: [u8] = embed "golden/nine_overruns.json"
const after_five_overruns: [u8] = embed "golden/after_five_overruns.json"

test "a record that was signed under the fourth rules has no minutes run late" {
  tab = open_saved("/records/1", [nine_overruns])
  expect tab.texts(css(".badge, .deviations p")) == ["To recipe", "None recorded."]
  expect tab.texts(css(".facts dd"))[7..] == ["6,480 L", "7", "9 of 9 min"]
  expect tab.count(css("[data-column=runs] div"), showing: "1:58 of 1 min") == 9
}

test "a batch left after five of them is still offered 3 min" with DeviceClock = SkippingClock {} {
  tab = open_saved("/batches/1", [after_five_overruns])
  pass(1h + 27m)
  expect tab.texts(css("[data-shade=too_dark] span")) == ["Run 3 min more"]
  judge(tab, "too_dark")
  expect prompt(tab) == "Run 3 min" and tab.is_visible("Change the minutes")
  run(tab, length: 3m + 58s)
  expect tab.texts(css("[data-shade=too_dark] span")) == ["Run 1 min more"]
}

test "the fourth rules take a change, and add a lost rinse" with DeviceClock = SkippingClock {} {
  set_time_limit(120s)
  tab = open_saved("/batches/1", [after_five_overruns])
  pass(1h + 27m)
  judge(tab, "too_dark")
  change_minutes(tab, "5")
  expect dismiss_refusal(tab) == ["Enter 1 to 4 min, in whole minutes."]
  change_minutes(tab, "4")
  expect prompt(tab) == "Run 4 min"
  real_time_until(tab, "Run 3 min")
  _ = stop_after(tab, 36.5s)
  expect tab.texts(css("li[aria-current] .badge")) == ["too short to count"]
  expect finish(tab)
    == ["With deviations", "7. Added rinse · The drum ran 0:36, in place of 3 min."]
  expect tab.count(css("tbody tr")) == 13
  expect tab.texts(css(".facts dd"))[7..] == ["7,040 L", "8", "9 of 9 min"]
}
