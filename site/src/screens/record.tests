import json
import test_tabs { BrowserTab, css, wait }
import ../rules/fixtures { enzyme_bath, small_job, test_ticket }
import ../rules/forecast { expected_action }
import ../rules/job { MoreGrams }
import ../state/timing { DeviceClock }
import ./operator { judge, load_washer, open_saved, practice_until, press }
import ./real_time { SkippingClock, at_the_bleach, finish, real_time_until, stay_dark }

with test_tabs

test "a finished batch's record has what was done in each bath" {
  set_time_limit(120s)
  tab = load_washer()
  _ = practice_until(tab, "Check the shade")
  judge(tab, "too_dark")
  _ = practice_until(tab, "Unload")
  tab.click("Open the batch record")
  expect tab.texts(css(".badge, .deviations p")) == ["To recipe", "None recorded."]
  expect tab.texts(css(".facts dd")) == [
    "Mid-blue enzyme wash", "Washer 1", "80 kg", "L-204", "Emre",
    "Mar 1, 2027, 9:00 AM", "Mar 1, 2027, 9:02 AM", "3,520 L", "1", "5 of 12 min",
  ]
  expect tab.texts(css("[data-column]"))[10..15] == [
    "3. Enzyme wash 1:5 · 50 °C · 40 min · shade check",
    "80 L + 320 L",
    "Detergent 63 ≤ 100 mg/kg",
    "Acetic acid 200 g Cellulase 800 g",
    "40:00 of 40 min, from 9:00 AM Shade: Too dark 5:00 of 5 min, from 9:01 AM Shade: Matches",
  ]
  expect tab.texts(css("[data-column=residue]")).last()
    == "Enzyme 4 ≤ 10 mg/kg Alkali 32 ≤ 100 mg/kg"
}

test "an abandoned batch's record has its deviations, and only the baths that began" {
  set_time_limit(120s)
  tab = load_washer()
  for label in ["Filled", "I added a different amount"] { press(tab, label) }
  tab.type("Grams added", "700")
  for label in ["Record it", "Added", "Start the timer", "Stop early", "Stop now"] {
    press(tab, label)
  }

  _ = practice_until(tab, "Check the shade")
  judge(tab, "too_light")
  expect tab.has_text(css(".caution"), "only make it lighter")
  for label in ["Abandon batch", "Abandon", "Open the batch record"] { press(tab, label) }
  expect tab.texts(css(".badge, .deviations p")) == [
    "Abandoned",
    "1. Desize · Amylase was 700 g, in place of 640 g.",
    "1. Desize · The drum ran 2:00, in place of 15 min.",
    "3. Enzyme wash · Last shade check: Too light.",
  ]
  expect tab.texts(css("[data-column=water]")) == ["0 L + 640 L", "80 L + 560 L", "80 L + 320 L"]
  expect tab.texts(css("[data-substance=enzyme] .amount")) == ["1,094", "137"]
}

test "the remarks are kept, and the paper has them and the lines to sign" {
  tab = load_washer()
  tab.visit("/records/1")
  tab.type("Remarks", "Two pairs were torn.")
  wait(1s)
  tab.reload()
  expect tab.is_visible("Print") and not tab.is_visible("Supervisor")
  tab.set_printing(true)
  expect tab.texts(css(".remarks")) == ["Two pairs were torn."]
  expect tab.is_visible("Supervisor") and not tab.is_visible("Print")
}

// Shows the record of a finished wash, as wide as a sheet of A4 is between its margins.
fn on_paper(baths: Int, product: Str = "Cellulase", more_grams: MoreGrams? = none) -> BrowserTab {
  var job = small_job(), bath = enzyme_bath()
  (bath.doses[1].product, bath.doses[1].rate) = (product, 100)
  job.recipe.baths = List.filled(baths, bath)
  now = Clock.now()
  var batch = Batch(test_ticket(loaded: now), job)
  while expected_action(batch.wash) is some(step) {
    if step is :started and more_grams is some(grams) { batch.record(:added_more(1, grams), now) }
    batch.record(step, now)
  }

  tab = open_saved("/records/1", [json.encode(batch).bytes])
  tab.resize(703, 1030)
  tab.reload()
  tab.set_printing(true)
  tab
}

test "the printed chart has all of sixteen baths" {
  expect not on_paper(16).overflows_horizontally(css(".chart .rows"))
}

test "nothing on a printed record is cut off, however long the wash or its names" {
  set_time_limit(180s)
  baths = each(1, 12, 16, 17, 45)
  tab = on_paper(baths, product: "Cellulase".repeat(each(1, 15)))
  expect not tab.overflows_horizontally(css("html, main, main div, main li"))
  expect tab.count(css("[data-substance=enzyme] .amount")) == baths
  expect tab.texts(css(".axis li")) == List.filled_by(baths, i => "{i + 1}")
}

test "a printed chart fits the sheet, though every figure is long" {
  set_time_limit(120s)
  tab = on_paper(16, more_grams: each(29_000, 300_000, 30_000_000))
  expect not tab.overflows_horizontally(css("html, main, main div, main li"))
}

test "a match after the bleach isn't off shade" with DeviceClock = SkippingClock {} {
  set_time_limit(120s)
  tab = load_washer(recipe: "Light bleach wash", is_practice: false)
  real_time_until(tab, "Check the shade")
  expect stay_dark(tab).size == 3
  expect finish(tab) == ["With deviations", "3. Enzyme wash · Last shade check: Too dark."]
}

test "too light after the bleach is off shade" with DeviceClock = SkippingClock {} {
  set_time_limit(120s)
  tab = at_the_bleach()
  real_time_until(tab, "Check the shade")
  judge(tab, "too_light")
  expect finish(tab) == ["Off shade", "6. Bleach · Last shade check: Too light."]
}
