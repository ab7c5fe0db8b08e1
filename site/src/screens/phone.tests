// What the guide keeps in view on a phone.
import test_tabs { BrowserTab, css, wait }
import ./operator { add_more, follow, judge, load_washer, practice_until, press, prompt }

with test_tabs

fn on_a_phone() -> BrowserTab {
  tab = load_washer(recipe: "Light bleach wash")
  tab.resize(390, 800)
  tab
}

// How many of the prompt's buttons are wholly above the bottom bar, with the page at its top. This
// leaves a line to spare, for a longer lot or a wider font.
fn buttons_in_view(tab: BrowserTab) -> Int {
  expect tab.bounding_box(css("html")).y == 0.0 and not tab.overflows_horizontally(css("html"))
  bar = tab.bounding_box(css("nav"))
  tab.bounding_boxes(css(".prompt button"))
    .count(button => button.y + button.height + 30.0 <= bar.y)
}

test "an extension's three buttons, and a fill's, are in view without scrolling" {
  set_time_limit(120s)
  tab = on_a_phone()
  _ = practice_until(tab, "Run 12 min")
  follow(tab)
  judge(tab, "too_dark")
  for language in ["Türkçe", "English"] {
    expect buttons_in_view(tab) == 3
    press(tab, language)
  }

  while not tab.is_visible("Bath 9 of 12 · Neutralize") { follow(tab) }
  expect tab.texts(css(".prompt button"))
    == ["Filled", "I filled a different amount", "Rinse first"]
  for language in ["Türkçe", "English"] {
    expect buttons_in_view(tab) == 3
    press(tab, language)
  }
}

// Whether a bath's whole column is between the names and the edge of the part that it's in.
fn is_charted_in_view(tab: BrowserTab, bath: Int) -> Bool {
  column = tab.bounding_boxes(css(".axis li"))[bath - 1]
  (names, rows) = (tab.bounding_boxes(css(".rows small"))[0], tab.bounding_boxes(css(".rows"))[0])

  // The browser scrolls by whole pixels.
  names.x + names.width - 1.0 < column.x and column.x + column.width < rows.x + rows.width + 1.0
}

fn drain_this_bath(tab: BrowserTab) {
  while not prompt(tab).starts_with("Drain") { follow(tab) }
  follow(tab)
}

test "the chart shows each new bath, and the current one after a reload, and the page stays put" {
  set_time_limit(120s)
  tab = on_a_phone()
  expect not is_charted_in_view(tab, 9)
  for bath in 1..=12 {
    if bath > 1 { drain_this_bath(tab) }
    expect (bath, is_charted_in_view(tab, bath), tab.bounding_box(css("html")).y)
      == (bath, true, 0.0)
    if bath == 9 {
      tab.reload()
      wait(1s)
      expect is_charted_in_view(tab, 9) and buttons_in_view(tab) == 3
    }
  }

  tab.visit("/records/1")
  wait(1s)
  expect is_charted_in_view(tab, 1) and not is_charted_in_view(tab, 11)
}

test "the chart stays where it's been scrolled to until the bath changes, as it does by Undo too" {
  set_time_limit(120s)
  tab = on_a_phone()
  tab.scroll_by(css(".rows"), 1000.0, 0.0)
  _ = practice_until(tab, "Drain")
  expect is_charted_in_view(tab, 12) and not is_charted_in_view(tab, 2)
  follow(tab)
  expect is_charted_in_view(tab, 2)
  tab.scroll_by(css(".rows"), 1000.0, 0.0)
  press(tab, "Undo last step")
  expect is_charted_in_view(tab, 1)
}

test "a chart in several parts shows the current bath, also when the screen is turned" {
  set_time_limit(120s)
  tab = on_a_phone()
  _ = practice_until(tab, "Run 15 min")
  add_more(tab, "Detergent", "30000000")
  expect tab.count(css(".rows")) == 3
  tab.resize(800, 390)
  for _ in 1..8 { drain_this_bath(tab) }
  tab.resize(320, 640)
  wait(1s)
  expect is_charted_in_view(tab, 8) and not is_charted_in_view(tab, 1)
  for _ in 8..16 { drain_this_bath(tab) }
  expect is_charted_in_view(tab, 16) and not is_charted_in_view(tab, 9)
}
