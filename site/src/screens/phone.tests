// What the guide keeps in view on a phone.
import test_tabs { BrowserTab, css }
import ./operator { follow, follow_until, judge, load_washer, press }

with test_tabs

fn on_a_phone() -> BrowserTab {
  tab = load_washer(recipe: "Light bleach wash")
  tab.resize(390, 800)
  tab
}

// How many of the prompt's buttons are wholly above the bottom bar, with the page at its top. This
// leaves a line to spare, for a longer lot or a wider font.
fn buttons_in_view(tab: BrowserTab) -> Int {
  expect tab.bounding_box(css("html")).y == 0.0 and not tab.overflows_horizontally(css("html"))
  bar = tab.bounding_box(css("nav"))
  tab.bounding_boxes(css(".prompt button"))
    .count(button => button.y + button.height + 30.0 <= bar.y)
}

test "an extension's three buttons, and a fill's, are in view without scrolling" {
  set_time_limit(120s)
  tab = on_a_phone()
  _ = follow_until(tab, "Run 12 min")
  follow(tab)
  judge(tab, "too_dark")
  for language in ["Türkçe", "English"] {
    expect buttons_in_view(tab) == 3
    press(tab, language)
  }

  while not tab.is_visible("Bath 9 of 12 · Neutralize") { follow(tab) }
  expect tab.texts(css(".prompt button"))
    == ["Filled", "I filled a different amount", "Rinse first"]
  for language in ["Türkçe", "English"] {
    expect buttons_in_view(tab) == 3
    press(tab, language)
  }
}
