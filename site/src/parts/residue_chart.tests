import test_tabs { css, wait }
import ../screens/operator { add_more, load_washer, practice_until }

with test_tabs

test "the chart has each drain's residue, and the limit that it's up against" {
  tab = load_washer()
  expect tab.texts(css(".chart h3")) == ["Enzyme", "Alkali", "Acid", "Detergent"]

  // The cloth keeps an eighth of each bath, or a fifth of the third, and 44 of the last's 400 L.
  expect tab.texts(css("[data-substance=enzyme] .amount"))
    == ["1,000", "125", "2,025", "254", "32", "4", "1"]
  expect tab.texts(css("[data-substance=alkali] .amount"))
    == ["0", "0", "0", "2,000", "250", "32", "4"]
  expect tab.texts(css(".over")) == ["32 ≤10", "250 ≤100"]
  expect tab.texts(css("[data-substance=detergent] li"))[..3] == ["500", "63 ≤100", "13"]

  // The logs of 251 and 101 are 73% and 61% of the log of 2,026.
  expect tab.attribute(css("[data-substance=alkali] .over .bar"), "style") == "height: 73%;"
  expect tab.attribute(css("[data-substance=alkali] .over .limit"), "style") == "bottom: 61%;"
}

test "a bar is pale until its bath has been drained" {
  tab = load_washer()
  _ = practice_until(tab, "Drain")
  expect tab.count(css(".point:not(.ahead)")) == 0
  tab.click("Drained")
  expect tab.texts(css(".point:not(.ahead)")) == ["1,000", "0", "0", "500"]
}

test "on a phone, each figure keeps within its own column, however long it is" {
  set_time_limit(120s)
  tab = load_washer(recipe: "Light bleach wash")
  tab.resize(360, 740)
  _ = practice_until(tab, "Run 15 min")
  if each(false, true) { add_more(tab, "Amylase", "30000000") }
  expect not tab.overflows_horizontally(css("html, .point, .amount, .limit"))
}

test "the chart says on which side there's more to scroll to, just while there is" {
  tab = load_washer(recipe: "Light bleach wash")
  wait(1s)
  expect tab.texts(css(".more span")) == []
  tab.resize(360, 740)
  for (distance, shown) in [
    (0.0, "More baths"),
    (100.0, "Earlier baths, More baths"),
    (1000.0, "Earlier baths"),
    (-1000.0, "More baths"),
  ] {
    tab.scroll_by(css(".rows"), distance, 0.0)
    wait(1s)
    expect tab.texts(css(".more span")).join(", ") == shown
  }
}
