import test_tabs { css }
import ../screens/operator { follow_until, load_washer }

with test_tabs

test "the chart has each drain's residue, and the limit that it's up against" {
  tab = load_washer()
  expect tab.texts(css(".chart h3")) == ["Enzyme", "Alkali", "Acid", "Detergent"]

  // The cloth keeps an eighth of each bath, or a fifth of the third, and 44 of the last's 400 L.
  expect tab.texts(css("[data-substance=enzyme] .amount"))
    == ["1,000", "125", "2,025", "254", "32", "4", "1"]
  expect tab.texts(css("[data-substance=alkali] .amount"))
    == ["0", "0", "0", "2,000", "250", "32", "4"]
  expect tab.texts(css(".over")) == ["32 ≤10", "250 ≤100"]
  expect tab.texts(css("[data-substance=detergent] li"))[..3] == ["500", "63 ≤100", "13"]

  // The logs of 251 and 101 are 73% and 61% of the log of 2,026.
  expect tab.attribute(css("[data-substance=alkali] .over .bar"), "style") == "height: 73%;"
  expect tab.attribute(css("[data-substance=alkali] .over .limit"), "style") == "bottom: 61%;"
}

test "a bar is pale until its bath has been drained" {
  tab = load_washer()
  _ = follow_until(tab, "Drain")
  expect tab.count(css(".point:not(.ahead)")) == 0
  tab.click("Drained")
  expect tab.texts(css(".point:not(.ahead)")) == ["1,000", "0", "0", "500"]
}
