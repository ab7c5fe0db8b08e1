import test_tabs { css, open_tab, role }

with test_tabs

test "the plan is scaled to the load" {
  tab = open_tab("/")
  tab.click("Load Washer 1")
  tab.type("Dry weight (kg)", "80")
  expect tab.texts(css(".route h3"))
    == ["Desize", "Rinse", "Enzyme wash", "Enzyme stop", "Rinse", "Added rinse", "Soften"]
  expect tab.texts(css(".water"))[..3] == ["640 L", "80 L + 560 L", "80 L + 320 L"]
  expect tab.texts(css(".settings"))[2] == "1:5 · 50 °C · 40 min · shade check"
  expect tab.texts(css(".doses b")) == ["640 g", "320 g", "200 g", "800 g", "1,280 g", "1,600 g"]
  expect tab.texts(css(".stats dd")) == ["3,520 L", "480 L", "91 min", "1"]
  expect tab.attribute(css("li:nth-child(3) .fresh"), "style") == "width: 50%;"
}

test "the plan follows the recipe, and the machine's lowest level" {
  tab = open_tab("/load/2")
  tab.type("Dry weight (kg)", "20.5")
  tab.type("Recipe", "Dark rinse wash")
  expect tab.texts(css(".water")) == ["400 L", "21 L + 379 L", "21 L + 379 L"]
}

test "a load that's too heavy is refused" {
  tab = open_tab("/load/1")
  tab.type("Dry weight (kg)", "150.1")
  expect tab.has_text(role(:alert), "at most 150 kg") and tab.count(css(".route")) == 0
  expect tab.is_disabled("Start the batch")
}

test "a weight that can't be read takes the plan away" {
  tab = open_tab("/load/1")
  tab.type("Dry weight (kg)", "80")
  tab.type("Dry weight (kg)", each("", "0", "-5", "80x", "80.25"))
  expect tab.has_text(css(".empty"), "1 kg to 150 kg") and tab.count(css(".route")) == 0
  expect tab.is_disabled("Start the batch")
}
