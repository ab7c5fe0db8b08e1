import test_tabs { css, open_tab }

with test_tabs

test "Back doesn't throw away a bath that's being typed" {
  tab = open_tab("/recipes")
  for label in ["Edit Dark rinse wash", "Add a bath"] { tab.click(label) }
  tab.type("Bath name", "Tint")
  tab.back()
  expect tab.count(css("dialog")) == 1 and tab.value("Bath name") == "Tint"
}
