import test_tabs { css, open_tab }

with test_tabs

test "Back doesn't throw away a bath that's being typed" {
  tab = open_tab("/recipes")
  for label in ["Edit Dark rinse wash", "Add a bath"] { tab.click(label) }
  tab.type("Bath name", "Tint")
  tab.back()
  expect tab.count(css("dialog")) == 1 and tab.value("Bath name") == "Tint"
}

test "every way out of an editing dialog but Cancel asks, just if something was typed" {
  set_time_limit(180s)
  (labels, field) = each(
    (["Recipes", "Edit Dark rinse wash", "Edit Soften"][..], "Detergent"),
    (["Machines", "Add a machine"][..], "Lowest level (L)"),
  )
  tab = open_tab("/")
  for label in labels { tab.click(label) }
  has_typed = each(true, false)
  if has_typed { tab.type(field, "77") }

  way_out = each("escape", "back", "reload")
  match way_out {
    "escape" => tab.press("escape")
    "back" => tab.back()
    else => tab.reload()
  }

  is_asking = tab.is_visible("Throw away what you typed?")
  expect (is_asking or not tab.browser_messages().is_empty()) == has_typed
  if is_asking { tab.click("Keep editing") }

  // A test's browser always agrees to a reload.
  if has_typed and way_out != "reload" {
    expect tab.value(field) == "77"
  } else {
    expect tab.count(css("dialog")) == 0
  }
}
