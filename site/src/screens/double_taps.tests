// What a first tap removes makes room for something else, under the same finger.
import test_tabs { BrowserTab, css, open_blank_tab, wait }

with test_tabs

fn edit_light_bleach(width: Int, height: Int) -> BrowserTab {
  tab = open_blank_tab()
  tab.add_touch_screen()
  tab.resize(width, height)
  tab.visit("/recipes/5")
  tab
}

// The second tap goes to whatever has come to the first one's spot.
fn double_tap(tab: BrowserTab, target: Str, apart: Duration) {
  tab.hover(target)
  button = tab.bounding_box(target)
  (x, y) = (button.x + button.width / 2.0, button.y + button.height / 2.0)
  around = css(if tab.count(css("dialog[open]")) > 0 { "dialog[open]" } else { "html" })
  for pause in [apart, 1s] {
    box = tab.bounding_box(around)
    tab.finger_down(around, x - box.x, y - box.y)
    tab.finger_up()
    wait(pause)
  }
}

test "a double tap removes one product, and a later tap removes the next" {
  (width, height) = each((390, 800), (320, 640))
  tab = edit_light_bleach(width, height)
  tab.tap("Edit Bleach")
  double_tap(tab, "Remove product 1", 200ms)
  expect tab.count(css(".dose")) == 1
  expect (tab.value("Product 1"), tab.value("Amount"), tab.value("Unit"))
    == ("Sodium hypochlorite", "15.00", "per_liter")
  tab.tap("Remove product 1")
  expect tab.count(css(".dose")) == 0
}

const screens = [(320, 640), (390, 800), (800, 390), (768, 1024), (1280, 800)]

test "on any screen, a double tap on any product's button removes just that one" {
  set_time_limit(120s)
  (width, height) = screens[each(0..screens.size)]
  number = each(1..=3)
  tab = edit_light_bleach(width, height)
  for label in ["Edit Bleach", "Add a dose"] { tab.tap(label) }
  tab.type("Product 3", "Salt")
  double_tap(tab, "Remove product {number}", 450ms)

  var left: List<Text> = ["Soda ash", "Sodium hypochlorite", "Salt"]
  left.remove(number - 1)
  expect List.filled_by(tab.count(css(".dose")), i => tab.value("Product {i + 1}")) == left
}

test "on any screen, a double tap on any bath's button removes just that one" {
  set_time_limit(120s)
  (width, height) = screens[each(0..screens.size)]
  var left: List<Text> = ["Desize", "Enzyme wash", "Bleach", "Neutralize", "Soften"]
  name = left.remove(each(0..5))
  tab = edit_light_bleach(width, height)
  double_tap(tab, "Remove {name}", 450ms)
  expect tab.texts(css(".summary b")) == left and tab.count(css("dialog[open]")) == 0
}
