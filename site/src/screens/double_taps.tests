// What a first tap removes makes room for something else, under the same finger.
import test_tabs { BrowserTab, css, open_blank_tab, wait }

with test_tabs

fn edit_light_bleach(width: Int, height: Int) -> BrowserTab {
  tab = open_blank_tab()
  tab.add_touch_screen()
  tab.resize(width, height)
  tab.visit("/recipes/5")
  tab
}

// The second tap goes to whatever has come to the first one's spot.
fn double_tap(tab: BrowserTab, target: Str, apart: Duration) {
  tab.hover(target)
  button = tab.bounding_box(target)
  (x, y) = (button.x + button.width / 2.0, button.y + button.height / 2.0)
  around = css(if tab.count(css("dialog[open]")) > 0 { "dialog[open]" } else { "html" })
  for pause in [apart, 1s] {
    box = tab.bounding_box(around)
    tab.finger_down(around, x - box.x, y - box.y)
    tab.finger_up()
    wait(pause)
  }
}

test "a double tap removes one product, and a later tap removes the next" {
  (width, height) = each((390, 800), (320, 640))
  tab = edit_light_bleach(width, height)
  tab.tap("Edit Bleach")
  double_tap(tab, "Remove product 1", 200ms)
  expect tab.count(css(".dose")) == 1
  expect (tab.value("Product 1"), tab.value("Amount"), tab.value("Unit"))
    == ("Sodium hypochlorite", "15.00", "per_liter")
  tab.tap("Remove product 1")
  expect tab.count(css(".dose")) == 0
}
