// A limit can work only if an earlier bath's product counts toward it.
import test_tabs { BrowserTab, css, open_tab }

with test_tabs

// Types a bath with 10 g/kg of cellulase into a new recipe, and leaves its dialog open.
fn type_enzyme_wash() -> BrowserTab {
  tab = open_tab("/recipes/new")
  for label in ["Add a bath", "Add a dose"] { tab.click(label) }
  tab.type("Bath name", "Enzyme wash")
  tab.type("Water (L per kg)", "5")
  tab.type("Product 1", "Cellulase")
  tab.type("Amount", "10")
  tab.type("Unit", "g/kg")
  tab
}

test "a bath isn't kept until it's been said what its product leaves" {
  tab = type_enzyme_wash()
  expect tab.value("Leaves") == ""
  tab.click("Keep this bath")
  expect tab.texts(css("dialog .alert"))
    == ["Choose what each product leaves, even if that’s “Not tracked”."]
  expect tab.count(css(".summary")) == 0
}
