// What an operator does, for the page tests to share.
import test_tabs { BrowserTab, css, open_tab }

pub fn load_washer(machine: Int = 1, recipe: Str = "Mid-blue enzyme wash") -> BrowserTab {
  tab = open_tab("/load/{machine}")
  tab.type("Recipe", recipe)
  tab.type("Dry weight (kg)", "80")
  tab.type("Lot or order", "L-204")
  tab.type("Operator", "Emre")
  tab.click("Start the batch")
  tab
}

pub fn prompt(tab: BrowserTab) -> Text { tab.texts(css(".instruction")).join("") }
