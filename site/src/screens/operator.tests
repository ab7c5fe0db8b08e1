// What an operator does, for the page tests to share.
import test_tabs { BrowserTab, css, open_tab, wait }

pub fn load_washer(
  machine: Int = 1,
  recipe: Str = "Mid-blue enzyme wash",
  is_practice: Bool = true,
) -> BrowserTab {
  tab = open_tab("/load/{machine}")
  tab.type("Recipe", recipe)
  tab.type("Dry weight (kg)", "80")
  tab.type("Lot or order", "L-204")
  tab.type("Operator", "Emre")
  if is_practice { tab.click("Practice, with a second for each minute") }
  tab.click("Start the batch")
  tab
}

// Opens the page in a browser that has these batches saved, as numbers 1 and up.
pub fn open_saved(address: Str, batches: [[u8]]) -> BrowserTab {
  tab = open_tab("/")
  for i, saved in batches { tab.store_file("batches/{i + 1}", saved) }
  tab.visit(address)
  tab
}

pub fn prompt(tab: BrowserTab) -> Text { tab.texts(css(".instruction")).join("") }

// Leaves a moment afterward, so that the next press isn't taken for a double tap.
pub fn press(tab: BrowserTab, target: Str) {
  tab.click(target)
  wait(1s)
}

pub fn judge(tab: BrowserTab, shade: Str) { press(tab, css("[data-shade={shade}]")) }

pub fn fill_with(tab: BrowserTab, liters: Str) {
  tab.click("I filled a different amount")
  tab.type("Liters of fresh water", liters)
  press(tab, "Record it")
}

pub fn add_more(tab: BrowserTab, product: Str, grams: Str) {
  tab.click("I added more")
  tab.type("Product", product)
  tab.type("Further grams", grams)
  press(tab, "Record it")
}

pub fn change_minutes(tab: BrowserTab, minutes: Str) {
  tab.click("Change the minutes")
  tab.type("Minutes for this extension", minutes)
  press(tab, "Change")
}

// Returns what the open dialog says to an answer that it has refused, and cancels it.
pub fn dismiss_refusal(tab: BrowserTab) -> List<Text> {
  said = tab.texts(css("dialog .alert"))
  tab.click("Cancel")
  said
}

// The chart's figures for one substance, a bath at a time.
pub fn charted(tab: BrowserTab, substance: Str) -> List<Text> {
  tab.texts(css("[data-substance={substance}] .amount"))
}

// Does what a practice batch asks for, and finds that the shade matches.
pub fn follow(tab: BrowserTab) {
  asked = prompt(tab)
  match asked.words().list() {
    ["Check", ..] => judge(tab, "matches")
    ["Run", minutes, _] => {
      tab.click("Start the timer")
      wait(1s * (minutes.to_int() else panic("a run has a number of minutes")))
      press(tab, "Drum stopped")
    }
    else => press(tab, css(".prompt button.go"))
  }
}

// Does as prompted until `wanted` is the prompt, and returns the prompts that came before it. Each
// run gets a second for each minute, so past its first run a real batch needs `real_time_until`.
pub fn practice_until(tab: BrowserTab, wanted: Str) -> List<Text> {
  var seen = List<Text>()
  while prompt(tab) != wanted {
    seen.push(prompt(tab))
    follow(tab)
  }

  seen
}
