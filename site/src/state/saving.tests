// What happens to the batches when the browser can't save them for a while.
import test_tabs { BrowserTab, becomes_true, css, open_tab, wait }
import ../screens/operator { judge, load_washer, practice_until, press, prompt }

with test_tabs

test "a remark that wasn't saved in one tab doesn't give another its extensions again" {
  set_time_limit(120s)
  guide = load_washer()
  _ = practice_until(guide, "Check the shade")
  record = open_tab("/records/1")
  record.set_storage_full(true)
  record.type("Remarks", "Torn")
  wait(1s)
  record.set_storage_full(false)
  wait(5s)
  for minutes in [5, 5, 2] {
    judge(guide, "too_dark")
    expect practice_until(guide, "Check the shade") == ["Run {minutes} min"]
  }

  record.type("Remarks", "Torn pair")
  wait(1s)
  expect guide.has_text(css(".detail"), "Extensions so far: 12 of 12 min.")
  judge(guide, "too_dark")
  expect prompt(guide) == "Drain"
}

type Change = remark | step | load

// Goes to where a change is made, without a reload, and counts those that the tab shows there.
fn made(tab: BrowserTab, change: Change) -> Int {
  tab.click(if change is :step { "Floor" } else { "Records" })
  match change {
    :remark => {
      tab.click("Practice batch 1")
      tab.value("Remarks").size
    }
    :step => {
      tab.click("Go to Washer 1")
      ["Fill 640 L", "Add 640 g", "Add 320 g", "Run 15 min"].find(prompt(tab))
        else panic("a test takes three steps at most")
    }
    :load => tab.count(css(".row-link")) - 1
  }
}

// Returns whether the page took the change.
fn attempt(tab: BrowserTab, change: Change) -> Bool {
  before = made(tab, change)
  match change {
    :remark => tab.press_in("Remarks", "x")
    :step => press(tab, css("button.go"))
    :load => {
      tab.click("Floor")
      if not tab.is_visible("Load Washer 2") { return false }
      tab.click("Load Washer 2")
      tab.type("Dry weight (kg)", "80")
      tab.click("Start the batch")
    }
  }

  wait(1s)
  made(tab, change) > before
}

// A load is refused while storage is full, which batches.tests covers.
test "whatever either tab took is kept" {
  set_time_limit(5m)
  unsaved = each(Change.remark, Change.step)
  other = each(Change.remark, Change.step, Change.load)
  (first, second) = (load_washer(), open_tab("/"))
  wait(1s)
  first.set_storage_full(true)
  expect attempt(first, unsaved)

  var taken: List<Change> = [unsaved]
  if attempt(second, other) { taken.push(other) }
  first.set_storage_full(false)
  wait(5s)

  // Once there's room, both tabs work again.
  expect attempt(second, :step) and attempt(first, :remark)
  taken += [:step, :remark]
  reopened = open_tab("/")
  expect Change.all.map(kind => made(reopened, kind))
    == Change.all.map(kind => taken.count(it => it == kind))
}

test "what couldn't be saved is saved once there's room, with no further press" {
  tab = load_washer()
  wait(1s)
  tab.set_storage_full(true)
  labels: List<Text> = each(["Filled"], ["Machines", "Remove Washer 2", "Remove"])
  for label in labels + ["Floor"] { press(tab, label) }
  expect tab.is_visible("Your changes couldn't be saved on this device.")
  tab.set_storage_full(false)
  wait(5s)
  expect open_tab("/").texts(css("article")) == tab.texts(css("article"))
}

test "a tab says why it's waiting, and goes on if the other is closed" {
  (first, second) = (load_washer(), open_tab("/batches/1"))
  wait(1s)
  first.set_storage_full(true)
  press(first, "Filled")
  expect second.has_text(css(".alert"), "Carry on in that tab")
  first.close()
  second.set_storage_full(false)
  expect becomes_true(1m, () => second.count(css(".alert")) == 0)
  press(second, "Filled")
  expect prompt(second) == "Add 640 g"
}
