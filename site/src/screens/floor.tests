import test_tabs { css, open_tab, wait }
import ./operator { load_washer, prompt }

with test_tabs

test "each machine shows its own batch, even after a reload" {
  _ = load_washer(is_practice: false)
  tab = load_washer(machine: 2, recipe: "Dark rinse wash")
  tab.click("Floor")
  tab.reload()
  expect tab.texts(css(".state")) == [
    "Fill 640 L Desize Batch 1 · Mid-blue enzyme wash · 80 kg · L-204",
    "Fill 640 L Desize Practice batch 2 · Dark rinse wash · 80 kg · L-204",
    "Free Up to 15 kg and 150 L",
  ]
  tab.click("Go to Washer 2")
  expect tab.address() == "/batches/2" and prompt(tab) == "Fill 640 L"
}

test "a machine that's loaded in another tab can't be loaded again" {
  late = open_tab("/load/1")
  late.type("Dry weight (kg)", "50")
  _ = load_washer()
  expect late.is_visible("This machine has a batch in it.") and late.count(css("form")) == 0
}

test "a first visit is two presses from a practice batch" {
  tab = open_tab("/")
  for label in ["Try a practice batch", "Start the batch", "Floor"] { tab.click(label) }
  expect tab.is_visible("Practice batch 1 · Mid-blue enzyme wash · 150 kg")
  expect not tab.is_visible("Try a practice batch")
}

test "every batch that isn't over is on the floor, whatever has become of the machines" {
  tab = open_tab("/machines")
  for label in ["Add a machine", "Save"] { tab.click(label) }
  for id in [1, 7] { load_washer(machine: id).click("Floor") }
  wait(1s)
  tab.store(:unsent, "laundry", each("damaged", `{"machines":[],"recipes":[],"next_id":8}`))
  tab.visit("/")
  expect tab.texts(css("article .primary")) == ["Go to Washer 1", "Go to New washer"]
}
