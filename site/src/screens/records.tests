import test_tabs { css, open_tab, role, wait }
import ./operator { load_washer, open_saved, press }

with test_tabs

test "with no batches, the list says how to get one" {
  expect open_tab("/records").has_text(css("main"), "There are no batches yet.")
}

test "the list has the newest batch first, and can be searched" {
  first = load_washer(is_practice: false)
  for label in ["Abandon batch", "Abandon"] { press(first, label) }
  tab = load_washer(machine: 2, recipe: "Dark rinse wash")
  tab.click("Records")
  expect tab.texts(css("tbody tr")) == [
    "Practice batch 2 Mar 1, 2027, 9:00 AM L-204 Dark rinse wash Washer 2 80.0 In the machine",
    "Batch 1 Mar 1, 2027, 9:00 AM L-204 Mid-blue enzyme wash Washer 1 80.0 Abandoned",
  ]
  tab.type("Search", "mid-blue")
  wait(1s)
  expect tab.texts(css(".row-link")) == ["Batch 1"]
  tab.click("Batch 1")
  expect tab.address() == "/records/1"
}

test "a damaged record is reported, and isn't written over" {
  _ = open_saved("/", ["damaged".bytes])
  tab = load_washer()
  expect tab.address() == "/batches/2"
  tab.click("Records")
  expect tab.texts(css(".alert")) == ["1 saved batch can’t be read, and isn’t listed."]
}
