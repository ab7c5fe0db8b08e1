import test_tabs { css, open_tab }
import ./operator { load_washer }

with test_tabs

test "a new machine's figures are used in its plans" {
  tab = open_tab("/machines")
  tab.click("Add a machine")
  tab.type("Name", "Big Blue")
  tab.type("Lowest level (L)", "700")
  tab.type("Water held after a drain (%)", "75")
  tab.click("Save")
  tab.reload()
  expect tab.texts(css(".list small")).last()
    == "Up to 150 kg · 700 L to 1,500 L · cloth holds 75% drained, 55% spun"
  tab.click("Floor")
  tab.click("Load Big Blue")
  tab.type("Dry weight (kg)", "80")
  expect tab.texts(css(".water"))[..2] == ["700 L", "60 L + 640 L"]
}

test "a machine that makes no sense isn't saved" {
  (field, typed, message) = each(
    ("Name", " ", "Enter a name."),
    ("Water held after a drain (%)", "900", "Enter 20 to 150%."),
    ("Lowest level (L)", "2000", "The lowest level can’t be above the highest."),
    ("Water held after a spin (%)", "120", "A spin can’t leave more water than a drain."),
  )
  tab = open_tab("/machines")
  before = tab.texts(css(".list li"))
  tab.click("Edit Washer 1")
  tab.type(field, typed)
  tab.click("Save")
  expect tab.is_visible(message)
  tab.click("Cancel")
  expect tab.texts(css(".list li")) == before
}

test "a machine that's in use can't be removed, and a change doesn't reach its batch" {
  tab = load_washer()
  tab.click("Machines")
  expect tab.is_disabled("Remove Washer 1")
  for label in ["Remove Washer 2", "Remove", "Edit Washer 1"] { tab.click(label) }
  tab.type("Lowest level (L)", "900")
  for label in ["Save", "Floor"] { tab.click(label) }
  expect tab.texts(css("article h2, article strong"))
    == ["Washer 1", "Fill 640 L", "Sample washer", "Free"]
}

test "a load whose water wouldn't fit is refused" {
  tab = open_tab("/machines")
  tab.click("Edit Washer 1")
  tab.type("Highest level (L)", "600")
  tab.click("Save")
  tab.visit("/load/1")
  tab.type("Dry weight (kg)", "80")
  expect tab.texts(css(".alert"))
    == ["A bath would need 640 L, and this machine holds 600 L. Lighten the load."]
}

test "a machine's largest load and its water after a spin can be changed" {
  tab = open_tab("/machines")
  tab.click("Edit Washer 1")
  tab.type("Largest load (kg)", "120.5")
  tab.type("Water held after a spin (%)", "40")
  tab.click("Save")
  tab.reload()
  expect tab.texts(css(".list small"))[0]
    == "Up to 120.5 kg · 250 L to 1,500 L · cloth holds 100% drained, 40% spun"
}

test "a machine isn't removed if another tab loads it while the question is open" {
  tab = open_tab("/machines")
  tab.click("Remove Washer 1")
  _ = load_washer()
  tab.click("Remove")
  expect tab.texts(css(".list b")) == ["Washer 1", "Washer 2", "Sample washer"]
}
