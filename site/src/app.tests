import test_tabs { css, open_tab }

with test_tabs

test "a first visit has three free machines" {
  tab = open_tab("/")
  expect tab.texts(css("article h2")) == ["Washer 1", "Washer 2", "Sample washer"]
  expect tab.texts(css(".state"))[0] == "Free Up to 150 kg and 1,500 L"
}

test "an unknown address leads back to the floor" {
  tab = open_tab("/nowhere")
  tab.click("Back to the floor")
  expect tab.address() == "/"
}
