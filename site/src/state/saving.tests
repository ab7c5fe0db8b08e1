// What happens to the batches when the browser can't save them for a while.
import test_tabs { css, open_tab, wait }
import ../screens/operator { follow_until, judge, load_washer, prompt }

with test_tabs

test "a remark that wasn't saved in one tab doesn't give another its extensions again" {
  set_time_limit(120s)
  guide = load_washer()
  _ = follow_until(guide, "Check the shade")
  record = open_tab("/records/1")
  record.set_storage_full(true)
  record.type("Remarks", "Torn")
  wait(1s)
  record.set_storage_full(false)
  wait(5s)
  for minutes in [5, 5, 2] {
    judge(guide, "too_dark")
    expect follow_until(guide, "Check the shade") == ["Run {minutes} min"]
  }

  record.type("Remarks", "Torn pair")
  wait(1s)
  expect guide.has_text(css(".detail"), "Extensions so far: 12 of 12 min.")
  judge(guide, "too_dark")
  expect prompt(guide) == "Drain"
}
