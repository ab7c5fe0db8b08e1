// Jeans that stand in a dosed bath go on being worked on by it.
import test_tabs { BrowserTab, css, wait }
import ../state/timing { DeviceClock }
import ./operator { judge, load_washer }
import ./real_time { SkippingClock, finish, pass, run, wash_until }

with test_tabs, DeviceClock = SkippingClock {}

const call = "The jeans have stood too long in Washer 1."

fn alarms(tab: BrowserTab) -> List<Text> { tab.texts(css(".alarms a")) }

// Returns a second after the bleach's timer was stopped.
fn stop_the_bleach() -> BrowserTab {
  tab = load_washer(recipe: "Light bleach wash", is_practice: false)
  wash_until(tab, "Run 12 min")
  run(tab)
  tab
}

test "an hour's stand in the bleach calls the operator from 10:01, and is a deviation" {
  set_time_limit(180s)
  tab = stop_the_bleach()
  pass(5m - 1s)
  judge(tab, "matches")
  wait(5m - 0.1s)
  expect alarms(tab) == []
  wait(0.1s)
  expect alarms(tab) == [call]
  for screen in ["Floor", "Records", "Recipes", "Machines"] {
    tab.click(screen)
    expect alarms(tab) == [call]
  }

  tab.click(call)
  pass(50m - 1s)
  expect alarms(tab) == [call]
  tab.click("Drained")
  expect alarms(tab) == []
  wait(1s)
  expect finish(tab)
    == ["With deviations", "6. Bleach · The jeans stood 60:00, over the limit of 10 min."]
}
