import test_tabs { BoundingBox, css, open_tab, wait }
import ../screens/operator { load_washer, practice_until, press, prompt }

test "a machine whose time is up calls the operator from another screen" with test_tabs {
  first = load_washer()
  _ = practice_until(first, "Run 15 min")
  first.click("Start the timer")
  tab = load_washer(machine: 2)
  wait(14s)
  expect tab.count(css(".alarms a")) == 0
  wait(2s)
  tab.click("Time is up at Washer 1.")
  expect prompt(tab) == "Stop the drum +1:00" and tab.count(css(".alarms a")) == 0
  tab.click("Drum stopped")
  tab.click("Floor")
  expect tab.count(css(".alarms a")) == 0
}

const sound_is_off = "The alarm is silent. Press to turn it on."

test "a page that can't ring after a reload says so" with test_tabs {
  tab = load_washer()
  _ = practice_until(tab, "Run 15 min")
  tab.click("Start the timer")
  wait(1s)
  tab.reload()
  expect tab.is_visible(sound_is_off)
}

test "every screen warns just while a run or a stand is timed with no sound" with test_tabs {
  set_time_limit(120s)
  used = load_washer()
  _ = practice_until(used, "Add 640 g")
  untouched = open_tab(each("/", "/batches/1", "/records/1", "/recipes"))
  expect not untouched.is_visible(sound_is_off)
  press(used, "Added")
  expect untouched.is_visible(sound_is_off) and not used.is_visible(sound_is_off)
  for label in ["Added", "Start the timer"] { press(used, label) }
  expect untouched.is_visible(sound_is_off) and not used.is_visible(sound_is_off)

  // A browser doesn't count these keys as presses.
  for key in ["escape", "shift"] {
    untouched.key_down(key)
    untouched.key_up(key)
  }

  expect untouched.is_visible(sound_is_off)
  untouched.click(sound_is_off)
  expect not untouched.is_visible(sound_is_off)
}

fn overlap(a: BoundingBox, b: BoundingBox) -> Bool {
  a.x < b.x + b.width and b.x < a.x + a.width and a.y < b.y + b.height and b.y < a.y + a.height
}

test "an alarm stays in sight, and covers none of the bar's links" with test_tabs {
  set_time_limit(120s)
  first = load_washer()
  _ = practice_until(first, "Run 15 min")
  first.click("Start the timer")
  tab = load_washer(machine: 2)
  wait(16s)
  tab.visit(each("/batches/2", "/batches/2?lang=tr"))
  for width in [320, 390, 660, 768, 1280] {
    tab.resize(width, 700)
    for distance in [400.0, -400.0] {
      tab.scroll_by(css("html"), 0.0, distance)
      alarms = tab.bounding_box(css(".alarms"))
      expect alarms.height > 40.0 and 0.0 < alarms.y < 200.0
      for links in [".brand", ".shell > header nav", "a[lang]"] {
        expect (width, links, overlap(alarms, tab.bounding_box(css(links))))
          == (width, links, false)
      }
    }
  }
}
