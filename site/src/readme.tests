// Follows README.md's example, so that it can't go stale.
import test_tabs { BrowserTab, open_tab, wait }
import ./screens/operator { press }

const readme: [u8] = embed "../../README.md"

// Does one clause of a row, such as "and press **Drum stopped**".
fn obey(tab: BrowserTab, clause: Str) {
  words = clause.strip_prefix("and ") else clause
  match words.split_text("**").list() {
    ["Press " | "press ", button, ""] => press(tab, button)
    ["Set " | "set ", field, value] => tab.type(field, value.replace(" to ", ""))
    else => {
      ["wait", seconds, "seconds"] = words.words().list() else panic("this step isn't understood")
      wait(1s * (seconds.to_int() else panic("a wait has a number of seconds")))
    }
  }
}

test "each button and figure in the example is as shown" with test_tabs {
  set_time_limit(120s)
  tab = open_tab("/")
  for row in readme.utf8_lossy().lines().filter(line => line.starts_with("| "))[1..] {
    [_, steps, shown, _] = row.split('|').list() else panic("a row has two cells")
    for clause in steps.trim().replace(".", "").split_text(", ") { obey(tab, clause) }
    for i, quoted in shown.split('"').list() {
      if i % 2 == 1 {
        expect (steps, quoted, tab.is_visible(quoted)) == (steps, quoted, true)
      }
    }
  }

  expect tab.address() == "/records/1"
}
