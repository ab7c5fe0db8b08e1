// Pressing Undo, however often, never takes a step forward.
import json
import test_tabs { BrowserTab, open_tab, wait }
import ../rules/batch { Batch }
import ../rules/fixtures { small_job, test_ticket }
import ../rules/wash { Action }
import ./operator { load_washer, open_saved, press, prompt }

with test_tabs

const undo = "Undo last step"

// This has every kind of step that can be undone, and Undo reaches every kind of prompt from it.
const steps: List<Action> = [
  :chose_rinse, :filled_with(900), :started, :stopped, :drained,
  :filled, :dosed(250), :dosed(1000), :added_more(0, 5), :started, :added_more(1, 5), :stopped,
  :added_more(0, 5), :judged(:too_dark), :changed_minutes(1), :started, :stopped,
  :judged(:matches), :drained, :filled, :dosed(2000),
]

// A run that's under way will be due in 3 seconds.
fn batch_after(taken: [Action]) -> Batch {
  var job = small_job()
  job.recipe.baths[0].minutes = 3
  job.recipe.baths[1].limits = []
  now = Clock.now()
  var batch = Batch(test_ticket(is_practice: true, loaded: now), job)
  for step in taken { batch.record(step, now) }
  batch
}

fn saved_steps(tab: BrowserTab) -> List<Action> {
  saved = tab.stored_file("batches/1")?.text() else panic("the batch was stored")
  json.decode<Batch>(saved).journal.map(entry => entry.action)
}

test "each press takes back one step or does nothing, from any prompt" {
  set_time_limit(180s)
  var left = steps[..each(2, 9, 11, 15, 21)].list()
  key = each("enter", "space")
  tab = open_saved("/batches/1", [json.encode(batch_after(left)).bytes])
  tab.focus(undo)
  for _ in 0..6 {
    tab.press(key)
    wait(1s)
    if left.last() is not some(:started | :stopped) { left.pop() }
    expect saved_steps(tab) == left
  }
}

test "a step in another tab doesn't put the big button under a key that's on Undo" {
  tab = load_washer()
  press(tab, "Filled")
  tab.focus(undo)
  press(open_tab("/batches/1"), "Added")
  tab.press("enter")
  expect prompt(tab) == "Add 640 g"
}

test "the big button has the focus again after the next step" {
  tab = load_washer()
  for label in ["Filled", undo] { press(tab, label) }
  tab.press_in("Filled", "enter")
  expect tab.is_focused("Added")
}
