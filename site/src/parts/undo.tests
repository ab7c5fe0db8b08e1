import json
import test_tabs { BrowserTab, css, open_tab, wait }
import ../rules/fixtures { small_job, test_ticket }
import ../rules/wash { Action }
import ../screens/operator {
  change_minutes, follow, judge, load_washer, open_saved, practice_until, press, prompt,
}

with test_tabs

const undo = "Undo last step"

test "an overdose brings another rinse, and undoing it takes that away" {
  tab = load_washer(recipe: "Dark rinse wash")
  _ = practice_until(tab, "Add 320 g")
  tab.click("I added a different amount")
  tab.type("Grams added", "3200")
  press(tab, "Record it")
  expect tab.texts(css(".route h3")) == ["Desize", "Added rinse", "Added rinse", "Soften"]
  expect tab.texts(css(".doses b")) == ["640 g", "3,200 g", "1,600 g"]
  tab.double_click(undo)
  expect prompt(tab) == "Add 320 g"
  expect tab.texts(css(".route h3")) == ["Desize", "Added rinse", "Soften"]
}

// Presses a key wherever the focus is, a second apart, and returns the prompt after each press.
fn prompts_after(tab: BrowserTab, key: Str, presses: Int) -> List<Text> {
  var prompts = List<Text>()
  for _ in 0..presses {
    tab.press(key)
    wait(1s)
    prompts.push(prompt(tab))
  }

  prompts
}

test "a key on Undo takes back each change of minutes, and never starts the timer" {
  set_time_limit(120s)
  tab = load_washer(recipe: "Light bleach wash")
  _ = practice_until(tab, "Run 12 min")
  follow(tab)
  judge(tab, "too_dark")
  for minutes in ["5", "2"] { change_minutes(tab, minutes) }
  tab.focus(undo)
  expect prompts_after(tab, each("enter", "space"), 4)
    == ["Run 5 min", "Run 3 min", "Check the shade", "Check the shade"]
}

test "a key on Undo goes back to the first fill, and stays there" {
  tab = load_washer(recipe: "Light bleach wash")
  _ = practice_until(tab, "Run 15 min")
  tab.focus(undo)
  expect prompts_after(tab, each("enter", "space"), 5)
    == ["Add 320 g", "Add 640 g", "Fill 640 L", "Fill 640 L", "Fill 640 L"]
}

// This has every kind of step that can be undone, and Undo reaches every kind of prompt from it.
const steps: List<Action> = [
  :chose_rinse, :filled_with(900), :started, :stopped, :drained,
  :filled, :dosed(250), :dosed(1000), :added_more(0, 5), :started, :added_more(1, 5), :stopped,
  :added_more(0, 5), :judged(:too_dark), :changed_minutes(1), :started, :stopped,
  :judged(:matches), :drained, :filled, :dosed(2000),
]

// A run that's under way will be due in 3 seconds.
fn batch_after(taken: [Action]) -> Batch {
  var job = small_job()
  job.recipe.baths[0].minutes = 3
  job.recipe.baths[1].limits = []
  now = Clock.now()
  var batch = Batch(test_ticket(is_practice: true, loaded: now), job)
  for step in taken { batch.record(step, now) }
  batch
}

fn saved_steps(tab: BrowserTab) -> List<Action> {
  saved = tab.stored_file("batches/1")?.text() else panic("the batch was stored")
  json.decode<Batch>(saved).journal.map(entry => entry.action)
}

test "each press takes back one step or does nothing, from any prompt" {
  set_time_limit(180s)
  var left = steps[..each(2, 9, 11, 15, 21)].list()
  key = each("enter", "space")
  tab = open_saved("/batches/1", [json.encode(batch_after(left)).bytes])
  tab.focus(undo)
  for _ in 0..6 {
    tab.press(key)
    wait(1s)
    if left.last() is not some(:started | :stopped) { left.pop() }
    expect saved_steps(tab) == left
  }
}

test "a step in another tab doesn't put the big button under a key that's on Undo" {
  tab = load_washer()
  press(tab, "Filled")
  tab.focus(undo)
  press(open_tab("/batches/1"), "Added")
  tab.press("enter")
  expect prompt(tab) == "Add 640 g"
}

test "the big button has the focus again after the next step" {
  tab = load_washer()
  for label in ["Filled", undo] { press(tab, label) }
  tab.press_in("Filled", "enter")
  expect tab.is_focused("Added")
}
