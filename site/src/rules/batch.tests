import ./fixtures { small_job, test_ticket }
import ./forecast { expected_action, expected_time }

const loaded = Moment.epoch()
const to_running: List<Action> = [:filled, :dosed(250), :dosed(1000), :started]

fn after(actions: [Action], is_practice: Bool = false) -> Batch {
  var batch = Batch(test_ticket(is_practice: is_practice, loaded: loaded), small_job())
  for action in actions { batch.record(action, loaded) }
  batch
}

test "a batch reads back as it was saved" (actions: List<Action>, remarks: Text) {
  var batch = after([])
  batch.remarks = remarks
  for i, action in actions {
    batch.record(action, loaded + 1m * i) catch _ { continue }
  }

  expect json.try_decode<Batch>(json.encode(batch)) == batch
}

test "a saved batch that skips a step isn't loaded" {
  var saved = after(to_running).stand_in()
  saved.journal.remove(1)
  expect Batch.from_stand_in(saved) is none
}

test "undoing a dose takes its residue back too" {
  var batch = after([:filled, :dosed(9000)])
  batch.undo(loaded)
  expect batch == after([:filled])
}

test "an undone dose's time goes to its own bath's first stand, and to no other" {
  var batch = after([:filled])
  for minute in [0, 5] {
    batch.record(:dosed(250), loaded + 1m * minute)
    batch.undo(loaded + 1m * minute + 2m)
  }

  var end = loaded + 1h
  while expected_action(batch.wash) is some(action) {
    end = expected_time(batch.wash, end)
    batch.record(action, end)
  }

  expect batch.wash.stands.map(stand => batch.seconds_stood(stand, end)) == [240, 0, 0, 0]
}

test "undoing a drain resumes its stand from the stop" {
  var batch = after(to_running + [:stopped, :judged(:matches)])
  batch.record(:drained, loaded + 1m)
  expect not batch.is_standing_too_long(loaded + 11m)
  batch.undo(loaded + 9m)
  expect not batch.is_standing_too_long(loaded + 10m) and batch.is_standing_too_long(loaded + 11m)
}

test "a run can't be undone, and nor can the end of a batch" {
  expect not after([]).can_undo()
  expect not after(to_running).can_undo()
  expect not after(to_running + [:stopped]).can_undo()
  expect not after([:filled, :abandoned]).can_undo()
  expect after(to_running + [:stopped, :judged(:too_dark)]).can_undo()
}

test "undoing and saving at every step changes nothing, though the shade stays dark" {
  var batch = after([]), undone = 0
  while expected_action(batch.wash) is some(expected) {
    action: Action = if expected is :judged(_) { :judged(:too_dark) } else { expected }
    at = expected_time(batch.wash, loaded + 1h * batch.journal.size)
    before = copy batch
    batch.record(action, at)
    expect json.try_decode<Batch>(json.encode(batch)) == batch
    if batch.can_undo() {
      batch.undo(at)
      expect batch == before
      batch.record(action, at)
      undone += 1
    }
  }

  // There are three fills, three doses, four shade checks, and two drains before the last.
  expect undone == 12
  expect batch.wash.runs.map(run => run.minutes) == [40, 5, 5, 2, 4, 15]
}

test "a run counts down from its start, sixty times as fast in practice" {
  expect after([]).seconds_left(loaded) is none
  expect after(to_running).seconds_left(loaded + 10s) == 2390
  expect after(to_running).seconds_left(loaded + 41m) == -60
  expect after(to_running).seconds_left(loaded - 1h) == 2400
  expect after(to_running, is_practice: true).seconds_left(loaded + 10s) == 1800
}

test "an undone dose's time stays with its bath, if a rinse is then put before that" {
  var batch = after([:filled, :dosed(250)]), now = loaded + 1h
  for _ in 0..2 { batch.undo(now) }
  batch.record(:chose_rinse, now)
  while expected_action(batch.wash) is some(action) {
    now = expected_time(batch.wash, now)
    batch.record(action, now)
  }

  expect batch.wash.stands.map(stand => batch.seconds_stood(stand, now)) == [3600, 0, 0, 0]
}
