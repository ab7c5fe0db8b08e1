import json
import ./fixtures { small_job, test_ticket }
import ./forecast { expected_action }

// Runs a whole batch, in which the first run takes `first_run` and the rest are on time.
fn washed(first_run: Duration = 40m, shades: [Shade] = []) -> Batch {
  var now = Moment.epoch()
  var batch = Batch(test_ticket(), small_job())
  while expected_action(batch.wash) is some(expected) {
    if batch.seconds_left(now) is some(left) {
      now += if batch.wash.runs.size == 1 { first_run } else { 1s * left }
    }

    shade = shades.get(batch.wash.checks.size) else :matches
    batch.record(if expected is :judged(_) { :judged(shade) } else { expected }, now)
  }

  batch
}

test "a run may be a minute over, but not a second short" {
  expect outcome(washed(first_run: each(40m, 41m))) == :as_written
  expect deviations(washed(first_run: 41m + 1s), 0) == [:time(40, 2461)]
  expect outcome(washed(first_run: 40m - 1s)) == :with_deviations
}

test "only a bath's last shade check decides whether it's off shade" {
  expect outcome(washed(shades: [:too_dark, :too_dark, :too_dark])) == :as_written
  expect outcome(washed(shades: [:too_dark, :too_dark, :too_dark, :too_dark])) == :off_shade
  expect outcome(washed(shades: [:too_dark, :too_light])) == :off_shade
}

table Pause | length: Duration {
  brief     | 0s
  half      | 6m
  limit     | 10m + 999ms
  over      | 10m + 1s
  hour      | 1h
}

// The wash has up to 22 steps.
type Step = Int where 0 <= it < 22

// This follows the drum, and shares no code with the rules. Each run is on time, and each pause
// comes before the step that it names. After a pause, the last step may be undone and taken again.
test "a batch is to recipe just if its jeans never stood too long in chemicals" (
  pauses: List<(Step, Pause, Bool)>,
  dark_checks: (Bool, Bool),
  is_practice: Bool,
) {
  var now = Moment.epoch()
  var batch = Batch(test_ticket(is_practice: is_practice), small_job())
  var has_chemicals = false, stood = 0s, longest = 0s
  while expected_action(batch.wash) is some(expected) {
    if batch.seconds_left(now) is some(left) {
      now += 1s * left / (if is_practice { 60 } else { 1 })
      stood = 0s
    } else if pauses.first_where(it => it.0 == batch.journal.size)
        is some((_, pause, is_corrected)) {
      now += pause.length
      if has_chemicals { stood += pause.length }
      longest = max(longest, stood)
      if is_corrected
          and batch.can_undo()
          and batch.journal.last()?.action is some(last)
          and last is not :drained {
        batch.undo(now)
        batch.record(last, now)
        expect json.try_decode<Batch>(json.encode(batch)) == batch
      }
    }

    if expected is :dosed(_) { has_chemicals = true }
    if expected is :drained { (has_chemicals, stood) = (false, 0s) }
    is_dark = [dark_checks.0, dark_checks.1].get(batch.wash.checks.size) else false
    batch.record(
      if expected is :judged(_) and is_dark { :judged(:too_dark) } else { expected },
      now,
    )
  }

  expect outcome(batch) == if longest < 10m + 1s { :as_written } else { :with_deviations }
}
