import ./batch { Ticket }
import ./fixtures { small_job }
import ./forecast { expected_action }

// Runs a whole batch, in which the first run takes `first_run` and the rest are on time.
fn washed(first_run: Duration = 40m, shades: [Shade] = []) -> Batch {
  var now = Moment.epoch()
  ticket = Ticket {
    number: 1,
    machine_id: 1,
    lot: "",
    operator: "",
    is_practice: false,
    loaded: now,
  }

  var batch = Batch(ticket, small_job())
  while expected_action(batch.wash) is some(expected) {
    if batch.seconds_left(now) is some(left) {
      now += if batch.wash.runs.size == 1 { first_run } else { 1s * left }
    }

    shade = shades.get(batch.wash.checks.size) else :matches
    batch.record(if expected is :judged(_) { :judged(shade) } else { expected }, now)
  }

  batch
}

test "a run may be a minute over, but not a second short" {
  expect outcome(washed(first_run: each(40m, 41m))) == :as_written
  expect deviations(washed(first_run: 41m + 1s), 0) == [:time(40, 2461)]
  expect outcome(washed(first_run: 40m - 1s)) == :with_deviations
}

test "only a bath's last shade check decides whether it's off shade" {
  expect outcome(washed(shades: [:too_dark, :too_dark, :too_dark])) == :as_written
  expect outcome(washed(shades: [:too_dark, :too_dark, :too_dark, :too_dark])) == :off_shade
  expect outcome(washed(shades: [:too_dark, :too_light])) == :off_shade
}
