// Mixes changed minutes, Undo, and early and late stops over two baths, and follows the allowance
// with a model that shares no code with the rules.
import json
import ./batch { Batch, Ticket }
import ./fixtures { small_job }
import ./review { deviations }
import ./wash { Action }

// The first goes past what's allowed.
type Typed = Int where -1 <= it <= 33
type Usual = Int where 1 <= it <= 35
type Maximum = Int where 0 <= it <= 90
type MinutesOver = Int where -1 <= it <= 4

// What the operator does about one dark piece. A change that's none is a press of Undo.
type DarkPiece { changes: List<Typed?>, minutes_over: MinutesOver }

test "an extension's prompt, timer and record go by its last change, within the maximum" (
  in_first_bath: List<DarkPiece>,
  in_second_bath: List<DarkPiece>,
  usual: Usual,
  maximum: Maximum,
) {
  var job = small_job(), now = Moment.epoch()
  job.recipe.baths[1] = job.recipe.baths[0]
  (job.recipe.extension_minutes, job.recipe.max_extension_minutes) = (usual, maximum)
  ticket = Ticket {
    number: 1,
    machine_id: 1,
    lot: "",
    operator: "",
    is_practice: false,
    loaded: now,
  }

  var batch = Batch(ticket, job), left: Int = maximum, extended = 0

  for position, pieces in [in_first_bath, in_second_bath] {
    for action in [Action.filled, :dosed(250), :dosed(1000)] { batch.record(action, now) }
    expect batch.record(:changed_minutes(1), now) fails _
    batch.record(:started, now)
    now += 40m
    batch.record(:stopped, now)

    var off_time = 0
    for piece in pieces {
      if left <= 0 { break }
      batch.record(:judged(:too_dark), now)
      var prompts: List<Int> = [min(usual, left)]
      for change in piece.changes {
        match change {
          some(typed) if 1 <= typed <= min(30, left) => {
            batch.record(:changed_minutes(typed), now)
            prompts.push(typed)
          }
          some(typed) => { expect batch.record(:changed_minutes(typed), now) fails _ }
          none if prompts.size > 1 => {
            batch.undo(now)
            prompts.pop()
          }
          none => {}
        }
      }

      minutes = prompts[prompts.size - 1]
      expect batch.wash.stage is :ready(prompted) and prompted == minutes
      batch.record(:started, now)
      expect batch.is_due(now + 1m * minutes) and not batch.is_due(now + 1m * minutes - 1ms)
      now += 1m * (minutes + piece.minutes_over)
      batch.record(:stopped, now)
      expect batch.wash.runs.last()?.minutes == minutes

      extended += minutes
      left -= minutes + (if piece.minutes_over > 1 { piece.minutes_over } else { 0 })
      if piece.minutes_over is not 0 | 1 { off_time += 1 }
    }

    for action in [Action.judged(:matches), :drained] { batch.record(action, now) }
    expect deviations(batch, position).size == off_time
  }

  expect batch.wash.extended_minutes() == extended and extended <= maximum
  expect json.try_decode<Batch>(json.encode(batch)) == batch
}
