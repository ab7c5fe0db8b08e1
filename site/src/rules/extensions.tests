// Mixes changed minutes, Undo, and early and late stops over two baths, and follows the allowance
// with a model that shares no code with the rules.
import json
import ./batch { Batch }
import ./fixtures { small_job, test_ticket }
import ./review { deviations }
import ./wash { Action }

// The first goes past what's allowed.
type Typed = Int where -1 <= it <= 33
type Usual = Int where 1 <= it <= 35
type Maximum = Int where 0 <= it <= 90
type SecondsOver = Int where -60 <= it <= 240

// What the operator does about one dark piece. A change that's none is a press of Undo.
type DarkPiece { changes: List<Typed?>, seconds_over: SecondsOver }

// What the runs so far have taken from the maximum, given how far over each one went.
fn late(overs: [Int]) -> Int {
  seconds = overs.filter(over => over > 0).sum()
  if seconds <= 60 { 0 } else { seconds / 60 }
}

test "an extension's prompt, timer and record go by its last change, within the maximum" (
  in_first_bath: List<DarkPiece>,
  in_second_bath: List<DarkPiece>,
  usual: Usual,
  maximum: Maximum,
  first_runs_over: (SecondsOver, SecondsOver),
) {
  var job = small_job(), now = Moment.epoch()
  job.recipe.baths[1] = job.recipe.baths[0]
  (job.recipe.extension_minutes, job.recipe.max_extension_minutes) = (usual, maximum)
  var batch = Batch(test_ticket(), job), extended = 0, overs = List<Int>()

  for position, pieces in [in_first_bath, in_second_bath] {
    for action in [Action.filled, :dosed(250), :dosed(1000)] { batch.record(action, now) }
    expect batch.record(:changed_minutes(1), now) fails _
    batch.record(:started, now)
    first_over = if position == 0 { first_runs_over.0 } else { first_runs_over.1 }
    now += 40m + 1s * first_over
    batch.record(:stopped, now)
    overs.push(first_over)

    var off_time = if 0 <= first_over <= 60 { 0 } else { 1 }
    for piece in pieces {
      left = maximum - extended - late(overs)
      if left <= 0 {
        expect batch.wash.next_extension() == 0
        break
      }

      batch.record(:judged(:too_dark), now)
      var prompts: List<Int> = [min(usual, left)]
      for change in piece.changes {
        match change {
          some(typed) if 1 <= typed <= min(30, left) => {
            batch.record(:changed_minutes(typed), now)
            prompts.push(typed)
          }
          some(typed) => { expect batch.record(:changed_minutes(typed), now) fails _ }
          none if prompts.size > 1 => {
            batch.undo(now)
            prompts.pop()
          }
          none => {}
        }
      }

      minutes = prompts[prompts.size - 1]
      expect batch.wash.stage is :ready(prompted) and prompted == minutes
      batch.record(:started, now)
      expect batch.is_due(now + 1m * minutes) and not batch.is_due(now + 1m * minutes - 1ms)
      now += 1m * minutes + 1s * piece.seconds_over
      batch.record(:stopped, now)
      expect batch.wash.runs.last()?.minutes == minutes

      extended += minutes
      overs.push(piece.seconds_over)
      if piece.seconds_over is not 0..=60 { off_time += 1 }
    }

    for action in [Action.judged(:matches), :drained] { batch.record(action, now) }
    expect deviations(batch, position).size == off_time
  }

  expect batch.wash.extended_minutes() == extended and extended <= maximum
  expect batch.wash.late_minutes() == late(overs)
  expect json.try_decode<Batch>(json.encode(batch)) == batch
}
