// Finds where a batch strayed from its recipe, for the supervisor who signs its record.
import ./batch { Batch }
import ./wash { Shade }

// Nobody gets to the machine in the very second that its time is up.
const allowed_overrun = 1m

pub type Deviation =
  | dose(product: Text, asked: Int, added: Int)
  | time(minutes: Int, seconds_run: Int)
  | shade(Shade)

pub type Outcome = in_progress | as_written | with_deviations | off_shade | abandoned

// The deviations in the bath at this position.
pub fn deviations(batch: Batch, position: Size) -> List<Deviation> {
  wash = batch.wash
  cycle = wash.cycles[position]
  var found = List<Deviation>()
  for i, added in cycle.grams {
    asked = wash.job.dose_grams(cycle.bath, cycle.bath.doses[i])
    if added != asked { found.push(:dose(cycle.bath.doses[i].product, asked, added)) }
  }

  for run in wash.runs.filter(it => it.cycle == position) {
    seconds = batch.seconds_run(run, run.stopped else continue)
    overrun = seconds - run.minutes * 60
    if overrun < 0 or overrun > batch.seconds_in(allowed_overrun) {
      found.push(:time(run.minutes, seconds))
    }
  }

  // A dark shade that an extension put right isn't a deviation.
  if wash.checks.last_where(it => it.cycle == position) is some(last) and last.shade != :matches {
    found.push(:shade(last.shade))
  }

  found
}

pub fn outcome(batch: Batch) -> Outcome {
  if batch.wash.stage is :abandoned { return :abandoned }
  if batch.wash.stage is not :finished { return :in_progress }

  var found = List<Deviation>()
  for position in 0..batch.wash.cycles.size { found += deviations(batch, position) }

  if found.any(deviation => deviation is :shade(_)) { return :off_shade }
  if found.is_empty() { :as_written } else { :with_deviations }
}
