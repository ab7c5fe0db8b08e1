// Finds where a batch strayed from its recipe, for the supervisor who signs its record.
import ./batch { Batch }
import ./cycle { Cycle }
import ./job { Grams, Job }
import ./wash { Run, Shade, Stand, short_rinse_stopped_early }

// One run that goes further over than this is a deviation, in any bath. Nobody gets to the machine
// in the very second that its time is up. This is real time, even in practice.
const longest_overrun = 1m

pub type Deviation =
  | extra_rinse
  | fill(asked: Int, filled: Int)
  | dose(product: Text, asked: Int, added: Int)
  | top_up(product: Text, grams: Int, at: Moment)
  | time(minutes: Int, seconds_run: Int)
  | stand(most_minutes: Int, seconds_stood: Int)
  | shade(Shade)

pub type Outcome = in_progress | as_written | with_deviations | off_shade | abandoned

// Whether the bath, its fill and each dose were as prompted, nothing more was added, each run was
// on time, no stand was too long, and any last shade check matched.
spec fn kept_to_recipe(batch: Batch, position: Size) -> Bool {
  wash = batch.wash
  cycle = wash.cycles.get(position) else return false
  shade = wash.checks.last_where(it => it.cycle == position)?.shade
  shade is none | some(:matches)
    and began_as_prompted(wash.job, cycle)
    and are_as_prompted(wash.job, cycle, cycle.grams)
    and cycle.top_ups.is_empty()
    and every run in wash.runs { run.cycle != position or is_on_time(batch, run) }
    and every stand in wash.stands { stand.cycle != position or is_brief(batch, stand) }
}

spec fn began_as_prompted(job: Job, cycle: Cycle) -> Bool {
  cycle.origin is not :extra_rinse
    and cycle.before.liters + cycle.fresh_liters == job.bath_liters(cycle.bath)
}

spec fn are_as_prompted(job: Job, cycle: Cycle, grams: [Grams]) -> Bool {
  every i, added in grams {
    cycle.bath.doses.get(i) is some(dose) and added == job.dose_grams(cycle.liters(), dose)
  }
}

spec fn is_on_time(batch: Batch, run: Run) -> Bool {
  end = run.stopped else return true
  speed = if batch.ticket.is_practice { 60 } else { 1 }
  seconds = (end - run.started).ms() * speed / 1000
  run.minutes * 60 <= seconds <= run.minutes * 60 + 60 * speed
}

spec fn is_brief(batch: Batch, stand: Stand) -> Bool {
  end = stand.ended else return true
  end - stand.began + batch.time_undone(stand)
    < 1m * batch.wash.job.recipe.longest_stand_minutes + 1s
}

// The deviations in the bath at this position.
pub fn deviations(batch: Batch, position: Size) -> List<Deviation> {
  claim result.is_empty() == kept_to_recipe(batch, position)

  wash = batch.wash
  var found = other_amounts(wash.job, wash.cycles[position])
  spec had_its_amounts = found.is_empty()
  runs = wash.runs.filter(it => it.cycle == position)
  for done, run in runs {
    invariant found.is_empty()
      == (had_its_amounts and every earlier in runs[..done] { is_on_time(batch, earlier) })

    end = run.stopped else continue
    seconds = wash.timer_seconds(run, end)
    overrun = seconds - run.minutes * 60
    if overrun < 0 or overrun > wash.seconds_in(longest_overrun) {
      found.push(:time(run.minutes, seconds))
    }
  }

  found += long_stands(batch, position)

  // A dark shade that an extension put right isn't a deviation.
  if wash.checks.last_where(it => it.cycle == position) is some(last) and last.shade != :matches {
    found.push(:shade(last.shade))
  }

  found
}

fn other_amounts(job: Job, cycle: Cycle) -> List<Deviation> {
  claim result.is_empty()
    == (began_as_prompted(job, cycle)
      and are_as_prompted(job, cycle, cycle.grams)
      and cycle.top_ups.is_empty())

  var found = List<Deviation>()
  if cycle.origin is :extra_rinse { found.push(:extra_rinse) }

  asked_liters = job.bath_liters(cycle.bath) - cycle.before.liters
  if cycle.fresh_liters != asked_liters { found.push(:fill(asked_liters, cycle.fresh_liters)) }

  for i, added in cycle.grams {
    invariant found.is_empty()
      == (began_as_prompted(job, cycle) and are_as_prompted(job, cycle, cycle.grams[..i]))

    asked = job.dose_grams(cycle.liters(), cycle.bath.doses[i])
    if added != asked { found.push(:dose(cycle.bath.doses[i].product, asked, added)) }
  }

  found + cycle.top_ups.map(it => Deviation.top_up(cycle.product_of(it), it.grams, it.at))
}

fn long_stands(batch: Batch, position: Size) -> List<Deviation> {
  claim result.is_empty()
    == every stand in batch.wash.stands { stand.cycle != position or is_brief(batch, stand) }

  var found = List<Deviation>()
  for stand in batch.wash.stands {
    if stand.cycle == position and stand.ended is some(end) and batch.is_too_long(stand, end) {
      found.push(
        :stand(batch.wash.job.recipe.longest_stand_minutes, batch.seconds_stood(stand, end))
      )
    }
  }

  found
}

// Nobody signs for "To recipe" if the jeans had other water, more of a product, a rinse that didn't
// count or one that nobody planned.
pub proof fn no_departure_is_hidden(batch: Batch, position: Size) {
  require position < batch.wash.cycles.size

  spec cycle = batch.wash.cycles[position]
  claim if outcome(batch) returns :as_written {
    cycle.before.liters + cycle.fresh_liters == batch.wash.job.bath_liters(cycle.bath)
      and cycle.top_ups.is_empty()
      and not cycle.is_too_short
      and cycle.origin is not :extra_rinse
  }

  if batch.wash.stage is :finished and cycle.is_too_short {
    short_rinse_stopped_early(batch.wash, position)
  }
}

pub fn outcome(batch: Batch) -> Outcome {
  claim (result is :as_written)
    == (batch.wash.stage is :finished
      and every position in 0..batch.wash.cycles.size { kept_to_recipe(batch, position) })
  claim if batch.wash.edition.has(:final_shade) {
    (result is :off_shade)
      == (batch.wash.stage is :finished
        and batch.wash.checks.last()?.shade is some(:too_dark | :too_light))
  }

  if batch.wash.stage is :abandoned { return :abandoned }
  if batch.wash.stage is not :finished { return :in_progress }

  var found = List<Deviation>()
  for position in 0..batch.wash.cycles.size {
    invariant found.is_empty() == every earlier in 0..position { kept_to_recipe(batch, earlier) }

    found += deviations(batch, position)
  }

  // The very last check is also the last in its own bath, so it's a deviation if it didn't match.
  prove if batch.wash.checks.last() is some(last) and last.shade != :matches {
    not kept_to_recipe(batch, last.cycle)
  }

  is_off_shade = if batch.wash.edition.has(:final_shade) {
    batch.wash.checks.last() is some(last) and last.shade != :matches
  } else {
    found.any(deviation => deviation is :shade(_))
  }

  if is_off_shade { return :off_shade }
  if found.is_empty() { :as_written } else { :with_deviations }
}
