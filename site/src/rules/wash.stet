// Takes a load through its recipe, one step at a time. Other files can read a Wash, but can change
// it only by `apply`, so its claims hold whatever the page does.
//
// This file has the types, and what's true of every wash. Read its parts in the order listed.
import ./cycle { Contents, Cycle, TopUp, is_balanced, was_drained }
import ./edition { Edition, newest_edition }
import ./job { Grams, Job, MoreGrams }
import ./recipe { Allowance, Bath, Dose, Minutes, Substance, is_tracked }
import ./residue

part wash/steps, wash/questions, wash/minutes, wash/specs, wash/lemmas

// What the operator is being asked to do.
pub type Stage = fill | dose | ready(Minutes) | running | shade | drain | finished | abandoned

// What the operator says has been done.
pub type Action =
  | chose_rinse
  | filled
  | filled_with(fresh_liters: Int)
  | dosed(Grams)
  | added_more(dose: Size, grams: MoreGrams)
  | changed_minutes(Int)
  | started
  | stopped
  | judged(Shade)
  | drained
  | abandoned

// The action isn't one that's being offered.
pub data OutOfTurn {}

// A timed turn of the drum. `cycle` is its bath's position in `Wash.cycles`.
pub data Run { cycle: Size, minutes: Minutes, started: Moment, stopped: Moment? = none }

// A time that the jeans spent in chemicals, with the drum still. It follows either a bath's first
// dose or a stop.
pub data Stand { cycle: Size, follows_dose: Bool, began: Moment, ended: Moment? = none }

// How a piece from the drum compares with the approved sample.
pub type Shade = too_dark | matches | too_light

// `extra_minutes` is the extension that the check led to, as it was last changed, or 0.
pub data ShadeCheck { cycle: Size, shade: Shade, extra_minutes: Allowance }

pub type Wash {
  pub readonly job: Job,
  pub readonly is_practice: Bool,
  pub readonly edition: Edition,
  pub readonly stage: Stage = :fill,
  // Whether the fill that's being asked for is an extra rinse's.
  pub readonly is_rinse_chosen: Bool = false,
  // Every bath that has begun, added and extra rinses included.
  pub readonly cycles: List<Cycle> = [],
  // How many of the recipe's own baths have begun.
  pub readonly baths_begun: Size = 0,
  pub readonly runs: List<Run> = [],
  pub readonly checks: List<ShadeCheck> = [],
  pub readonly stands: List<Stand> = [],
}
  // Residue
  //
  // No bath began while the cloth was over one of its limits.
  claim every cycle in @cycles {
    every limit in cycle.bath.limits { not cycle.before.residue.exceeds(limit, @job.kg) }
  }
  // Each bath began with just the water and the residue that the one before it left.
  claim @cycles.is_empty() or @cycles[0].before == Contents.dry()
  claim every i in 1..@cycles.size {
    @cycles[i].before == @cycles[i - 1].after
      and @cycles[i].before.liters == @job.held_liters(@cycles[i - 1].bath)
  }
  // The residue that a bath leaves follows from the doses and top-ups on its record.
  claim every cycle in @cycles { is_balanced(cycle) }
  // Whether a rinse counts follows from the times on its record.
  claim every position, cycle in @cycles {
    if was_drained(cycle) or @stage is :shade | :drain {
      cycle.is_too_short
        == (@edition.has(:short_rinses)
          and is_short_rinse(cycle.bath, position, @runs, @is_practice))
    }
  }

  // Water
  //
  // The water that the cloth brought counts toward the fill.
  claim every cycle in @cycles {
    liters = cycle.before.liters + cycle.fresh_liters
    liters >= @job.least_liters()
      and (@edition.has(:other_fills) or liters == @job.bath_liters(cycle.bath))
  }
  // No fill is empty or negative, and none overflows the machine.
  claim every cycle in @cycles {
    cycle.fresh_liters > 0 and cycle.before.liters + cycle.fresh_liters <= @job.machine.max_liters
  }

  // Minutes
  //
  // The extensions together are within the recipe's maximum.
  claim @checks.sum(check => check.extra_minutes) <= @job.recipe.max_extension_minutes
  // Nor is there any other way to be told to run the drum for longer.
  claim @runs.sum(run => run.minutes) + minutes_to_start(@stage, @cycles)
    <= @cycles.sum(cycle => cycle.bath.minutes) + @checks.sum(check => check.extra_minutes)
  // An extension is prompted at the minutes that are taken from the maximum for it.
  claim if @stage is :ready(minutes) and is_extension(@cycles, @checks) {
    @checks.last() is some(check)
      and check.cycle == @cycles.size - 1
      and check.extra_minutes == minutes
  }
  // Where the runs share one free minute, that extension fits in what they've left of the maximum.
  claim if @stage is :ready(_) and is_extension(@cycles, @checks) {
    if @edition.has(:shared_free_minute) and not @is_practice {
      @checks.sum(check => check.extra_minutes) + late_minutes_together(@cycles, @runs)
        <= @job.recipe.max_extension_minutes
    }
  }
  // A stand is being timed just while there's a dose in a drum that isn't running.
  claim if @edition.has(:timed_stands) {
    (@stands.last() is some(stand) and stand.ended is none)
      == is_still_in_chemicals(@stage, @cycles)
  } else {
    @stands.is_empty()
  }
  claim every i in 0..@stands.size - 1 { @stands[i].ended is not none }

  // Steps
  //
  // Apart from the added and extra rinses, the baths are the recipe's, in order and with none left
  // out.
  claim @baths_begun <= @job.recipe.baths.size
  claim recipe_baths(@cycles) == @job.recipe.baths[..@baths_begun]
  claim if @stage is :finished { @baths_begun == @job.recipe.baths.size }
  // No drain is asked for or recorded until its bath has had all that the recipe gives it.
  claim every position, cycle in @cycles {
    if was_drained(cycle) or @stage is :drain { is_complete(cycle, position, @runs, @checks) }
  }
  // No bath begins until the last has been drained.
  claim every position in 0..@cycles.size - 1 { was_drained(@cycles[position]) }
  claim if @stage is :fill | :finished {
    every cycle in @cycles { was_drained(cycle) }
  }
  // While the drum is running, nothing else is asked for.
  claim every i, run in @runs {
    run.stopped is not none
      or (i == @runs.size - 1 and run.cycle == @cycles.size - 1 and @stage is :running | :abandoned)
  }
  // A batch of an earlier edition has no top-ups or extra rinses.
  claim @edition.has(:extra_rinses) or not @is_rinse_chosen
  claim every cycle in @cycles {
    (@edition.has(:top_ups) or cycle.top_ups.is_empty())
      and (@edition.has(:extra_rinses) or cycle.origin is not :extra_rinse)
  }

  // The proofs of the steps rely on the rest.
  claim @job.misfit() is none
  claim if @is_rinse_chosen { @stage is :fill | :abandoned }
  claim every run in @runs { run.cycle < @cycles.size }
  claim every check in @checks { check.cycle < @cycles.size }
  claim every stand in @stands { stand.cycle < @cycles.size }
  claim if @stage is :fill { @baths_begun < @job.recipe.baths.size }
  claim if @stage is not :fill | :finished | :abandoned {
    @cycles.last() is some(cycle)
      and cycle.after.liters == cycle.before.liters + cycle.fresh_liters
      and has_reached(@stage, cycle, @cycles.size - 1, @runs, @checks)
  }
  claim every cycle in @cycles {
    if was_drained(cycle) { cycle.after.liters == @job.held_liters(cycle.bath) }
  }

pub fn Wash.new(job: Job, is_practice: Bool = false, edition: Edition = newest_edition) -> Wash {
  claim succeeds == (job.misfit() is none)

  if job.misfit() is some(misfit) { fail misfit }
  Wash { job, is_practice, edition }
}
