// Takes a load through its recipe, one step at a time. Other files can read a Wash, but can change
// it only by `apply`, so its claims hold whatever the page does.
import ./cycle { Contents, Cycle, TopUp, is_balanced, was_drained }
import ./edition { Edition, newest_edition }
import ./job { Grams, Job, MoreGrams }
import ./recipe { Allowance, Bath, Dose, Minutes, Substance, is_tracked }
import ./residue

// This much time run over takes nothing from the recipe's maximum. A real batch's runs share it. In
// practice, and before `shared_free_minute`, each run has it to itself.
const free_overrun = 1m

// The most minutes that the operator may give one extension.
pub const longest_change = 30

// What the operator is being asked to do.
pub type Stage = fill | dose | ready(Minutes) | running | shade | drain | finished | abandoned

// What the operator says has been done.
pub type Action =
  | chose_rinse
  | filled
  | filled_with(fresh_liters: Int)
  | dosed(Grams)
  | added_more(dose: Size, grams: MoreGrams)
  | changed_minutes(Int)
  | started
  | stopped
  | judged(Shade)
  | drained
  | abandoned

// The action isn't one that's being offered.
pub data OutOfTurn {}

// A timed turn of the drum. `cycle` is its bath's position in `Wash.cycles`.
pub data Run { cycle: Size, minutes: Minutes, started: Moment, stopped: Moment? = none }

// A time that the jeans spent in chemicals, with the drum still. It follows either a bath's first
// dose or a stop.
pub data Stand { cycle: Size, follows_dose: Bool, began: Moment, ended: Moment? = none }

// How a piece from the drum compares with the approved sample.
pub type Shade = too_dark | matches | too_light

// `extra_minutes` is the extension that the check led to, as it was last changed, or 0.
pub data ShadeCheck { cycle: Size, shade: Shade, extra_minutes: Allowance }

pub type Wash {
  pub readonly job: Job,
  pub readonly is_practice: Bool,
  pub readonly edition: Edition,
  pub readonly stage: Stage = :fill,
  // Whether the fill that's being asked for is an extra rinse's.
  pub readonly is_rinse_chosen: Bool = false,
  // Every bath that has begun, added and extra rinses included.
  pub readonly cycles: List<Cycle> = [],
  // How many of the recipe's own baths have begun.
  pub readonly baths_begun: Size = 0,
  pub readonly runs: List<Run> = [],
  pub readonly checks: List<ShadeCheck> = [],
  pub readonly stands: List<Stand> = [],
}
  // No bath began while the cloth was over one of its limits.
  claim every cycle in @cycles {
    every limit in cycle.bath.limits { not cycle.before.residue.exceeds(limit, @job.kg) }
  }
  // Each bath began with just the water and the residue that the one before it left.
  claim @cycles.is_empty() or @cycles[0].before == Contents.dry()
  claim every i in 1..@cycles.size {
    @cycles[i].before == @cycles[i - 1].after
      and @cycles[i].before.liters == @job.held_liters(@cycles[i - 1].bath)
  }
  // The residue that a bath leaves follows from the doses and top-ups on its record.
  claim every cycle in @cycles { is_balanced(cycle) }
  // Whether a rinse counts follows from the times on its record.
  claim every position, cycle in @cycles {
    if was_drained(cycle) or @stage is :shade | :drain {
      cycle.is_too_short
        == (@edition.has(:short_rinses)
          and is_short_rinse(cycle.bath, position, @runs, @is_practice))
    }
  }
  // The water that the cloth brought counts toward the fill.
  claim every cycle in @cycles {
    liters = cycle.before.liters + cycle.fresh_liters
    liters >= @job.least_liters()
      and (@edition.has(:other_fills) or liters == @job.bath_liters(cycle.bath))
  }
  // No fill is empty or negative, and none overflows the machine.
  claim every cycle in @cycles {
    cycle.fresh_liters > 0 and cycle.before.liters + cycle.fresh_liters <= @job.machine.max_liters
  }
  // Apart from the added and extra rinses, the baths are the recipe's, in order and with none left
  // out.
  claim @baths_begun <= @job.recipe.baths.size
  claim recipe_baths(@cycles) == @job.recipe.baths[..@baths_begun]
  claim if @stage is :finished { @baths_begun == @job.recipe.baths.size }
  // The extensions together are within the recipe's maximum.
  claim @checks.sum(check => check.extra_minutes) <= @job.recipe.max_extension_minutes
  // Nor is there any other way to be told to run the drum for longer.
  claim @runs.sum(run => run.minutes) + minutes_to_start(@stage, @cycles)
    <= @cycles.sum(cycle => cycle.bath.minutes) + @checks.sum(check => check.extra_minutes)
  // An extension is prompted at the minutes that are taken from the maximum for it.
  claim if @stage is :ready(minutes) and is_extension(@cycles, @checks) {
    @checks.last() is some(check)
      and check.cycle == @cycles.size - 1
      and check.extra_minutes == minutes
  }
  // Where the runs share one free minute, that extension fits in what they've left of the maximum.
  claim if @stage is :ready(_) and is_extension(@cycles, @checks) {
    if @edition.has(:shared_free_minute) and not @is_practice {
      @checks.sum(check => check.extra_minutes) + late_minutes_together(@cycles, @runs)
        <= @job.recipe.max_extension_minutes
    }
  }
  // No drain is asked for or recorded until its bath has had all that the recipe gives it.
  claim every position, cycle in @cycles {
    if was_drained(cycle) or @stage is :drain { is_complete(cycle, position, @runs, @checks) }
  }
  // No bath begins until the last has been drained.
  claim every position in 0..@cycles.size - 1 { was_drained(@cycles[position]) }
  claim if @stage is :fill | :finished {
    every cycle in @cycles { was_drained(cycle) }
  }
  // While the drum is running, nothing else is asked for.
  claim every i, run in @runs {
    run.stopped is not none
      or (i == @runs.size - 1 and run.cycle == @cycles.size - 1 and @stage is :running | :abandoned)
  }
  // A stand is being timed just while there's a dose in a drum that isn't running.
  claim if @edition.has(:timed_stands) {
    (@stands.last() is some(stand) and stand.ended is none)
      == is_still_in_chemicals(@stage, @cycles)
  } else {
    @stands.is_empty()
  }
  claim every i in 0..@stands.size - 1 { @stands[i].ended is not none }
  // A batch of an earlier edition has no top-ups or extra rinses.
  claim @edition.has(:extra_rinses) or not @is_rinse_chosen
  claim every cycle in @cycles {
    (@edition.has(:top_ups) or cycle.top_ups.is_empty())
      and (@edition.has(:extra_rinses) or cycle.origin is not :extra_rinse)
  }
  // The steps below rely on these.
  claim @job.misfit() is none
  claim if @is_rinse_chosen { @stage is :fill | :abandoned }
  claim every run in @runs { run.cycle < @cycles.size }
  claim every check in @checks { check.cycle < @cycles.size }
  claim every stand in @stands { stand.cycle < @cycles.size }
  claim if @stage is :fill { @baths_begun < @job.recipe.baths.size }
  claim if @stage is not :fill | :finished | :abandoned {
    @cycles.last() is some(cycle)
      and cycle.after.liters == cycle.before.liters + cycle.fresh_liters
      and has_reached(@stage, cycle, @cycles.size - 1, @runs, @checks)
  }
  claim every cycle in @cycles {
    if was_drained(cycle) { cycle.after.liters == @job.held_liters(cycle.bath) }
  }

spec fn recipe_baths(cycles: [Cycle]) -> [Bath] {
  cycles.filter(cycle => cycle.origin is :recipe).map(cycle => cycle.bath)
}

spec fn is_still_in_chemicals(stage: Stage, cycles: [Cycle]) -> Bool {
  stage is :dose | :ready(_) | :shade | :drain
    and cycles.last() is some(cycle)
    and not cycle.grams.is_empty()
}

// The whole seconds that a run's timer showed when it was stopped.
pub spec fn seconds_recorded(run: Run, is_practice: Bool) -> Int {
  end = run.stopped else return 0
  max(0, (end - run.started).ms() * (if is_practice { 60 } else { 1 }) / 1000)
}

// A bath with no doses, whose runs come to less than half its own minutes.
spec fn is_short_rinse(bath: Bath, position: Int, runs: [Run], is_practice: Bool) -> Bool {
  seconds =
    runs.sum(run => if run.cycle == position { seconds_recorded(run, is_practice) } else { 0 })
  bath.doses.is_empty() and 2 * seconds < bath.minutes * 60
}

spec fn minutes_to_start(stage: Stage, cycles: [Cycle]) -> Int {
  match stage {
    :dose => cycles.last()?.bath.minutes else 0
    :ready(minutes) => minutes
    else => 0
  }
}

// The minutes that a bath and its extensions call for, less those that its timer has been set to.
spec fn minutes_owed(bath: Bath, position: Int, runs: [Run], checks: [ShadeCheck]) -> Int {
  bath.minutes
    + checks.sum(check => if check.cycle == position { check.extra_minutes } else { 0 })
    - runs.sum(run => if run.cycle == position { run.minutes } else { 0 })
}

// A bath that has shade checks calls for one after each run, and any other bath for none.
spec fn checks_owed(bath: Bath, position: Int, runs: [Run], checks: [ShadeCheck]) -> Int {
  called_for = if bath.has_shade_check { runs.count(run => run.cycle == position) } else { 0 }
  called_for - checks.count(check => check.cycle == position)
}

spec fn is_complete(cycle: Cycle, position: Int, runs: [Run], checks: [ShadeCheck]) -> Bool {
  cycle.grams.size == cycle.bath.doses.size
    and minutes_owed(cycle.bath, position, runs, checks) == 0
    and checks_owed(cycle.bath, position, runs, checks) == 0
}

// Whether the bath in the drum has had just the steps that come before this stage.
spec fn has_reached(
  stage: Stage,
  cycle: Cycle,
  position: Int,
  runs: [Run],
  checks: [ShadeCheck],
) -> Bool {
  bath = cycle.bath
  is_check_due = bath.has_shade_check and stage is :running | :shade
  cycle.grams.size <= bath.doses.size
    and (stage is :dose) == (cycle.grams.size < bath.doses.size)
    and minutes_owed(bath, position, runs, checks) == minutes_to_start(stage, [cycle])
    and checks_owed(bath, position, runs, checks) == (if is_check_due { 1 } else { 0 })
    and (stage is not :dose or not checks.any(check => check.cycle == position))
    and (stage is not :shade or bath.has_shade_check)
    and (stage is not :running or (runs.last() is some(run) and run.stopped is none))
}

// Whether an action answers the prompt. A wash that isn't over can always be abandoned.
pub spec fn is_in_turn(wash: Wash, action: Action) -> Bool {
  stage = wash.stage
  match action {
    :chose_rinse =>
      stage is :fill and wash.edition.has(:extra_rinses) and wash.current()?.origin is some(:recipe)
    :filled => stage is :fill
    :filled_with(fresh_liters) =>
      stage is :fill and wash.edition.has(:other_fills) and is_fit_fill(wash, fresh_liters)
    :dosed(_) => stage is :dose
    :added_more(dose, _) => stage is :ready(_) | :running | :shade | :drain
      and wash.edition.has(:top_ups)
      and wash.cycles.last() is some(cycle)
      and dose < cycle.bath.doses.size
    :changed_minutes(minutes) => wash.edition.has(:changed_minutes) and is_fit_change(wash, minutes)
    :started => stage is :ready(_)
    :stopped => stage is :running
    :judged(_) => stage is :shade
    :drained => stage is :drain
    :abandoned => stage is not :finished | :abandoned
  }
}

// With the held water, the bath is between the machine's levels, and has 3 liters for each
// kilogram.
spec fn is_fit_fill(wash: Wash, fresh_liters: Int) -> Bool {
  liters = wash.contents().liters + fresh_liters
  wash.job.machine.min_liters <= liters <= wash.job.machine.max_liters
    and liters * 10 >= wash.job.kg.units * 3
}

// Whether the run that's prompted or under way is an extension, which is any that follows a shade
// check in its own bath.
pub spec fn is_extension(cycles: [Cycle], checks: [ShadeCheck]) -> Bool {
  checks.any(check => check.cycle == cycles.size - 1)
}

// What the extensions so far and the minutes run late leave of the recipe's maximum.
spec fn spec_minutes_left(wash: Wash) -> Int {
  extended = wash.checks.sum(check => check.extra_minutes)
  wash.job.recipe.max_extension_minutes - extended - spec_late_minutes(wash)
}

// An extension is waiting for its start. These minutes are 1 to 30, and with the other extensions
// and the minutes run late, they're within the recipe's maximum.
spec fn is_fit_change(wash: Wash, minutes: Int) -> Bool {
  :ready(prompted) = wash.stage else return false
  is_extension(wash.cycles, wash.checks)
    and 1 <= minutes <= 30
    and minutes - prompted <= spec_minutes_left(wash)
}

pub fn Wash.new(job: Job, is_practice: Bool = false, edition: Edition = newest_edition) -> Wash {
  claim succeeds == (job.misfit() is none)

  if job.misfit() is some(misfit) { fail misfit }
  Wash { job, is_practice, edition }
}

pub fn Wash.is_over(self) -> Bool { @stage is :finished | :abandoned }

pub fn Wash.contents(self) -> Contents { @cycles.last()?.after else Contents.dry() }

// The first of the recipe's baths that hasn't begun.
pub fn Wash.next_bath(self) -> Bath? { @job.recipe.baths.get(@baths_begun) }

// The bath that the operator is working on, which at a fill is the one that's about to begin.
pub fn Wash.current(self) -> Cycle? {
  claim never panics
  claim (result is none) == (@stage is :finished | :abandoned)
  claim if @stage is not :fill and result is some(told) { @cycles.last() == told }
  claim if @stage is :fill and result is some(told) {
    wanted = @job.recipe.baths[@baths_begun]
    needs_rinse = any limit in wanted.limits { @contents().residue.exceeds(limit, @job.kg) }
    (told.origin is :added_rinse) == needs_rinse
      and (told.origin is :extra_rinse) == (@is_rinse_chosen and not needs_rinse)
      and told.bath
        == (if needs_rinse or @is_rinse_chosen { @job.recipe.rinse.bath() } else { wanted })
      and told.fresh_liters == @job.bath_liters(told.bath) - @contents().liters
  }

  if @is_over() { return none }
  if @stage is not :fill { return @cycles.last() }
  Cycle.fill(@job, try @next_bath(), @contents(), @is_rinse_chosen)
}

pub fn Wash.can_rinse_first(self) -> Bool {
  @edition.has(:extra_rinses) and @stage is :fill and @current()?.origin is some(:recipe)
}

// The least and the most fresh liters that the operator may say he filled, if he may say so now.
pub fn Wash.fill_range(self) -> (Int, Int)? {
  claim every liters: Int {
    (result is some((least, most)) and least <= liters <= most)
      == (@stage is :fill and @edition.has(:other_fills) and is_fit_fill(self, liters))
  }

  if @stage is not :fill or not @edition.has(:other_fills) { return none }
  held = @contents().liters
  (@job.least_liters() - held, @job.machine.max_liters - held)
}

pub fn Wash.can_fill_with(self, fresh_liters: Int) -> Bool {
  @fill_range() is some((least, most)) and least <= fresh_liters <= most
}

// The doses whose products the operator may say he added more of. That's all of a bath's, from its
// last dose until its drain.
pub fn Wash.doses_to_top_up(self) -> List<Dose> {
  if not @edition.has(:top_ups) or @stage is not :ready(_) | :running | :shade | :drain {
    return []
  }

  @cycles[@cycles.size - 1].bath.doses
}

// How many baths have been drained, which is also the position of the current one.
pub fn Wash.position(self) -> Int {
  claim if @stage is :fill | :finished { result == @cycles.size }
  claim if @stage is not :fill | :finished | :abandoned { result == @cycles.size - 1 }

  @cycles.count(cycle => cycle.is_drained())
}

// Whether there's a bath in the drum, and not just wet cloth.
pub fn Wash.is_filled(self) -> Bool { @position() < @cycles.size }

// The stand that hasn't ended, if there is one.
pub fn Wash.standing(self) -> Stand? {
  last = try @stands.last()
  if last.ended is none { last } else { none }
}

// The mg/kg that the jeans brought into a bath, or none if no earlier product counted toward it.
pub fn Wash.residue_before(self, position: Size, substance: Substance) -> Int? {
  if not is_tracked(substance, @cycles[..position].map(cycle => cycle.bath)) { return none }
  @cycles[position].before.residue.mg_per_kg(substance, @job.kg)
}

pub fn Wash.extended_minutes(self) -> Int { @checks.sum(check => check.extra_minutes) }

// In a practice batch, each second counts as a minute.
pub fn Wash.seconds_in(self, time: Duration) -> Int {
  time.ms() * (if @is_practice { 60 } else { 1 }) / 1000
}

// How long a run has gone by its timer, up to its stop or else up to `now`.
pub fn Wash.timer_seconds(self, run: Run, now: Moment) -> Int {
  // The device's clock may have been set back.
  max(0, @seconds_in((run.stopped else now) - run.started))
}

// Whether the bath in the drum is a rinse that won't count if it runs no longer than this.
pub fn Wash.is_too_short(self, now: Moment) -> Bool {
  claim if @stage is :running and @runs.last() is some(run) and @cycles.last() is some(cycle) {
    runs = @runs.with_item_at(@runs.size - 1, Run { ..run, stopped: now })
    result
      == (@edition.has(:short_rinses)
        and is_short_rinse(cycle.bath, @cycles.size - 1, runs, @is_practice))
  }

  bath = @cycles.last()?.bath else return false
  if not @edition.has(:short_rinses) or not bath.doses.is_empty() { return false }

  var seconds: i128 = 0
  for done, run in @runs {
    invariant seconds == @runs[..done].sum(it => if it.cycle == @cycles.size - 1 {
      seconds_recorded(Run { ..it, stopped: it.stopped else now }, @is_practice)
    } else {
      0
    })

    if run.cycle == @cycles.size - 1 { seconds += @timer_seconds(run, now) }
  }

  seconds < bath.seconds_to_count()
}

// The whole seconds that a real batch's runs went over, in all its baths that have a shade check.
pub spec fn spec_total_overrun_seconds(cycles: [Cycle], runs: [Run]) -> Int {
  runs.sum(run => if cycles.get(run.cycle)?.bath.has_shade_check == true {
    max(0, seconds_recorded(run, false) - run.minutes * 60)
  } else {
    0
  })
}

// Up to 60 of those seconds cost nothing, and past that their whole minutes count.
spec fn late_minutes_together(cycles: [Cycle], runs: [Run]) -> Int {
  seconds = spec_total_overrun_seconds(cycles, runs)
  if seconds > 60 { seconds / 60 } else { 0 }
}

// How many whole minutes a run in a bath with a shade check went over, if that was by more than a
// real minute.
spec fn late_minutes_alone(wash: Wash, run: Run) -> Int {
  end = run.stopped else return 0
  if wash.cycles.get(run.cycle)?.bath.has_shade_check != true { return 0 }

  speed = if wash.is_practice { 60 } else { 1 }
  seconds_over = (end - run.started).ms() * speed / 1000 - run.minutes * 60
  if seconds_over > 60 * speed { seconds_over / 60 } else { 0 }
}

pub spec fn spec_late_minutes(wash: Wash) -> Int {
  if not wash.edition.has(:late_minutes) {
    0
  } else if wash.edition.has(:shared_free_minute) and not wash.is_practice {
    late_minutes_together(wash.cycles, wash.runs)
  } else {
    wash.runs.sum(run => late_minutes_alone(wash, run))
  }
}

// The minutes that late runs have taken from the maximum. They may be more than it had.
pub fn Wash.late_minutes(self) -> i128 {
  claim result == spec_late_minutes(self)
  claim result >= 0

  if not @edition.has(:late_minutes) { return 0 }
  if @edition.has(:shared_free_minute) and not @is_practice {
    seconds = @total_overrun_seconds()
    return if seconds > free_overrun.seconds() { seconds / 60 } else { 0 }
  }

  var minutes: i128 = 0
  for run in @runs {
    if @cycles[run.cycle].bath.has_shade_check and run.stopped is some(end) {
      seconds = @timer_seconds(run, end) - run.minutes * 60
      if seconds > @seconds_in(free_overrun) { minutes += seconds / 60 }
    }
  }

  minutes
}

// The seconds that all the stopped runs went over, in the baths that have a shade check.
fn Wash.total_overrun_seconds(self) -> i128 {
  claim if not @is_practice { result == spec_total_overrun_seconds(@cycles, @runs) }

  var seconds: i128 = 0
  for run in @runs {
    if @cycles[run.cycle].bath.has_shade_check and run.stopped is some(end) {
      seconds += max(0, @timer_seconds(run, end) - run.minutes * 60)
    }
  }

  seconds
}

// What's left of the recipe's maximum, which is negative if late runs have taken more than it had.
// An extension is taken from it as soon as it's prompted.
fn Wash.minutes_left(self) -> i128 {
  claim result == spec_minutes_left(self)

  @job.recipe.max_extension_minutes - @extended_minutes() - @late_minutes()
}

// What a shade that's too dark would add now. The last extension is cut to what's left.
pub fn Wash.next_extension(self) -> Allowance {
  spec usual = @job.recipe.extension_minutes
  spec left = spec_minutes_left(self)
  claim result == if usual <= left { usual } else if left > 0 { left } else { 0 }

  Int(min(@job.recipe.extension_minutes, max(0, @minutes_left())))
}

// The minutes of the run that's being asked for, if that's an extension.
fn Wash.prompted_extension(self) -> Minutes? {
  :ready(minutes) = @stage else return none
  if @checks.any(check => check.cycle == @cycles.size - 1) { minutes } else { none }
}

// What will be left of the maximum after the run that's being asked for, if that's an extension.
pub fn Wash.left_after_extension(self) -> Allowance? {
  claim result
    == if @stage is :ready(_) and is_extension(@cycles, @checks) {
      some(max(0, spec_minutes_left(self)))
    } else {
      none
    }

  if @prompted_extension() is none { return none }
  Int(max(0, @minutes_left()))
}

// The most minutes that the operator may change the prompted run to, if he may change it now.
pub fn Wash.most_for_extension(self) -> Int? {
  claim every minutes: Int {
    (result is some(most) and 1 <= minutes <= most)
      == (@edition.has(:changed_minutes) and is_fit_change(self, minutes))
  }

  if not @edition.has(:changed_minutes) { return none }
  prompted = try @prompted_extension()
  Int(min(longest_change, max(0, prompted + @minutes_left())))
}

pub fn Wash.can_change_to(self, minutes: Int) -> Bool {
  @most_for_extension() is some(most) and 1 <= minutes <= most
}

// What a step records is what the operator was told, or what he said that he did.
spec fn has_recorded(was: Wash, now: Wash, action: Action, at: Moment) -> Bool {
  told = was.current() else return false
  cycle = max(was.cycles.size - 1, 0)
  if now.stage is :abandoned { return action is :abandoned }

  match action {
    :filled =>
      now.cycles == was.cycles + [told] and told.grams.is_empty() and told.top_ups.is_empty()
    :chose_rinse => now.stage is :fill and now.current()?.origin is some(:extra_rinse)
    :filled_with(fresh_liters) => now.cycles.last() is some(filled)
      and now.cycles == was.cycles + [filled]
      and filled == Cycle { ..told, fresh_liters, after: filled.after }
      and filled.after.liters == was.contents().liters + fresh_liters
    :dosed(grams) => now.cycles.last() is some(dosed) and dosed.grams == told.grams + [grams]
    :added_more(dose, grams) => now.stage == was.stage
      and now.cycles.last() is some(topped_up)
      and topped_up.top_ups == told.top_ups + [TopUp { dose, grams, at }]
    :changed_minutes(minutes) => now.stage is :ready(prompted)
      and prompted == minutes
      and was.checks.last() is some(check)
      and now.checks == was.checks.with_item_at(was.checks.size - 1, ShadeCheck {
        ..check,
        extra_minutes: prompted,
      })
    :started =>
      was.stage is :ready(minutes) and now.runs == was.runs + [Run { cycle, minutes, started: at }]
    :stopped => was.runs.last() is some(run)
      and now.runs == was.runs.with_item_at(was.runs.size - 1, Run { ..run, stopped: at })
    :judged(shade) => {
      extra_minutes = if shade is :too_dark { was.next_extension() } else { 0 }
      now.checks == was.checks + [ShadeCheck { cycle, shade, extra_minutes }]
    }
    :drained => now.contents().liters == was.job.held_liters(told.bath)
    :abandoned => false
  }
}

// A stand begins at the step that leaves the jeans still in chemicals, and ends at the next step
// that doesn't.
spec fn has_timed_stands(was: Wash, now: Wash, at: Moment) -> Bool {
  if not was.edition.has(:timed_stands) { return now.stands == was.stands }

  match (
    is_still_in_chemicals(was.stage, was.cycles),
    is_still_in_chemicals(now.stage, now.cycles),
  ) {
    (false, true) => now.stands
      == was.stands + [
        Stand { cycle: max(was.cycles.size - 1, 0), follows_dose: was.stage is :dose, began: at },
      ]
    (true, false) => was.stands.last() is some(stand)
      and now.stands == was.stands.with_item_at(was.stands.size - 1, Stand { ..stand, ended: at })
    else => now.stands == was.stands
  }
}

// No step alters anything in a bath that's been drained, or what another one recorded, apart from
// the minutes of an extension that hasn't begun.
spec fn keeps_other_steps(was: Wash, now: Wash, action: Action) -> Bool {
  last = was.cycles.size - 1
  (now.runs == was.runs or action is :started | :stopped)
    and (now.checks == was.checks or action is :judged(_) | :changed_minutes(_))
    and (now.cycles.size == was.cycles.size or action is :filled | :filled_with(_))
    and every i, cycle in was.cycles {
      now.cycles.get(i) is some(kept)
        and kept == Cycle {
          ..cycle,
          grams: kept.grams,
          top_ups: kept.top_ups,
          is_too_short: kept.is_too_short,
          after: kept.after,
        }
        and (kept.grams == cycle.grams or (i == last and action is :dosed(_)))
        and (kept.top_ups == cycle.top_ups or (i == last and action is :added_more(_, _)))
        and (kept.after == cycle.after
          or (i == last and action is :dosed(_) | :added_more(_, _) | :drained))
        and (kept.is_too_short == cycle.is_too_short or (i == last and action is :stopped))
        and (kept == cycle or not was_drained(cycle))
    }
}

pub fn Wash.apply(edit self, action: Action, at: Moment) {
  // The steps that are offered are accepted, and no other is. It takes over 9 million tonnes of one
  // substance for a dose to overflow.
  claim succeeds == is_in_turn(old self, action)
  claim never panics except [residue.Residue.add]
  claim @job == old @job and @is_practice == old @is_practice and @edition == old @edition
  claim if fails { identical(self, old self) }
  claim if succeeds { has_recorded(old self, self, action, at) }
  claim has_timed_stands(old self, self, at)
  claim keeps_other_steps(old self, self, action)

  // One choice gives one rinse.
  claim if succeeds and action is not :abandoned { @is_rinse_chosen == (action is :chose_rinse) }

  // Only a dose or a top-up adds residue, and only a drain takes any away.
  spec was = (old self).contents()
  spec leaves = (old @cycles).last()?.next_dose()?.leaves
  claim if action is not :dosed(_) | :added_more(_, _) | :drained {
    @contents().residue == was.residue
  }

  claim if succeeds and action is :dosed(grams) {
    every substance: Substance {
      @contents().residue.amount(substance) - was.residue.amount(substance)
        == if leaves == substance { grams * 1_000_000 } else { 0 }
    }
  }

  claim if succeeds and action is :added_more(dose, grams) {
    every substance: Substance {
      @contents().residue.amount(substance) - was.residue.amount(substance)
        == if (old @cycles).last()?.bath.doses.get(dose)?.leaves == substance {
          grams * 1_000_000
        } else {
          0
        }
    }
  }

  claim if succeeds and action is :drained {
    is_too_short = @edition.has(:short_rinses)
      and @cycles.last() is some(cycle)
      and is_short_rinse(cycle.bath, @cycles.size - 1, @runs, @is_practice)
    @contents().residue
      == if is_too_short {
        was.residue
      } else {
        was.residue.drained(@contents().liters, was.liters)
      }
  }

  match (@stage, action) {
    (:fill, :chose_rinse) if @can_rinse_first() => @is_rinse_chosen = true
    (:fill, :filled) => @fill(none)
    (:fill, :filled_with(liters)) if @can_fill_with(liters) => @fill(liters)
    (:dose, :dosed(grams)) => @dose(grams, at)
    (_, :added_more(dose, grams)) if dose < @doses_to_top_up().size =>
      @add_more(TopUp { dose, grams, at })
    (_, :changed_minutes(minutes)) if @can_change_to(minutes) => @change_minutes(minutes)
    (:ready(minutes), :started) => @start(minutes, at)
    (:running, :stopped) => @stop(at)
    (:shade, :judged(shade)) => @judge(shade)
    (:drain, :drained) => @drain(at)
    (_, :abandoned) if not @is_over() => @abandon(at)
    else => fail OutOfTurn {}
  }
}

// `fresh_liters` is none for the prompted amount.
fn Wash.fill(edit self, fresh_liters: Int?) {
  require @stage is :fill and (fresh_liters is not some(liters) or @can_fill_with(liters))

  prompted = Cycle.fill(@job, @job.recipe.baths[@baths_begun], @contents(), @is_rinse_chosen)
  cycle = prompted.filled_with(fresh_liters else prompted.fresh_liters)
  if cycle.origin is :recipe { @baths_begun += 1 }
  @is_rinse_chosen = false
  @stage = dose_or_run(cycle)
  @cycles.push(cycle)
}

fn Wash.dose(edit self, grams: Grams, at: Moment) {
  require @stage is :dose

  edit cycle = @cycles[@cycles.size - 1]
  is_first_dose = cycle.grams.is_empty()
  cycle.add_dose(grams)
  @stage = dose_or_run(cycle)
  if is_first_dose and @edition.has(:timed_stands) {
    @stands.push(Stand { cycle: @cycles.size - 1, follows_dose: true, began: at })
  }
}

fn Wash.add_more(edit self, top_up: TopUp) {
  require top_up.dose < @doses_to_top_up().size

  @cycles[@cycles.size - 1].add_more(top_up)
}

fn dose_or_run(cycle: Cycle) -> Stage {
  if cycle.next_dose() is none { :ready(cycle.bath.minutes) } else { :dose }
}

fn Wash.change_minutes(edit self, minutes: Minutes) {
  require @can_change_to(minutes)

  @checks[@checks.size - 1].extra_minutes = minutes
  @stage = :ready(minutes)
}

fn Wash.start(edit self, minutes: Minutes, at: Moment) {
  require @stage == :ready(minutes)

  @runs.push(Run { cycle: @cycles.size - 1, minutes, started: at })
  @stage = :running
  end_stand(edit @stands, at)
}

fn Wash.stop(edit self, at: Moment) {
  require @stage is :running

  is_too_short = @is_too_short(at)
  @runs[@runs.size - 1].stopped = at
  @cycles[@cycles.size - 1].is_too_short = is_too_short
  bath = @cycles[@cycles.size - 1].bath
  @stage = if bath.has_shade_check { :shade } else { :drain }
  if not bath.doses.is_empty() and @edition.has(:timed_stands) {
    @stands.push(Stand { cycle: @cycles.size - 1, follows_dose: false, began: at })
  }
}

fn Wash.judge(edit self, shade: Shade) {
  require @stage is :shade

  // A dark shade always gets more time while there's any left, and no other shade does.
  spec has_time_left = (old self).extended_minutes() + (old self).late_minutes()
    < (old @job).recipe.max_extension_minutes
  claim (@stage is :ready(_)) == (shade is :too_dark and has_time_left)

  extra_minutes = if shade is :too_dark { @next_extension() } else { 0 }
  @checks.push(ShadeCheck { cycle: @cycles.size - 1, shade, extra_minutes })
  @stage = if extra_minutes > 0 { :ready(extra_minutes) } else { :drain }
}

fn Wash.drain(edit self, at: Moment) {
  require @stage is :drain

  @cycles[@cycles.size - 1].drain(@job)
  @stage = if @baths_begun < @job.recipe.baths.size { :fill } else { :finished }
  end_stand(edit @stands, at)
}

fn Wash.abandon(edit self, at: Moment) {
  @stage = :abandoned
  end_stand(edit @stands, at)
}

fn end_stand(edit stands: List<Stand>, at: Moment) {
  if stands.last() is some(stand) and stand.ended is none { stands[stands.size - 1].ended = at }
}

// Whatever the operator has done, a bath's first run is prompted at the bath's own minutes.
pub proof fn first_run_is_as_written(wash: Wash) {
  require not wash.runs.any(run => run.cycle == wash.cycles.size - 1)
  claim if wash.stage is :ready(minutes) { wash.cycles.last()?.bath.minutes == minutes }
}

// A rinse can be too short only if one of its runs was stopped early.
pub proof fn short_rinse_stopped_early(wash: Wash, position: Size) {
  require wash.stage is :finished and wash.cycles.get(position)?.is_too_short == true
  claim any run in wash.runs {
    run.cycle == position
      and run.stopped is not none
      and seconds_recorded(run, wash.is_practice) < run.minutes * 60
  }

  full_runs_add_up(wash.runs, position, wash.is_practice)
}

proof fn full_runs_add_up(runs: [Run], position: Int, is_practice: Bool) {
  claim (any run in runs {
    run.cycle == position and seconds_recorded(run, is_practice) < run.minutes * 60
  })
    or runs.sum(run => if run.cycle == position { seconds_recorded(run, is_practice) } else { 0 })
      >= 60 * runs.sum(run => if run.cycle == position { run.minutes } else { 0 })

  if runs.size > 0 {
    full_runs_add_up(runs[..runs.size - 1], position, is_practice)
  }
}
