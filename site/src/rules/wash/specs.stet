// The terms that a wash's claims are written in. Some look like copies of the code, and a name that
// begins with `spec_` answers to the method of that name. Never have one call the other, or a slip
// would change both.
part of wash

// Baths, and how far each has got.

spec fn recipe_baths(cycles: [Cycle]) -> [Bath] {
  cycles.filter(cycle => cycle.origin is :recipe).map(cycle => cycle.bath)
}

spec fn is_still_in_chemicals(stage: Stage, cycles: [Cycle]) -> Bool {
  stage is :dose | :ready(_) | :shade | :drain
    and cycles.last() is some(cycle)
    and not cycle.grams.is_empty()
}

spec fn minutes_to_start(stage: Stage, cycles: [Cycle]) -> Int {
  match stage {
    :dose => cycles.last()?.bath.minutes else 0
    :ready(minutes) => minutes
    else => 0
  }
}

// The minutes that a bath and its extensions call for, less those that its timer has been set to.
spec fn minutes_owed(bath: Bath, position: Int, runs: [Run], checks: [ShadeCheck]) -> Int {
  bath.minutes
    + checks.sum(check => if check.cycle == position { check.extra_minutes } else { 0 })
    - runs.sum(run => if run.cycle == position { run.minutes } else { 0 })
}

// A bath that has shade checks calls for one after each run, and any other bath for none.
spec fn checks_owed(bath: Bath, position: Int, runs: [Run], checks: [ShadeCheck]) -> Int {
  called_for = if bath.has_shade_check { runs.count(run => run.cycle == position) } else { 0 }
  called_for - checks.count(check => check.cycle == position)
}

spec fn is_complete(cycle: Cycle, position: Int, runs: [Run], checks: [ShadeCheck]) -> Bool {
  cycle.grams.size == cycle.bath.doses.size
    and minutes_owed(cycle.bath, position, runs, checks) == 0
    and checks_owed(cycle.bath, position, runs, checks) == 0
}

// Whether the bath in the drum has had just the steps that come before this stage.
spec fn has_reached(
  stage: Stage,
  cycle: Cycle,
  position: Int,
  runs: [Run],
  checks: [ShadeCheck],
) -> Bool {
  bath = cycle.bath
  is_check_due = bath.has_shade_check and stage is :running | :shade
  cycle.grams.size <= bath.doses.size
    and (stage is :dose) == (cycle.grams.size < bath.doses.size)
    and minutes_owed(bath, position, runs, checks) == minutes_to_start(stage, [cycle])
    and checks_owed(bath, position, runs, checks) == (if is_check_due { 1 } else { 0 })
    and (stage is not :dose or not checks.any(check => check.cycle == position))
    and (stage is not :shade or bath.has_shade_check)
    and (stage is not :running or (runs.last() is some(run) and run.stopped is none))
}

// Runs, and the maximum.

// The whole seconds that a run's timer showed when it was stopped.
pub spec fn seconds_recorded(run: Run, is_practice: Bool) -> Int {
  end = run.stopped else return 0
  max(0, (end - run.started).ms() * (if is_practice { 60 } else { 1 }) / 1000)
}

// A bath with no doses, whose runs come to less than half its own minutes.
spec fn is_short_rinse(bath: Bath, position: Int, runs: [Run], is_practice: Bool) -> Bool {
  seconds =
    runs.sum(run => if run.cycle == position { seconds_recorded(run, is_practice) } else { 0 })
  bath.doses.is_empty() and 2 * seconds < bath.minutes * 60
}

// The whole seconds that a real batch's runs went over, in all its baths that have a shade check.
pub spec fn spec_total_overrun_seconds(cycles: [Cycle], runs: [Run]) -> Int {
  runs.sum(run => if cycles.get(run.cycle)?.bath.has_shade_check == true {
    max(0, seconds_recorded(run, false) - run.minutes * 60)
  } else {
    0
  })
}

// Up to 60 of those seconds cost nothing, and past that their whole minutes count.
spec fn late_minutes_together(cycles: [Cycle], runs: [Run]) -> Int {
  seconds = spec_total_overrun_seconds(cycles, runs)
  if seconds > 60 { seconds / 60 } else { 0 }
}

// How many whole minutes a run in a bath with a shade check went over, if that was by more than a
// real minute.
spec fn late_minutes_alone(wash: Wash, run: Run) -> Int {
  end = run.stopped else return 0
  if wash.cycles.get(run.cycle)?.bath.has_shade_check != true { return 0 }

  speed = if wash.is_practice { 60 } else { 1 }
  seconds_over = (end - run.started).ms() * speed / 1000 - run.minutes * 60
  if seconds_over > 60 * speed { seconds_over / 60 } else { 0 }
}

pub spec fn spec_late_minutes(wash: Wash) -> Int {
  if not wash.edition.has(:late_minutes) {
    0
  } else if wash.edition.has(:shared_free_minute) and not wash.is_practice {
    late_minutes_together(wash.cycles, wash.runs)
  } else {
    wash.runs.sum(run => late_minutes_alone(wash, run))
  }
}

// What the extensions so far and the minutes run late leave of the recipe's maximum.
spec fn spec_minutes_left(wash: Wash) -> Int {
  extended = wash.checks.sum(check => check.extra_minutes)
  wash.job.recipe.max_extension_minutes - extended - spec_late_minutes(wash)
}

// Whether the run that's prompted or under way is an extension, which is any that follows a shade
// check in its own bath.
pub spec fn is_extension(cycles: [Cycle], checks: [ShadeCheck]) -> Bool {
  checks.any(check => check.cycle == cycles.size - 1)
}

// Which steps are accepted.

// Whether an action answers the prompt. A wash that isn't over can always be abandoned.
pub spec fn is_in_turn(wash: Wash, action: Action) -> Bool {
  stage = wash.stage
  match action {
    :chose_rinse =>
      stage is :fill and wash.edition.has(:extra_rinses) and wash.current()?.origin is some(:recipe)
    :filled => stage is :fill
    :filled_with(fresh_liters) =>
      stage is :fill and wash.edition.has(:other_fills) and is_fit_fill(wash, fresh_liters)
    :dosed(_) => stage is :dose
    :added_more(dose, _) => stage is :ready(_) | :running | :shade | :drain
      and wash.edition.has(:top_ups)
      and wash.cycles.last() is some(cycle)
      and dose < cycle.bath.doses.size
    :changed_minutes(minutes) => wash.edition.has(:changed_minutes) and is_fit_change(wash, minutes)
    :started => stage is :ready(_)
    :stopped => stage is :running
    :judged(_) => stage is :shade
    :drained => stage is :drain
    :abandoned => stage is not :finished | :abandoned
  }
}

// With the held water, the bath is between the machine's levels, and has 3 liters for each
// kilogram.
spec fn is_fit_fill(wash: Wash, fresh_liters: Int) -> Bool {
  liters = wash.contents().liters + fresh_liters
  wash.job.machine.min_liters <= liters <= wash.job.machine.max_liters
    and liters * 10 >= wash.job.kg.units * 3
}

// An extension is waiting for its start. These minutes are 1 to 30, and with the other extensions
// and the minutes run late, they're within the recipe's maximum.
spec fn is_fit_change(wash: Wash, minutes: Int) -> Bool {
  :ready(prompted) = wash.stage else return false
  is_extension(wash.cycles, wash.checks)
    and 1 <= minutes <= 30
    and minutes - prompted <= spec_minutes_left(wash)
}

// What a step changes.

// What a step records is what the operator was told, or what he said that he did.
spec fn has_recorded(was: Wash, now: Wash, action: Action, at: Moment) -> Bool {
  told = was.current() else return false
  cycle = max(was.cycles.size - 1, 0)
  if now.stage is :abandoned { return action is :abandoned }

  match action {
    :filled =>
      now.cycles == was.cycles + [told] and told.grams.is_empty() and told.top_ups.is_empty()
    :chose_rinse => now.stage is :fill and now.current()?.origin is some(:extra_rinse)
    :filled_with(fresh_liters) => now.cycles.last() is some(filled)
      and now.cycles == was.cycles + [filled]
      and filled == Cycle { ..told, fresh_liters, after: filled.after }
      and filled.after.liters == was.contents().liters + fresh_liters
    :dosed(grams) => now.cycles.last() is some(dosed) and dosed.grams == told.grams + [grams]
    :added_more(dose, grams) => now.stage == was.stage
      and now.cycles.last() is some(topped_up)
      and topped_up.top_ups == told.top_ups + [TopUp { dose, grams, at }]
    :changed_minutes(minutes) => now.stage is :ready(prompted)
      and prompted == minutes
      and was.checks.last() is some(check)
      and now.checks == was.checks.with_item_at(was.checks.size - 1, ShadeCheck {
        ..check,
        extra_minutes: prompted,
      })
    :started =>
      was.stage is :ready(minutes) and now.runs == was.runs + [Run { cycle, minutes, started: at }]
    :stopped => was.runs.last() is some(run)
      and now.runs == was.runs.with_item_at(was.runs.size - 1, Run { ..run, stopped: at })
    :judged(shade) => {
      extra_minutes = if shade is :too_dark { was.next_extension() } else { 0 }
      now.checks == was.checks + [ShadeCheck { cycle, shade, extra_minutes }]
    }
    :drained => now.contents().liters == was.job.held_liters(told.bath)
    :abandoned => false
  }
}

// A stand begins at the step that leaves the jeans still in chemicals, and ends at the next step
// that doesn't.
spec fn has_timed_stands(was: Wash, now: Wash, at: Moment) -> Bool {
  if not was.edition.has(:timed_stands) { return now.stands == was.stands }

  match (
    is_still_in_chemicals(was.stage, was.cycles),
    is_still_in_chemicals(now.stage, now.cycles),
  ) {
    (false, true) => now.stands
      == was.stands + [
        Stand { cycle: max(was.cycles.size - 1, 0), follows_dose: was.stage is :dose, began: at },
      ]
    (true, false) => was.stands.last() is some(stand)
      and now.stands == was.stands.with_item_at(was.stands.size - 1, Stand { ..stand, ended: at })
    else => now.stands == was.stands
  }
}

// No step alters anything in a bath that's been drained, or what another one recorded, apart from
// the minutes of an extension that hasn't begun.
spec fn keeps_other_steps(was: Wash, now: Wash, action: Action) -> Bool {
  last = was.cycles.size - 1
  (now.runs == was.runs or action is :started | :stopped)
    and (now.checks == was.checks or action is :judged(_) | :changed_minutes(_))
    and (now.cycles.size == was.cycles.size or action is :filled | :filled_with(_))
    and every i, cycle in was.cycles {
      now.cycles.get(i) is some(kept)
        and kept == Cycle {
          ..cycle,
          grams: kept.grams,
          top_ups: kept.top_ups,
          is_too_short: kept.is_too_short,
          after: kept.after,
        }
        and (kept.grams == cycle.grams or (i == last and action is :dosed(_)))
        and (kept.top_ups == cycle.top_ups or (i == last and action is :added_more(_, _)))
        and (kept.after == cycle.after
          or (i == last and action is :dosed(_) | :added_more(_, _) | :drained))
        and (kept.is_too_short == cycle.is_too_short or (i == last and action is :stopped))
        and (kept == cycle or not was_drained(cycle))
    }
}
