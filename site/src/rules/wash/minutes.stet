// How long the runs went, what that leaves of the recipe's maximum, and the extensions that it
// allows. Each function builds on those above it.
part of wash

// This much time run over takes nothing from the recipe's maximum. A real batch's runs share it. In
// practice, and before `shared_free_minute`, each run has it to itself.
const free_overrun = 1m

// The most minutes that the operator may give one extension.
pub const longest_change = 30

// In a practice batch, each second counts as a minute.
pub fn Wash.seconds_in(self, time: Duration) -> Int {
  time.ms() * (if @is_practice { 60 } else { 1 }) / 1000
}

// How long a run has gone by its timer, up to its stop or else up to `now`.
pub fn Wash.timer_seconds(self, run: Run, now: Moment) -> Int {
  // The device's clock may have been set back.
  max(0, @seconds_in((run.stopped else now) - run.started))
}

// Whether the bath in the drum is a rinse that won't count if it runs no longer than this.
pub fn Wash.is_too_short(self, now: Moment) -> Bool {
  claim if @stage is :running and @runs.last() is some(run) and @cycles.last() is some(cycle) {
    runs = @runs.with_item_at(@runs.size - 1, Run { ..run, stopped: now })
    result
      == (@edition.has(:short_rinses)
        and is_short_rinse(cycle.bath, @cycles.size - 1, runs, @is_practice))
  }

  bath = @cycles.last()?.bath else return false
  if not @edition.has(:short_rinses) or not bath.doses.is_empty() { return false }

  var seconds: i128 = 0
  for done, run in @runs {
    invariant seconds == @runs[..done].sum(it => if it.cycle == @cycles.size - 1 {
      seconds_recorded(Run { ..it, stopped: it.stopped else now }, @is_practice)
    } else {
      0
    })

    if run.cycle == @cycles.size - 1 { seconds += @timer_seconds(run, now) }
  }

  seconds < bath.seconds_to_count()
}

// The seconds that all the stopped runs went over, in the baths that have a shade check.
fn Wash.total_overrun_seconds(self) -> i128 {
  claim if not @is_practice { result == spec_total_overrun_seconds(@cycles, @runs) }

  var seconds: i128 = 0
  for run in @runs {
    if @cycles[run.cycle].bath.has_shade_check and run.stopped is some(end) {
      seconds += max(0, @timer_seconds(run, end) - run.minutes * 60)
    }
  }

  seconds
}

// The minutes that late runs have taken from the maximum. They may be more than it had.
pub fn Wash.late_minutes(self) -> i128 {
  claim result == spec_late_minutes(self)
  claim result >= 0

  if not @edition.has(:late_minutes) { return 0 }
  if @edition.has(:shared_free_minute) and not @is_practice {
    seconds = @total_overrun_seconds()
    return if seconds > free_overrun.seconds() { seconds / 60 } else { 0 }
  }

  var minutes: i128 = 0
  for run in @runs {
    if @cycles[run.cycle].bath.has_shade_check and run.stopped is some(end) {
      seconds = @timer_seconds(run, end) - run.minutes * 60
      if seconds > @seconds_in(free_overrun) { minutes += seconds / 60 }
    }
  }

  minutes
}

pub fn Wash.extended_minutes(self) -> Int { @checks.sum(check => check.extra_minutes) }

// What's left of the recipe's maximum, which is negative if late runs have taken more than it had.
// An extension is taken from it as soon as it's prompted.
fn Wash.minutes_left(self) -> i128 {
  claim result == spec_minutes_left(self)

  @job.recipe.max_extension_minutes - @extended_minutes() - @late_minutes()
}

// What a shade that's too dark would add now. The last extension is cut to what's left.
pub fn Wash.next_extension(self) -> Allowance {
  spec usual = @job.recipe.extension_minutes
  spec left = spec_minutes_left(self)
  claim result == if usual <= left { usual } else if left > 0 { left } else { 0 }

  Int(min(@job.recipe.extension_minutes, max(0, @minutes_left())))
}

// The minutes of the run that's being asked for, if that's an extension.
fn Wash.prompted_extension(self) -> Minutes? {
  :ready(minutes) = @stage else return none
  if @checks.any(check => check.cycle == @cycles.size - 1) { minutes } else { none }
}

// What will be left of the maximum after the run that's being asked for, if that's an extension.
pub fn Wash.left_after_extension(self) -> Allowance? {
  claim result
    == if @stage is :ready(_) and is_extension(@cycles, @checks) {
      some(max(0, spec_minutes_left(self)))
    } else {
      none
    }

  if @prompted_extension() is none { return none }
  Int(max(0, @minutes_left()))
}

// The most minutes that the operator may change the prompted run to, if he may change it now.
pub fn Wash.most_for_extension(self) -> Int? {
  claim every minutes: Int {
    (result is some(most) and 1 <= minutes <= most)
      == (@edition.has(:changed_minutes) and is_fit_change(self, minutes))
  }

  if not @edition.has(:changed_minutes) { return none }
  prompted = try @prompted_extension()
  Int(min(longest_change, max(0, prompted + @minutes_left())))
}

pub fn Wash.can_change_to(self, minutes: Int) -> Bool {
  @most_for_extension() is some(most) and 1 <= minutes <= most
}
