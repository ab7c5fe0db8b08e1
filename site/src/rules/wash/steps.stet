// All that changes a wash: `apply`, and then its steps in the order that a bath takes them.
part of wash

pub fn Wash.apply(edit self, action: Action, at: Moment) {
  // The steps that are offered are accepted, and no other is. It takes over 9 million tonnes of one
  // substance for a dose to overflow.
  claim succeeds == is_in_turn(old self, action)
  claim never panics except [residue.Residue.add]
  claim @job == old @job and @is_practice == old @is_practice and @edition == old @edition
  claim if fails { identical(self, old self) }
  claim if succeeds { has_recorded(old self, self, action, at) }
  claim has_timed_stands(old self, self, at)
  claim keeps_other_steps(old self, self, action)

  // One choice gives one rinse.
  claim if succeeds and action is not :abandoned { @is_rinse_chosen == (action is :chose_rinse) }

  // Only a dose or a top-up adds residue, and only a drain takes any away.
  spec was = (old self).contents()
  spec leaves = (old @cycles).last()?.next_dose()?.leaves
  claim if action is not :dosed(_) | :added_more(_, _) | :drained {
    @contents().residue == was.residue
  }

  claim if succeeds and action is :dosed(grams) {
    every substance: Substance {
      @contents().residue.amount(substance) - was.residue.amount(substance)
        == if leaves == substance { grams * 1_000_000 } else { 0 }
    }
  }

  claim if succeeds and action is :added_more(dose, grams) {
    every substance: Substance {
      @contents().residue.amount(substance) - was.residue.amount(substance)
        == if (old @cycles).last()?.bath.doses.get(dose)?.leaves == substance {
          grams * 1_000_000
        } else {
          0
        }
    }
  }

  claim if succeeds and action is :drained {
    is_too_short = @edition.has(:short_rinses)
      and @cycles.last() is some(cycle)
      and is_short_rinse(cycle.bath, @cycles.size - 1, @runs, @is_practice)
    @contents().residue
      == if is_too_short {
        was.residue
      } else {
        was.residue.drained(@contents().liters, was.liters)
      }
  }

  match (@stage, action) {
    (:fill, :chose_rinse) if @can_rinse_first() => @is_rinse_chosen = true
    (:fill, :filled) => @fill(none)
    (:fill, :filled_with(liters)) if @can_fill_with(liters) => @fill(liters)
    (:dose, :dosed(grams)) => @dose(grams, at)
    (_, :added_more(dose, grams)) if dose < @doses_to_top_up().size =>
      @add_more(TopUp { dose, grams, at })
    (_, :changed_minutes(minutes)) if @can_change_to(minutes) => @change_minutes(minutes)
    (:ready(minutes), :started) => @start(minutes, at)
    (:running, :stopped) => @stop(at)
    (:shade, :judged(shade)) => @judge(shade)
    (:drain, :drained) => @drain(at)
    (_, :abandoned) if not @is_over() => @abandon(at)
    else => fail OutOfTurn {}
  }
}

// `fresh_liters` is none for the prompted amount.
fn Wash.fill(edit self, fresh_liters: Int?) {
  require @stage is :fill and (fresh_liters is not some(liters) or @can_fill_with(liters))

  prompted = Cycle.fill(@job, @job.recipe.baths[@baths_begun], @contents(), @is_rinse_chosen)
  cycle = prompted.filled_with(fresh_liters else prompted.fresh_liters)
  if cycle.origin is :recipe { @baths_begun += 1 }
  @is_rinse_chosen = false
  @stage = dose_or_run(cycle)
  @cycles.push(cycle)
}

fn Wash.dose(edit self, grams: Grams, at: Moment) {
  require @stage is :dose

  edit cycle = @cycles[@cycles.size - 1]
  is_first_dose = cycle.grams.is_empty()
  cycle.add_dose(grams)
  @stage = dose_or_run(cycle)
  if is_first_dose and @edition.has(:timed_stands) {
    @stands.push(Stand { cycle: @cycles.size - 1, follows_dose: true, began: at })
  }
}

fn Wash.add_more(edit self, top_up: TopUp) {
  require top_up.dose < @doses_to_top_up().size

  @cycles[@cycles.size - 1].add_more(top_up)
}

fn Wash.start(edit self, minutes: Minutes, at: Moment) {
  require @stage == :ready(minutes)

  @runs.push(Run { cycle: @cycles.size - 1, minutes, started: at })
  @stage = :running
  end_stand(edit @stands, at)
}

fn Wash.stop(edit self, at: Moment) {
  require @stage is :running

  is_too_short = @is_too_short(at)
  @runs[@runs.size - 1].stopped = at
  @cycles[@cycles.size - 1].is_too_short = is_too_short
  bath = @cycles[@cycles.size - 1].bath
  @stage = if bath.has_shade_check { :shade } else { :drain }
  if not bath.doses.is_empty() and @edition.has(:timed_stands) {
    @stands.push(Stand { cycle: @cycles.size - 1, follows_dose: false, began: at })
  }
}

fn Wash.judge(edit self, shade: Shade) {
  require @stage is :shade

  // A dark shade always gets more time while there's any left, and no other shade does.
  spec has_time_left = (old self).extended_minutes() + (old self).late_minutes()
    < (old @job).recipe.max_extension_minutes
  claim (@stage is :ready(_)) == (shade is :too_dark and has_time_left)

  extra_minutes = if shade is :too_dark { @next_extension() } else { 0 }
  @checks.push(ShadeCheck { cycle: @cycles.size - 1, shade, extra_minutes })
  @stage = if extra_minutes > 0 { :ready(extra_minutes) } else { :drain }
}

fn Wash.change_minutes(edit self, minutes: Minutes) {
  require @can_change_to(minutes)

  @checks[@checks.size - 1].extra_minutes = minutes
  @stage = :ready(minutes)
}

fn Wash.drain(edit self, at: Moment) {
  require @stage is :drain

  @cycles[@cycles.size - 1].drain(@job)
  @stage = if @baths_begun < @job.recipe.baths.size { :fill } else { :finished }
  end_stand(edit @stands, at)
}

fn Wash.abandon(edit self, at: Moment) {
  @stage = :abandoned
  end_stand(edit @stands, at)
}

fn dose_or_run(cycle: Cycle) -> Stage {
  if cycle.next_dose() is none { :ready(cycle.bath.minutes) } else { :dose }
}

fn end_stand(edit stands: List<Stand>, at: Moment) {
  if stands.last() is some(stand) and stand.ended is none { stands[stands.size - 1].ended = at }
}
