// Takes a load through its recipe, one step at a time. Other files can read a Wash, but can change
// it only by `apply`, so its claims hold whatever the page does.
import ./cycle { Contents, Cycle }
import ./job { Grams, Job }
import ./recipe { Allowance, Bath, Minutes, Substance }

// What the operator is being asked to do.
pub type Stage = fill | dose | ready(Minutes) | running | shade | drain | finished | abandoned

// What the operator says has been done.
pub type Action = filled | dosed(Grams) | started | stopped | judged(Shade) | drained | abandoned

// The action isn't the one that was being asked for.
pub data OutOfTurn {}

// A timed turn of the drum. `cycle` is its bath's position in `Wash.cycles`.
pub data Run { cycle: Size, minutes: Minutes, started: Moment, stopped: Moment? = none }

// How a piece from the drum compares with the approved sample.
pub type Shade = too_dark | matches | too_light

// `extra_minutes` is the extension that the check led to, or 0.
pub data ShadeCheck { cycle: Size, shade: Shade, extra_minutes: Allowance }

pub type Wash {
  pub readonly job: Job,
  pub readonly stage: Stage = :fill,
  // Every bath that has begun, added rinses included.
  pub readonly cycles: List<Cycle> = [],
  // How many of the recipe's own baths have begun.
  pub readonly baths_begun: Size = 0,
  pub readonly runs: List<Run> = [],
  pub readonly checks: List<ShadeCheck> = [],
}
  // No bath began while the cloth was over one of its limits.
  claim every cycle in @cycles {
    every limit in cycle.bath.limits { not cycle.before.residue.exceeds(limit, @job.kg) }
  }
  // Each bath began with just the water and the residue that the one before it left.
  claim @cycles.is_empty() or @cycles[0].before == Contents.dry()
  claim every i in 1..@cycles.size {
    @cycles[i].before == @cycles[i - 1].after
      and @cycles[i].before.liters == @job.held_liters(@cycles[i - 1].bath)
  }
  // That water counts toward the fill.
  claim every cycle in @cycles {
    cycle.before.liters + cycle.fresh_liters == @job.bath_liters(cycle.bath)
  }
  // No fill is empty or negative, and none overflows the machine.
  claim every cycle in @cycles {
    cycle.fresh_liters > 0 and cycle.before.liters + cycle.fresh_liters <= @job.machine.max_liters
  }
  // Apart from the added rinses, the baths are the recipe's, in order and with none left out.
  claim @baths_begun <= @job.recipe.baths.size
  claim recipe_baths(@cycles) == @job.recipe.baths[..@baths_begun]
  claim if @stage is :finished { @baths_begun == @job.recipe.baths.size }
  // The extensions together are within the recipe's maximum.
  claim @checks.sum(check => check.extra_minutes) <= @job.recipe.max_extension_minutes
  // Nor is there any other way to be told to run the drum for longer.
  claim @runs.sum(run => run.minutes) + minutes_to_start(@stage, @cycles)
    <= @cycles.sum(cycle => cycle.bath.minutes) + @checks.sum(check => check.extra_minutes)
  // The steps below rely on these.
  claim @job.misfit() is none
  claim if @stage is :fill and @cycles.last() is some(last) {
    last.after.liters == @job.held_liters(last.bath)
  }

spec fn recipe_baths(cycles: [Cycle]) -> [Bath] {
  cycles.filter(cycle => not cycle.is_added_rinse).map(cycle => cycle.bath)
}

spec fn minutes_to_start(stage: Stage, cycles: [Cycle]) -> Int {
  match stage {
    :dose => cycles.last()?.bath.minutes else 0
    :ready(minutes) => minutes
    else => 0
  }
}

pub fn Wash.new(job: Job) -> Wash {
  claim succeeds == (job.misfit() is none)

  if job.misfit() is some(misfit) { fail misfit }
  Wash { job }
}

pub fn Wash.is_over(self) -> Bool { @stage is :finished | :abandoned }

pub fn Wash.contents(self) -> Contents { @cycles.last()?.after else Contents.dry() }

// The first of the recipe's baths that hasn't begun.
pub fn Wash.next_bath(self) -> Bath? { @job.recipe.baths.get(@baths_begun) }

// The bath that the operator is working on, which at a fill is the one that's about to begin.
pub fn Wash.current(self) -> Cycle? {
  if @is_over() { return none }
  if @stage is :fill { Cycle.fill(@job, try @next_bath(), @contents()) } else { @cycles.last() }
}

// How many baths come before that one.
pub fn Wash.position(self) -> Int { @cycles.count(cycle => cycle.is_drained()) }

// Whether there's a bath in the drum, and not just wet cloth.
pub fn Wash.is_filled(self) -> Bool { @position() < @cycles.size }

pub fn Wash.extended_minutes(self) -> Int { @checks.sum(check => check.extra_minutes) }

// What a shade that's too dark would add now. The last extension is cut to what's left.
pub fn Wash.next_extension(self) -> Allowance {
  min(@job.recipe.extension_minutes, @job.recipe.max_extension_minutes - @extended_minutes())
}

pub fn Wash.apply(edit self, action: Action, at: Moment) {
  claim @job == old @job
  claim if fails { identical(self, old self) }

  // Only a dose adds residue, and only a drain takes any away.
  spec was = (old self).contents()
  spec leaves = (old @cycles).last()?.next_dose()?.leaves
  claim if action is not :dosed(_) | :drained { @contents().residue == was.residue }
  claim if succeeds and action is :dosed(grams) {
    every substance: Substance {
      @contents().residue.amount(substance) - was.residue.amount(substance)
        == if leaves == substance { grams * 1_000_000 } else { 0 }
    }
  }

  claim if succeeds and action is :drained {
    @contents().residue == was.residue.drained(@contents().liters, was.liters)
  }

  match (@stage, action) {
    (:fill, :filled) => @fill()
    (:dose, :dosed(grams)) => @dose(grams)
    (:ready(minutes), :started) => @start(minutes, at)
    (:running, :stopped) => @stop(at)
    (:shade, :judged(shade)) => @judge(shade)
    (:drain, :drained) => @drain()
    (_, :abandoned) if not @is_over() => @stage = :abandoned
    else => fail OutOfTurn {}
  }
}

fn Wash.fill(edit self) {
  require @stage is :fill

  cycle = Cycle.fill(@job, @job.recipe.baths[@baths_begun], @contents())
  if not cycle.is_added_rinse { @baths_begun += 1 }
  @stage = dose_or_run(cycle)
  @cycles.push(cycle)
}

fn Wash.dose(edit self, grams: Grams) {
  require @stage is :dose

  edit cycle = @cycles[@cycles.size - 1]
  cycle.add_dose(grams)
  @stage = dose_or_run(cycle)
}

fn dose_or_run(cycle: Cycle) -> Stage {
  if cycle.next_dose() is none { :ready(cycle.bath.minutes) } else { :dose }
}

fn Wash.start(edit self, minutes: Minutes, at: Moment) {
  require @stage == :ready(minutes)

  @runs.push(Run { cycle: @cycles.size - 1, minutes, started: at })
  @stage = :running
}

fn Wash.stop(edit self, at: Moment) {
  @runs[@runs.size - 1].stopped = at
  @stage = if @cycles[@cycles.size - 1].bath.has_shade_check { :shade } else { :drain }
}

fn Wash.judge(edit self, shade: Shade) {
  // A dark shade always gets more time while there's any left, and no other shade does.
  spec has_time_left = (old self).extended_minutes() < (old @job).recipe.max_extension_minutes
  claim (@stage is :ready(_)) == (shade is :too_dark and has_time_left)

  extra_minutes = if shade is :too_dark { @next_extension() } else { 0 }
  @checks.push(ShadeCheck { cycle: @cycles.size - 1, shade, extra_minutes })
  @stage = if extra_minutes > 0 { :ready(extra_minutes) } else { :drain }
}

fn Wash.drain(edit self) {
  @cycles[@cycles.size - 1].drain(@job)
  @stage = if @baths_begun < @job.recipe.baths.size { :fill } else { :finished }
}
