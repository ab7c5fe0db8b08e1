// A wash with its paperwork: whose it is, and a journal of each step and when it was taken.
import json { Json }
import ./edition { Edition, Rule }
import ./job { Job }
import ./residue
import ./wash {
  Action, OutOfTurn, Run, Stand, Wash, is_extension, is_in_turn, spec_late_minutes,
  spec_total_overrun_seconds,
}

pub data Ticket {
  number: Int,
  machine_id: Int,
  lot: Text,
  operator: Text,
  is_practice: Bool,
  loaded: Moment,
}

pub data Entry { action: Action, at: Moment }

// A bath's first dose that was taken back, as it is to correct the amount.
pub data UndoneDose { cycle: Size, dosed: Moment, undone: Moment }

pub type Batch {
  pub readonly ticket: Ticket,
  pub readonly wash: Wash,
  pub readonly journal: List<Entry> = [],
  pub readonly undone_doses: List<UndoneDose> = [],
  pub remarks: Text = "",
}
  // The wash is just what the journal leads to.
  claim replayed(@ticket, @wash.job, @wash.edition, @journal) == some(@wash)
  claim @wash.is_practice == @ticket.is_practice
  // Nothing changes a batch's ticket, load, recipe or rules, or gives back minutes that were run.
  claim every method {
    @ticket == old @ticket
      and @wash.job == old @wash.job
      and @wash.edition == old @wash.edition
      and keeps_runs(old @wash.runs, @wash.runs)
  }

// This is none if the job doesn't fit, or a step is out of turn or overflows.
spec fn replayed(ticket: Ticket, job: Job, edition: Edition, journal: [Entry]) -> Wash? {
  last = journal.last() else return unwashed(ticket, job, edition)
  before = try replayed(ticket, job, edition, journal[..journal.size - 1])
  if stepped(before, last) returns some(wash) { return wash }
  none
}

fn unwashed(ticket: Ticket, job: Job, edition: Edition) -> Wash? {
  some(Wash(job, is_practice: ticket.is_practice, edition: edition)) catch _ { none }
}

fn stepped(take wash: Wash, entry: Entry) -> Wash? {
  wash.apply(entry.action, entry.at) catch _ { return none }
  wash
}

// Each run is as it was, except that one which hadn't been stopped may have been.
spec fn keeps_runs(was: [Run], now: [Run]) -> Bool {
  every i, run in was {
    now.get(i) is some(kept) and (kept == run or Run { ..kept, stopped: none } == run)
  }
}

pub fn Batch.new(ticket: Ticket, job: Job) -> Batch {
  claim succeeds == (job.misfit() is none)
  claim if succeeds {
    result.ticket == ticket and result.wash.job == job and result.journal.is_empty()
  }

  // Only a batch that was saved under earlier rules can lack one.
  claim if succeeds {
    every rule: Rule { result.wash.edition.has(rule) }
  }

  Batch { ticket, wash: Wash(job, is_practice: ticket.is_practice) }
}

pub fn Batch.record(edit self, action: Action, at: Moment) {
  claim succeeds == is_in_turn(old @wash, action)
  claim if succeeds { @journal == old @journal + [Entry { action, at }] }
  claim @undone_doses == old @undone_doses
  claim if fails { identical(self, old self) }

  // No extension is offered that would take the jeans past the recipe's maximum.
  claim if succeeds
      and action is :judged(_) | :changed_minutes(_)
      and @wash.stage is :ready(_)
      and @wash.edition.has(:late_minutes) {
    @wash.checks.sum(check => check.extra_minutes) + spec_late_minutes(@wash)
      <= @wash.job.recipe.max_extension_minutes
  }

  // However the extra time is cut up, no extension starts that would take the jeans more than a
  // minute past it.
  claim if succeeds
      and action is :started
      and is_extension(@wash.cycles, @wash.checks)
      and @wash.edition.has(:shared_free_minute)
      and not @ticket.is_practice {
    60 * @wash.checks.sum(check => check.extra_minutes)
        + spec_total_overrun_seconds(@wash.cycles, @wash.runs)
      <= 60 * @wash.job.recipe.max_extension_minutes + 60
  }

  // The timer is set to the minutes that were prompted.
  claim if succeeds and action is :started {
    (old @wash).stage is :ready(minutes) and @seconds_left(at) == some(minutes * 60)
  }

  @wash.apply(action, at)
  @journal.push(Entry { action, at })
}

// A run can't be taken back, or its minutes could be had twice.
pub fn Batch.can_undo(self) -> Bool {
  last = @journal.last() else return false
  not @wash.is_over() and last.action is not :started | :stopped
}

pub fn Batch.undo(edit self, at: Moment) {
  claim succeeds == (old self).can_undo()
  claim never panics except [residue.Residue.add]
  claim if fails { identical(self, old self) }
  claim if succeeds {
    (old @journal).last() is some(last) and @journal + [last] == old @journal
  }

  claim @wash.runs == old @wash.runs and @remarks == old @remarks

  // The time of a stand that's taken back is kept.
  claim if (old @wash).standing() is some(stand) and @wash.standing() is none and at > stand.began {
    @undone_doses
      == old @undone_doses + [UndoneDose { cycle: stand.cycle, dosed: stand.began, undone: at }]
  } else {
    @undone_doses == old @undone_doses
  }

  // A batch that has ended is never opened again.
  claim if (old @wash).is_over() { fails }

  if not @can_undo() { fail OutOfTurn {} }

  was_standing = @wash.standing()
  var saved = @stand_in()
  saved.journal.pop()
  self = Batch.from_stand_in(saved) else panic("these steps have been taken once already")
  if was_standing is some(stand) and @wash.standing() is none and at > stand.began {
    @undone_doses.push(UndoneDose { cycle: stand.cycle, dosed: stand.began, undone: at })
  }
}

pub fn Batch.is_in(self, machine_id: Int) -> Bool {
  @ticket.machine_id == machine_id and not @wash.is_over()
}

pub fn Batch.ended(self) -> Moment? {
  if @wash.is_over() { @journal.last()?.at } else { none }
}

// This is none unless the drum is running, and negative once it should have been stopped.
pub fn Batch.seconds_left(self, now: Moment) -> Int? {
  if @wash.stage is not :running { return none }
  run = try @wash.runs.last()
  run.minutes * 60 - @wash.timer_seconds(run, now)
}

pub fn Batch.is_due(self, now: Moment) -> Bool {
  spec ms_in_minute = if @ticket.is_practice { 1000 } else { 60_000 }
  claim result
    == (@wash.stage is :running
      and @wash.runs.last() is some(run)
      and (now - run.started).ms() >= run.minutes * ms_in_minute)

  @seconds_left(now) is some(left) and left <= 0
}

// Stands go by real time, even in practice. A dose that's entered again carries on from the time
// that it had stood when it was undone.
pub fn Batch.seconds_stood(self, stand: Stand, now: Moment) -> Int {
  max(0, ((stand.ended else now) - stand.began + @time_undone(stand)).seconds())
}

pub fn Batch.time_undone(self, stand: Stand) -> Duration {
  var time = 0s
  for dose in @undone_doses {
    if stand.follows_dose and @is_entered_again(dose, stand.cycle) {
      time += dose.undone - dose.dosed
    }
  }

  time
}

// If the fill was undone too, rinses may have been put before the dose's bath since. They have no
// stands.
fn Batch.is_entered_again(self, dose: UndoneDose, cycle: Size) -> Bool {
  dose.cycle <= cycle and not @wash.stands.any(other => dose.cycle <= other.cycle < cycle)
}

pub fn Batch.is_too_long(self, stand: Stand, now: Moment) -> Bool {
  @seconds_stood(stand, now) > @wash.job.recipe.longest_stand_minutes * 60
}

pub fn Batch.is_standing_too_long(self, now: Moment) -> Bool {
  @wash.standing() is some(stand) and @is_too_long(stand, now)
}

// Whether time is passing that could call the operator.
pub fn Batch.is_timed(self) -> Bool { @wash.stage is :running or @wash.standing() is not none }

pub data SavedBatch {
  ticket: Ticket,
  job: Job,
  journal: List<Entry>,
  remarks: Text,
  // The first release saved no edition.
  edition: Edition = :first,
  undone_doses: List<UndoneDose> = [],
}

pub SavedBatch is Json { omits_defaults = true }

pub Batch is Json

// Only the steps are saved, and loading takes them again. So a saved batch that breaks a rule can't
// be loaded.
pub Batch is StandIn {
  fn stand_in(self) -> SavedBatch {
    SavedBatch {
      ticket: @ticket,
      job: @wash.job,
      journal: @journal,
      remarks: @remarks,
      edition: @wash.edition,
      undone_doses: @undone_doses,
    }
  }

  fn from_stand_in(take saved: SavedBatch) -> Batch? {
    claim (result is none)
      == (replayed(saved.ticket, saved.job, saved.edition, saved.journal) is none)
    claim if result is some(batch) {
      batch.ticket == saved.ticket
        and batch.wash.job == saved.job
        and batch.wash.edition == saved.edition
        and batch.journal == saved.journal
        and batch.undone_doses == saved.undone_doses
        and batch.remarks == saved.remarks
    }

    var batch = Batch {
      ticket: saved.ticket,
      wash: try unwashed(saved.ticket, saved.job, saved.edition),
    }

    for entry in saved.journal {
      batch.record(entry.action, entry.at) catch _ { return none }
    }

    batch.undone_doses = saved.undone_doses
    batch.remarks = saved.remarks
    batch
  }
}

// Whatever has been done to a batch, what's saved of it is enough to get it back.
pub proof fn reads_back(batch: Batch) {
  claim if batch.stand_in() returns saved {
    if Batch.from_stand_in(saved) returns loaded { loaded == some(batch) }
  }
}
