// A wash with its paperwork: whose it is, and a journal of each step and when it was taken.
import json { Json }
import ./job { Job }
import ./wash { Action, OutOfTurn, Run, Wash }

pub data Ticket {
  number: Int,
  machine_id: Int,
  lot: Text,
  operator: Text,
  is_practice: Bool,
  loaded: Moment,
}

pub data Entry { action: Action, at: Moment }

pub type Batch {
  pub readonly ticket: Ticket,
  pub readonly wash: Wash,
  pub readonly journal: List<Entry> = [],
  pub remarks: Text = "",
}

pub fn Batch.new(ticket: Ticket, job: Job) -> Batch { Batch { ticket, wash: Wash(job) } }

pub fn Batch.record(edit self, action: Action, at: Moment) {
  @wash.apply(action, at)
  @journal.push(Entry { action, at })
}

// A run can't be taken back, or its minutes could be had twice.
pub fn Batch.can_undo(self) -> Bool {
  last = @journal.last() else return false
  not @wash.is_over() and last.action is not :started | :stopped
}

pub fn Batch.undo(edit self) {
  if not @can_undo() { fail OutOfTurn {} }

  var saved = @stand_in()
  saved.journal.pop()
  self = Batch.from_stand_in(saved) else panic("these steps have been taken once already")
}

pub fn Batch.ended(self) -> Moment? {
  if @wash.is_over() { @journal.last()?.at } else { none }
}

// In a practice batch, each second counts as a minute.
pub fn Batch.seconds_in(self, time: Duration) -> Int {
  time.ms() * (if @ticket.is_practice { 60 } else { 1 }) / 1000
}

pub fn Batch.seconds_run(self, run: Run, now: Moment) -> Int {
  // The device's clock may have been set back.
  max(0, @seconds_in((run.stopped else now) - run.started))
}

// This is none unless the drum is running, and negative once it should have been stopped.
pub fn Batch.seconds_left(self, now: Moment) -> Int? {
  if @wash.stage is not :running { return none }
  run = try @wash.runs.last()
  run.minutes * 60 - @seconds_run(run, now)
}

pub fn Batch.is_due(self, now: Moment) -> Bool { @seconds_left(now) is some(left) and left <= 0 }

pub data SavedBatch { ticket: Ticket, job: Job, journal: List<Entry>, remarks: Text }

pub Batch is Json

// Only the steps are saved, and loading takes them again. So a saved batch that breaks a rule can't
// be loaded.
pub Batch is StandIn {
  fn stand_in(self) -> SavedBatch {
    SavedBatch { ticket: @ticket, job: @wash.job, journal: @journal, remarks: @remarks }
  }

  fn from_stand_in(take saved: SavedBatch) -> Batch? {
    var batch = Batch(saved.ticket, saved.job) catch _ { return none }
    for entry in saved.journal {
      batch.record(entry.action, entry.at) catch _ { return none }
    }

    batch.remarks = saved.remarks
    batch
  }
}
