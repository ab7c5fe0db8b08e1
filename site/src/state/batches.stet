// Every batch, whether it's in a machine or done. Each step is saved as it's taken.
import storage
import ../rules/batch { Batch, Ticket }
import ../rules/job { Job }
import ../rules/wash { Action }

// A batch's key is its number.
live store = storage.records<Batch>("batches")

pub live is_loading = @store.is_loading
pub live unreadable_count = @store.unreadable.size
pub live all = @store.all.values()
pub live active = @all.filter(batch => not batch.wash.is_over())
pub live is_any_running = @active.any(batch => batch.wash.stage is :running)

// Timers are worked out from this, so they stay right through a reload or a sleeping screen.
pub var now = Clock.now()

task tick {
  run while @is_any_running

  loop {
    @now = Clock.now()
    await sleep(500ms)
  }
}

pub fn find(number: Int) -> Batch? { @store.all.get("{number}") }

pub fn in_machine(machine_id: Int) -> Batch? {
  @active.first_where(batch => batch.ticket.machine_id == machine_id)
}

// A record that can't be read keeps its number, so that it isn't written over.
pub fn next_number() -> Int {
  taken = (@store.all.keys() + @store.unreadable).filter_map(key => key.to_int())
  (taken.max() else 0) + 1
}

pub fn start(ticket: Ticket, job: Job) { @store.set("{ticket.number}", Batch(ticket, job)) }

pub fn set_remarks(number: Int, remarks: Str) {
  @store.change("{number}", batch => batch.remarks = remarks)
}

pub fn take_step(seen: Batch, step: Action) { move(seen, :forward(step)) }

pub fn undo(seen: Batch) { move(seen, :back) }

type Move = forward(Action) | back

// `seen` is the batch as the operator saw it. If another tab has moved it on since, the move is
// dropped, as it may not be the one that's wanted now.
action move(seen: Batch, direction: Move) {
  skip if running

  at = Clock.now()
  @now = at
  @store.change("{seen.ticket.number}", batch => {
    if batch.journal != seen.journal { return }
    match direction {
      :forward(step) => batch.record(step, at)
      :back => batch.undo()
    }
  })

  // The next step's button appears under the same finger, so a double tap has to count as one.
  await sleep(500ms)
}
