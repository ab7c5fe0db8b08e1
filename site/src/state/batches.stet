// Every batch, whether it's in a machine or done. Each step is saved as it's taken.
import browser
import storage
import ../rules/batch { Batch, Ticket }
import ../rules/intake
import ../rules/job { Job }
import ../rules/wash { Action }
import ./timing

// A batch's key is its number.
live store = storage.records<Batch>("batches")

pub live is_unavailable = @store.is_unavailable
pub live may_be_missing = @store.is_loading or @is_unavailable
pub live unreadable_count = @store.unreadable.size
pub live all = @store.all.values()
pub live active = @all.filter(batch => not batch.wash.is_over())
pub live is_any_timed = @active.any(batch => batch.is_timed())

// Page tests check this after every event, whichever screen it came from.
tested claim @active.all(batch => @active.count(other => other.is_in(batch.ticket.machine_id)) == 1)

// A tab whose save has failed keeps its own copy of the batch, and will write it over whatever is
// there. So it holds this lock until it has saved or is closed, and other tabs change nothing.
const unsaved_lock = "unsaved batches"

pub var is_unsaved_elsewhere = false

task save_again {
  run while @store.has_failed

  if not navigator.supports("locks") { return }
  _ = await navigator.locks.request(unsaved_lock, _ => {
    while @store.has_failed {
      // Any save includes the changes that are waiting.
      if @store.all.keys().last() is some(key) {
        @store.change(key, _ => {})
      }

      await sleep(2s)
    }
  })
}

task watch_other_tabs {
  run while not @store.has_failed

  while navigator.supports("locks") {
    await sleep(500ms)
    locks = await navigator.locks.query() catch _ { continue }
    @is_unsaved_elsewhere = (locks.held else []).any(lock => lock.name == unsaved_lock)
  }
}

pub live now = timing.now

task tick {
  run while @is_any_timed

  await timing.keep_time()
}

pub fn find(number: Int) -> Batch? { @store.all.get("{number}") }

pub fn in_machine(machine_id: Int) -> Batch? {
  @active.first_where(batch => batch.is_in(machine_id))
}

// The browser won't read or write, so there's no telling which numbers and machines are free.
pub data NoStorage {}

// Returns the new batch's number.
pub fn start(job: Job, machine_id: Int, lot: Str, operator: Str, is_practice: Bool) -> Int {
  // No batch that this tab knows of has that number, or is in that machine.
  claim if succeeds { not (old @store.all).has("{result}") }
  claim if succeeds {
    every _, other in old @store.all {
      other.ticket.machine_id != machine_id or other.wash.stage is :finished | :abandoned
    }
  }

  if @may_be_missing or @is_unsaved_elsewhere { fail NoStorage {} }

  number = reserve_number()
  ticket = Ticket { number, machine_id, lot, operator, is_practice, loaded: Clock.now() }
  @store.set("{number}", intake.admit(@store.all, @store.unreadable, ticket, job))
  number
}

const last_number_key = "last_batch_number"

// Other tabs don't see a batch until it's on disk, and its save may be slow or fail. They see this
// at once, so they don't give its number to another batch meanwhile.
fn reserve_number() -> Int {
  last = Storage.get(:local, last_number_key)
  number = intake.next_number(@store.all.keys() + @store.unreadable + [last else "0"])
  if not Storage.set_if_unchanged(:local, last_number_key, last, "{number}") { fail NoStorage {} }
  number
}

pub fn set_remarks(number: Int, remarks: Str) {
  if @is_unsaved_elsewhere { return }
  @store.change("{number}", batch => batch.remarks = remarks)
}

pub fn take_step(seen: Batch, step: Action) { move(seen, :forward(step)) }

pub fn undo(seen: Batch) { move(seen, :back) }

// Two presses within this time count as one.
pub const double_press = 500ms

type Move = forward(Action) | back

// `seen` is the batch as the operator saw it. If another tab has moved it on since, the move is
// dropped, as it may not be the one that's wanted now.
action move(seen: Batch, direction: Move) {
  skip if running

  if @is_unsaved_elsewhere { return }

  at = timing.time_for(if direction is :back { :undo } else { :step }, @is_any_timed)
  @store.change("{seen.ticket.number}", batch => {
    if batch.journal != seen.journal { return }
    match direction {
      :forward(step) => batch.record(step, at)
      :back => batch.undo(at)
    }
  })

  // The next step's button appears under the same finger, so a double tap has to count as one.
  await sleep(double_press)
}
