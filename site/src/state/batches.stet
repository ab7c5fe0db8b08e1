// Every batch, whether it's in a machine or done. Each step is saved as it's taken.
import storage
import ../rules/batch { Batch, Ticket }
import ../rules/job { Job }

// A batch's key is its number.
live store = storage.records<Batch>("batches")

pub live is_loading = @store.is_loading
pub live all = @store.all.values()
pub live active = @all.filter(batch => not batch.wash.is_over())

pub fn find(number: Int) -> Batch? { @store.all.get("{number}") }

pub fn in_machine(machine_id: Int) -> Batch? {
  @active.first_where(batch => batch.ticket.machine_id == machine_id)
}

// A record that can't be read keeps its number, so that it isn't written over.
pub fn next_number() -> Int {
  taken = (@store.all.keys() + @store.unreadable).filter_map(key => key.to_int())
  (taken.max() else 0) + 1
}

pub fn start(ticket: Ticket, job: Job) { @store.set("{ticket.number}", Batch(ticket, job)) }
