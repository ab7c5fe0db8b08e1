// When a new batch may join those that there are.
import ./batch { Batch, Ticket }
import ./job { Job }

pub type Clash = machine_is_busy | number_is_taken

// `taken` has numbers as they're written in storage.
pub fn next_number(taken: [Text]) -> Int {
  claim not taken.has("{result}")

  var highest = 0
  for done, key in taken {
    invariant every earlier in taken[..done] { (earlier.to_int() else 0) <= highest }

    highest = max(highest, key.to_int() else 0)
  }

  highest + 1
}

// `batches` has each batch under its number, and `unreadable` has the numbers of any others.
pub fn admit(batches: Map<Text, Batch>, unreadable: [Text], ticket: Ticket, job: Job) -> Batch {
  spec is_new = not batches.has("{ticket.number}") and not unreadable.has("{ticket.number}")
  spec is_free = every _, other in batches {
    other.ticket.machine_id != ticket.machine_id or other.wash.stage is :finished | :abandoned
  }

  claim succeeds == (is_new and is_free and job.misfit() is none)
  claim if succeeds { result.ticket == ticket and result.wash.job == job }

  key = "{ticket.number}"
  if batches.has(key) or unreadable.has(key) { fail Clash.number_is_taken }
  if batches.any((_, other) => other.is_in(ticket.machine_id)) { fail Clash.machine_is_busy }
  Batch(ticket, job)
}
