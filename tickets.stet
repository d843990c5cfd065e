// Catches a scheduler that checks a worker in to the wrong exchange.
//
// Two collections of the same heap differ once their turns fall differently. So each crew gets a
// ticket that covers the comings and goings so far, and a copy is kept for each of its workers.
import ./fingerprint { Fingerprint }

pub type Tickets {
  history: Fingerprint,
  pub readonly issued: List<Fingerprint>,  // The one that each worker last went out with.
}

pub fn Tickets.new(collection: Fingerprint, workers: Size) -> Tickets {
  Tickets { history: collection, issued: List.filled(workers, collection) }
}

// Returns the ticket for a worker that goes out alone.
pub fn Tickets.issue(edit self, number: Size) -> Fingerprint {
  @history.note(u32(number), 0)
  @issued[number] = @history
  @history
}

// Returns the ticket for all the workers, who go out together because this one was ready.
pub fn Tickets.issue_to_all(edit self, ready: Size) -> Fingerprint {
  ticket = @issue(ready)
  @issued.fill(ticket)
  ticket
}

pub fn Tickets.admits(self, number: Size, ticket: Fingerprint) -> Bool {
  @issued.get(number) == ticket
}

// Notes that a worker is back, and how many turns it has had in all.
pub fn Tickets.note_return(edit self, number: Size, turns: Int) {
  @history.note(u32(number), u32.wrap(turns + 1))
}
