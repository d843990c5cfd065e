// The mark phase. The caller's scheduler runs the workers' turns, since a package can't keep
// threads working on shared state unless it's trusted with all of a program's rights.
import ./crew { Crew }
import ./exchange { Exchange }
import ./free_lists { Address }
import ./heap { Heap }
import ./stripes { Stripes }
import ./trail { Trail }
import ./worker { Worker }

// What all the threads read while they mark.
pub type Marking { words: [u32], stripes: Stripes, turn_size: Size }

pub fn Marking.worker_count(self) -> Int { @stripes.workers }

// Gives workers that have been checked out one turn. Turns can run at the same time, with no lock.
pub fn Marking.run_turn(self, take ready: Crew) -> Crew {
  var busy = ready
  busy.run_turn(@words, @stripes, @turn_size)
  busy
}

// Checks workers out of the exchange, runs their turns and checks them in again, until nobody is
// out and nobody is ready. Then it returns the exchange.
pub type Scheduler = fn(take Exchange, Marking) -> Exchange

// Returns the workers, whose bitmaps then have each object that a root leads to.
pub fn mark(
  edit target: Heap,
  roots: [Address],
  stripes: Stripes,
  turn_size: Size,
  schedule: Scheduler,
) -> List<Worker> {
  require turn_size > 0

  start = Exchange.new(stripes, roots, turn_size, replace(edit target.trail, Trail.new()))
  (workers, laid) = schedule(start, Marking { words: target.words, stripes, turn_size }).finish()
  target.trail = laid
  workers
}
