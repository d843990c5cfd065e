// The mark phase. The caller's scheduler runs the workers' turns, since a package can't keep
// threads working on shared state unless it's trusted with all of a program's rights.
import ./crew { Crew }
import ./exchange { Exchange }
import ./fingerprint { Fingerprint }
import ./free_lists { Address }
import ./heap { Heap }
import ./stripes { Stripes }
import ./trail { Trail }
import ./worker { Worker }

// What all the threads read while they mark.
pub type Marking {
  internal readonly words: [u32],
  internal readonly stripes: Stripes,
  turn_size: Size,
  collection: Fingerprint,
}

pub fn Marking.worker_count(self) -> Int { @stripes.workers }

// Gives workers that have been checked out one turn. Turns can run at the same time, with no lock.
pub fn Marking.run_turn(self, take ready: Crew) -> Crew {
  claim ready.collection == @collection

  if ready.collection != @collection { panic("a worker was run by another collection") }
  var busy = ready
  busy.run_turn(@words, @stripes, @turn_size)
  busy
}

// Checks workers out of the exchange, runs their turns and checks them in again, until nobody is
// out and nobody is ready. Then it returns the exchange.
pub type Scheduler = fn(take Exchange, Marking) -> Exchange

// Returns the workers, whose bitmaps then have each object that a root or a pin leads to.
pub fn mark(
  edit target: Heap,
  roots: [Address],
  stripes: Stripes,
  turn_size: Size,
  schedule: Scheduler,
  pins: [Address] = [],
) -> List<Worker> {
  require turn_size > 0

  collection = identify(target, roots, pins, stripes, turn_size)
  known = replace(edit target.trail, Trail.new())
  start = Exchange.new(stripes, roots, turn_size, known, collection, pins)
  end = schedule(start, Marking { words: target.words, stripes, turn_size, collection })
  if end.collection != collection {
    panic("the scheduler returned another collection's exchange")
  }

  (workers, laid) = end.finish()
  target.trail = laid
  workers
}

// Covers all that decides what a turn does, apart from the order of the turns before it.
fn identify(
  target: Heap,
  roots: [Address],
  pins: [Address],
  stripes: Stripes,
  turn_size: Size,
) -> Fingerprint {
  var collection = target.history
  collection.note(stripes.heap_size, u32.wrap(roots.size))
  collection.note(u32(stripes.bits), u32(stripes.workers))
  collection.note(u32(turn_size >> 32), u32.wrap(turn_size))
  for root in roots { collection.note(0, root) }
  for pin in pins { collection.note(1, pin) }
  collection
}
