// Judges whether there's enough work to be worth sharing.
//
// The number of objects that are waiting doesn't settle that. A hundred lists in order of address
// give each worker long turns, while in a hundred scattered ones a turn only takes a step or two,
// and checking out takes longer than that. So this goes by what recent turns have got done. If it's
// too little, threads are held back until one of them can take over all the workers. After that
// takeover, sharing gets another try.
//
// Long turns don't settle it either. In a list of large nodes each one is a long turn, but only one
// can go on at a time, and it leaves a short turn for every worker that it sent a reference to. So
// a long turn does little to make up for short ones unless other work went on beside it.
//
// Work is counted in objects and fields, and the costs were measured with bench/lists.stet and
// bench/kinds.stet.
import ./stripes { WorkerCount }

// What it costs to check a worker out and in, and to send a batch.
const check_out_cost = 256
const batch_cost = 16

// With few workers, a thread also has to wait for its mail. This is divided among the others.
const waiting_cost = 1024

// No turn counts as costing more than this.
const max_cost = 1024

// A turn gains as much as the others did while it was out, up to a limit. This many of their fields
// count as one, since a large object's take far less time than the costs above suppose.
const max_gain = 2048
const quick_fields = 8

// It also gains a little of its own work, since a worker follows a list in order of address faster
// than a takeover does. That covers the short turn at the end of a stripe.
const lone_divisor = 32

// Sharing is given up when turns have cost this much more than they did.
const max_shortfall = 8192

// With more than this many objects waiting for each worker, the next turns will be long enough.
const max_waiting_each = 512

// A takeover keeps a long array to itself unless it has more slices than there are workers, or than
// this.
const max_slices_kept = 64

pub type Pace {
  pub readonly workers: WorkerCount,
  turn_size: Size,  // A small one lowers the limits above, so that a full turn always pays.
  shortfall: Size = 0,
  taken_over: Int = 0,   // The work that takeovers have done, less what's been shared since.
  shared_work: Int = 0,  // What single workers have done, with quick fields as above.
}

// What one worker did between being checked out and in.
pub data Turn {
  shared_before: Int,  // The pace's `shared_work` as it went out.
  work: Int = 0,
  objects: Int = 0,
  batches: Int = 0,
}

// How far a thread that has all the workers may go in one turn.
pub data Limits {
  work: Int,
  max_waiting: Int,  // With more objects waiting, it gives the workers back to be shared.
  max_singly: Int,   // With more, it scans them in groups, and not along the trail.
  max_fields: Int,   // An object with more is shared out as a long array.
}

pub fn Pace.new(workers: WorkerCount, turn_size: Size) -> Pace {
  claim not result.turns_are_short()

  Pace { workers, turn_size }
}

pub fn Pace.turns_are_short(self) -> Bool { @shortfall > @patience() }

pub fn Pace.is_too_little(self, waiting: Int) -> Bool {
  @turns_are_short() and waiting <= @max_waiting()
}

// With no more than this many objects waiting, trading them would take longer than scanning them.
pub fn Pace.narrow_limit(self) -> Int { min(64, @turn_size / 8) }

pub fn Pace.start_turn(self) -> Turn { Turn { shared_before: @shared_work } }

pub fn Pace.note_turn(edit self, turn: Turn) {
  // A long turn never leads to threads being held back.
  claim if turn.work >= 1024 and @turns_are_short() { (old self).turns_are_short() }

  Turn { shared_before, work, objects, batches } = turn
  meanwhile = @shared_work - shared_before
  overhead = max(check_out_cost, waiting_cost / max(@workers - 1, 1)) + batch_cost * batches
  cost = min(overhead, min(max_cost, @turn_size / 8))
  counted = min(work, 2 * objects + work / quick_fields)
  gain = (meanwhile + counted / lone_divisor).clamp(0, max_gain)
  @add_shortfall(max(cost - work, -gain))
  @taken_over = max(@taken_over - counted, 0)
  @shared_work += counted
}

// Checking in looks at every worker's batch for every other, so many workers need a longer turn.
pub fn Pace.narrow_turn(self) -> Limits {
  max_waiting = 2 * @narrow_limit()
  Limits {
    work: @turn_size * (1 + @workers / 64),
    max_waiting,
    max_singly: max_waiting,
    max_fields: @turn_size,
  }
}

// Notes what one thread did with all the workers, when that wasn't a takeover. The other threads
// have to be woken after it, and checking in looks at every worker's batch for every other.
pub fn Pace.note_narrow_turn(edit self, work: Int) {
  cost = (check_out_cost + waiting_cost + @workers * @workers) * @patience() / max_shortfall
  @add_shortfall(max(cost - work, 0))
}

// Long turns earn no credit for later. And the shortfall may pass the limit, so that one fair turn
// doesn't send the workers out again just as they're all coming back. A scheduler may have them all
// out before any is back, so it has room for a short turn from each as well.
fn Pace.add_shortfall(edit self, amount: Int) {
  most = 2 * @patience() + @workers * min(check_out_cost, @turn_size / 8)
  @shortfall = (@shortfall + amount).clamp(0, most)
}

// A takeover has to outweigh the next try at sharing, which may give each waiting object a turn. A
// try also moves the mark bits between cores, so takeovers double in length while the tries fail.
pub fn Pace.takeover(self, waiting: Int) -> Limits {
  Limits {
    work: 16 * (@patience() + waiting) + @taken_over,
    max_waiting: 2 * @max_waiting(),
    max_singly: @narrow_limit(),
    max_fields: @turn_size * min(@workers, max_slices_kept),
  }
}

pub fn Pace.note_takeover(edit self, work: Int) {
  claim not @turns_are_short()

  @shortfall = 0
  @taken_over += work
}

fn Pace.patience(self) -> Int { min(max_shortfall, @turn_size) }

fn Pace.max_waiting(self) -> Int { @workers * min(max_waiting_each, @turn_size / 8) }
