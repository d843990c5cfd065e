// Judges whether there's enough work to be worth sharing, and says how far a thread may go with all
// the workers when there isn't.
//
// The number of objects that are waiting doesn't settle that. A hundred lists in order of address
// give each worker long turns, while in a hundred scattered ones a turn only takes a step or two.
// So the pace keeps an account of the turns, in units of work, each of which is one object or field
// that's scanned. This file follows the account in order:
// 1. A turn has a cost, for being checked out and in and for passing its mail on.
// 2. Its gain is its work less its cost, but it can gain little more than the others did beside it.
// 3. Losses add up to a shortfall, and gains pay that off. When it's too large, turns are short.
// 4. One thread then takes over all the workers. That clears the shortfall, so sharing is tried
//    again afterward.
//
// The numbers were measured with bench/lists.stet and bench/kinds.stet.
import ./stripes { WorkerCount }

pub type Pace {
  pub readonly workers: WorkerCount,
  turn_size: Size,
  shortfall: Size = 0,
  shared_work: Int = 0,  // The weighted work of all the single workers' turns so far.
  taken_over: Int = 0,   // The work that takeovers have done, less what's been shared since.
}

// What one worker did between being checked out and in.
pub data Turn {
  shared_before: Int,  // The pace's `shared_work` as it went out.
  work: Int = 0,
  objects: Int = 0,
  batches: Int = 0,
}

// How far a thread that has all the workers may go in one turn.
pub data Limits {
  work: Int,
  max_waiting: Int,  // With more objects waiting, it gives the workers back to be shared.
  max_singly: Int,   // With more, it scans them in groups, and not along the trail.
  max_fields: Int,   // An object with more is shared out as a long array.
} where max_singly <= max_waiting

pub fn Pace.new(workers: WorkerCount, turn_size: Size) -> Pace {
  claim not result.turns_are_short()

  Pace { workers, turn_size }
}

// A caller may make turns so small that even a full one would be judged short, or left to one
// thread. So a cost, or a number of objects that counts as few, is at most an eighth of a turn.
const parts_of_turn = 8

fn Pace.small_beside_turn(self, amount: Int) -> Int { min(amount, @turn_size / parts_of_turn) }

// 1. What a turn costs

const check_out_cost = 256
const batch_cost = 16
const waiting_cost = 1024  // A thread that has no other worker to run has to wait for mail.
const max_cost = 1024

// The more other workers there are, the less waiting there is, until checking out costs more.
fn Pace.cost_of(self, turn: Turn) -> Int {
  going_out = max(check_out_cost, waiting_cost / max(@workers - 1, 1))
  @small_beside_turn(min(going_out + batch_cost * turn.batches, max_cost))
}

// The other threads have to be woken after a narrow turn, and checking in looks at every worker's
// batch for every other. That shrinks along with the tolerance, when turns are small.
fn Pace.cost_of_narrow_turn(self) -> Int {
  (check_out_cost + waiting_cost + @workers * @workers) * @tolerance() / max_tolerance
}

// 2. What a turn gains

// The costs are in the time that a small object takes, such as a list's node, which is two units:
// itself and one field. A large object's other fields lie side by side, and are eight times as
// quick.
const small_object_work = 2
const quick_fields = 8

fn Turn.weighted_work(self) -> Int {
  min(@work, small_object_work * @objects + @work / quick_fields)
}

// In a list of large nodes each node is a long turn, but only one can go on at a time, and it
// leaves a short turn for every worker that it refers to. So a turn gains no more than the others
// did meanwhile, plus one part in 32 of its own work. That part is because a worker follows a list
// in order of address faster than a takeover does, and it covers the short turn at a stripe's end.
const lone_divisor = 32
const max_gain = 2048

// This is negative for a turn that cost more than it did.
fn Pace.gain_of(self, turn: Turn) -> Int {
  meanwhile = @shared_work - turn.shared_before
  most = (meanwhile + turn.weighted_work() / lone_divisor).clamp(0, max_gain)
  min(turn.work - @cost_of(turn), most)
}

// 3. The shortfall

const max_tolerance = 8192

// Sharing is given up when the shortfall passes this.
fn Pace.tolerance(self) -> Int { min(max_tolerance, @turn_size) }

pub fn Pace.turns_are_short(self) -> Bool { @shortfall > @tolerance() }

pub fn Pace.start_turn(self) -> Turn { Turn { shared_before: @shared_work } }

pub fn Pace.note_turn(edit self, turn: Turn) {
  // A long turn never leads to threads being held back.
  claim if turn.work >= 1024 and @turns_are_short() { (old self).turns_are_short() }

  @add_gain(@gain_of(turn))
  @shared_work += turn.weighted_work()
  @taken_over = max(@taken_over - turn.weighted_work(), 0)
}

// Nothing runs beside a narrow turn, so it can only lose.
pub fn Pace.note_narrow_turn(edit self, work: Int) {
  @add_gain(min(work - @cost_of_narrow_turn(), 0))
}

pub fn Pace.note_takeover(edit self, work: Int) {
  claim not @turns_are_short()

  @shortfall = 0
  @taken_over += work
}

// Gains aren't saved for later. And the shortfall may reach twice the tolerance, so that one fair
// turn doesn't send the workers out again just as they're all coming back. A scheduler may have
// them all out before any is back, so it has room for a short turn from each as well.
fn Pace.add_gain(edit self, gain: Int) {
  most = 2 * @tolerance() + @workers * @small_beside_turn(check_out_cost)
  @shortfall = (@shortfall - gain).clamp(0, most)
}

// 4. When one thread has all the workers
//
// That's a narrow turn if only a few objects are waiting, or a takeover if turns are short. Either
// goes on until twice as many are waiting as it could start with, so that it doesn't end at once.

// Trading this many objects would take longer than scanning them, whatever turns have been like.
const max_narrow = 64

// With more than this many objects waiting for each worker, the next turns will be long enough.
const max_waiting_each = 512

// Checking in many workers is slow, so a narrow turn has a turn's more work for each this many.
const workers_per_extra_turn = 64

// A try at sharing that fails loses the tolerance, and may give each waiting object a turn. A
// takeover does this many times that much work, so that the tries take a small part of the time.
const work_per_try = 16

// A takeover keeps a long array to itself unless it has more slices than there are workers, or than
// this.
const max_slices_kept = 64

pub fn Pace.narrow_limit(self) -> Int { @small_beside_turn(max_narrow) }

fn Pace.takeover_limit(self) -> Int { @workers * @small_beside_turn(max_waiting_each) }

pub fn Pace.is_too_little(self, waiting: Int) -> Bool {
  @turns_are_short() and waiting <= @takeover_limit()
}

pub fn Pace.narrow_turn(self) -> Limits {
  max_waiting = 2 * @narrow_limit()
  Limits {
    work: @turn_size * (1 + @workers / workers_per_extra_turn),
    max_waiting,
    max_singly: max_waiting,
    max_fields: @turn_size,
  }
}

// A try at sharing also moves the mark bits between cores. So each takeover is longer by what the
// earlier ones did, and they double in length while the tries fail.
pub fn Pace.takeover(self, waiting: Int) -> Limits {
  Limits {
    work: work_per_try * (@tolerance() + waiting) + @taken_over,
    max_waiting: 2 * @takeover_limit(),
    max_singly: @narrow_limit(),
    max_fields: @turn_size * min(@workers, max_slices_kept),
  }
}
