// Judges whether there's enough work to be worth sharing.
//
// The number of objects that are waiting doesn't settle that. A hundred lists in order of address
// give each worker long turns, while in a hundred scattered ones a turn only takes a step or two,
// and checking out takes longer than that. So this goes by what recent turns have got done. If it's
// too little, threads are held back until one of them can take over all the workers. After that
// takeover, sharing gets another try.
//
// Work is counted in objects and fields, and the costs were measured with bench/lists.stet.
import ./stripes { WorkerCount }

// What it costs to check a worker out and in, and to send a batch.
const check_out_cost = 256
const batch_cost = 16

// With few workers, a thread also has to wait for its mail. This is divided among the others.
const waiting_cost = 1024

// No turn counts as costing more than this.
const max_cost = 1024

// Sharing is given up when turns have cost this much more than they did.
const max_shortfall = 8192

// With more than this many objects waiting for each worker, the next turns will be long enough.
const max_waiting_each = 512

pub type Pace {
  pub readonly workers: WorkerCount,
  turn_size: Size,  // A small one lowers the limits above, so that a full turn always pays.
  shortfall: Size = 0,
  taken_over: Int = 0,  // The work that takeovers have done, less what's been shared since.
}

// A takeover's turn ends when it has done this much work, or has more objects waiting than this.
pub data Takeover { work: Int, max_waiting: Int }

pub fn Pace.new(workers: WorkerCount, turn_size: Size) -> Pace {
  claim not result.turns_are_short()

  Pace { workers, turn_size }
}

pub fn Pace.turns_are_short(self) -> Bool { @shortfall > @patience() }

pub fn Pace.is_too_little(self, waiting: Int) -> Bool {
  @turns_are_short() and waiting <= @max_waiting()
}

// Notes what one worker did between being checked out and in.
pub fn Pace.note_turn(edit self, work: Int, batches: Int) {
  // A long turn never leads to threads being held back.
  claim if work >= 1024 and @turns_are_short() { (old self).turns_are_short() }

  overhead = max(check_out_cost, waiting_cost / max(@workers - 1, 1)) + batch_cost * batches
  cost = min(overhead, min(max_cost, @turn_size / 8))

  // Long turns earn no credit for later. And the shortfall may pass the limit, so that one fair
  // turn doesn't send the workers out again just as they're all coming back.
  @shortfall = (@shortfall + cost - work).clamp(0, 2 * @patience())
  @taken_over = max(@taken_over - work, 0)
}

// A takeover has to outweigh the next try at sharing, which may give each waiting object a turn. A
// try also moves the mark bits between cores, so takeovers double in length while the tries fail.
pub fn Pace.takeover(self, waiting: Int) -> Takeover {
  Takeover { work: 16 * (@patience() + waiting) + @taken_over, max_waiting: 2 * @max_waiting() }
}

pub fn Pace.note_takeover(edit self, work: Int) {
  claim not @turns_are_short()

  @shortfall = 0
  @taken_over += work
}

fn Pace.patience(self) -> Int { min(max_shortfall, @turn_size) }

fn Pace.max_waiting(self) -> Int { @workers * min(max_waiting_each, @turn_size / 8) }
