// Where workers trade batches and share out long arrays, and where they rest between turns. This is
// the only state that threads share while marking, and they use it under one lock.
//
// A worker is moved out for each turn, so no two threads can have the same one. When it comes back,
// all of its batches are posted, full or not. So a batch can only be half filled while its worker
// is out, and one look under the lock shows whether marking has finished.
//
// If most references lead to one worker's stripes, the others send them faster than it can mark
// them. So once there's too much mail, a worker only goes out if it will use up more than it sends.
part proofs/exchange

import ./crew { Crew }
import ./fingerprint { Fingerprint }
import ./free_lists { Address }
import ./heap { Span }
import ./ledger { balance, in_spans, total_balance }
import ./mail { Mail, is_posted, size_of, size_of_mail }
import ./pace { Pace, Takeover }
import ./references { Reference, null }
import ./routing { Batch }
import ./slicing { cut_slice, is_cut_from }
import ./stripes { Stripes }
import ./tickets { Tickets }
import ./trail { Tracker, Trail }
import ./worker { Worker }

// A worker with this many turns' worth of mail is busy, and takes no slice. It then scans a turn's
// worth of objects and perhaps one more, so it sends fewer references than it took, unless turns
// are too small for a whole group of objects.
const busy_turns = 2

// The exchange is crowded when the mail, with what workers have carried out, comes to this many
// turns' worth. That's more than `busy_turns` for each of 256 workers, so one of them is then busy,
// or is out.
const crowded_turns = 768

pub unique type Exchange {
  resting: List<Worker?>,  // A worker's place is empty while it's out on a turn.
  mail: Mail,
  long_arrays: List<Span> = [],  // The fields of each that haven't been handed out yet.
  queued: Int = 0,  // The objects that resting workers have marked, and have yet to scan.
  // The references that each worker took out with it, and a turn's worth for those that it will
  // send.
  carried: List<Int>,
  turn_size: Size where it > 0,
  next_to_ask: Size = 0,
  pace: Pace,
  tracker: Tracker?,  // It goes out when all the workers do.
  internal readonly collection: Fingerprint,
  tickets: Tickets,
}
  claim @resting.size > 0 and @mail.boxes.size == @resting.size and @pace.workers == @resting.size
  claim @next_to_ask <= @resting.size and @queued == queued_by(@resting)
  claim @carried.size == @resting.size
    and every number, load in @carried { @resting[number] is none or load == 0 }

  // A resting worker is in its own place, and holds nothing that's meant for another.
  claim every number, place in @resting {
    if place is some(resting) { resting.number == number and holds_no_mail(resting) }
  }

spec fn queued_by(resting: [Worker?]) -> Int { resting.sum(place => place?.unscanned.size else 0) }

// Whether a worker has no batch, whole or half filled, and no part of a long array.
spec fn holds_no_mail(holder: Worker) -> Bool {
  holder.inbox.size == 0
    and holder.slice is none
    and holder.long_arrays.size == 0
    and every batch in holder.outboxes { batch.size == 0 }
}

// Whether a worker is resting, though it has objects to scan or mail, or could help with an array.
spec fn could_work(number: Int, exchange: Exchange) -> Bool {
  exchange.resting[number] is some(resting)
    and resting.unscanned.size + exchange.mail.boxes[number].size + exchange.long_arrays.size > 0
}

// Whether recent turns have been short, and all that's waiting is a few objects for each worker.
spec fn has_little_to_share(exchange: Exchange) -> Bool {
  exchange.pace.turns_are_short()
    and exchange.long_arrays.size == 0
    and queued_by(exchange.resting) + size_of_mail(exchange.mail.boxes)
      <= 512 * exchange.resting.size
}

// The references that are in the mailboxes, or are counted against the workers that are out.
spec fn backlog_of(exchange: Exchange) -> Int {
  size_of_mail(exchange.mail.boxes) + exchange.carried.sum()
}

spec fn is_crowded(exchange: Exchange) -> Bool { backlog_of(exchange) >= 768 * exchange.turn_size }

spec fn is_idle(exchange: Exchange) -> Bool {
  every number in 0..exchange.resting.size { not could_work(number, exchange) }
}

// Work is never left waiting while the worker that could do it rests, unless another worker is out,
// and there's either too much mail or too little to share. There's never too little while part of
// a long array is waiting.
spec fn may_turn_away(exchange: Exchange) -> Bool {
  is_idle(exchange)
    or (exchange.resting.any(place => place is none)
      and (is_crowded(exchange) or has_little_to_share(exchange)))
}

spec fn has_same_progress(a: Worker, b: Worker) -> Bool {
  a.marks == b.marks and a.unscanned == b.unscanned
}

spec fn has_left(member: Worker, before: Exchange, after: Exchange) -> Bool {
  member.number < before.resting.size
    and member.inbox == before.mail.boxes[member.number]
    and before.resting[member.number] is some(rested)
    and has_same_progress(member, rested)
    and after.resting[member.number] is none
    and after.mail.boxes[member.number].size == 0
}

spec fn is_unchanged(number: Int, before: Exchange, after: Exchange) -> Bool {
  identical(after.resting[number], before.resting[number])
    and after.mail.boxes[number] == before.mail.boxes[number]
}

spec fn is_back(member: Worker, before: Exchange, after: Exchange) -> Bool {
  member.number < before.resting.size
    and member.number < after.resting.size
    and before.resting[member.number] is none
    and after.resting[member.number] is some(back)
    and has_same_progress(back, member)
}

spec fn keeps_other_places(members: [Worker], before: Exchange, after: Exchange) -> Bool {
  after.resting.size == before.resting.size and every number, place in after.resting {
    members.any(member => member.number == number) or identical(place, before.resting[number])
  }
}

// Whether each mailbox has gained just the batches that these workers filled for it, in order, and
// the long arrays have gained just theirs.
spec fn are_all_posted(members: [Worker], before: Exchange, after: Exchange) -> Bool {
  after.long_arrays == before.long_arrays + members.flat_map(member => member.long_arrays)
    and after.mail.boxes.size == before.mail.boxes.size
    and every owner, mailbox in after.mail.boxes {
      mailbox == before.mail.boxes[owner] + members.flat_map(member => mail_for(owner, member))
    }
}

spec fn mail_for(owner: Int, sender: Worker) -> List<Batch> {
  if sender.outboxes.get(owner) is some(batch) and batch.size > 0 { [batch] } else { [] }
}

internal fn Exchange.new(
  stripes: Stripes,
  roots: [Address],
  turn_size: Size,
  take known: Trail = Trail.new(),
  collection: Fingerprint = Fingerprint.new(),
  pins: [Address] = [],
) -> Exchange {
  require turn_size > 0
  claim result.holds_only_roots(roots + pins, stripes)

  Exchange {
    resting: List.filled_by(stripes.workers, number => some(Worker.new(number, stripes))),
    mail: Mail.new(roots, pins, stripes),
    carried: List.filled(stripes.workers, 0),
    turn_size,
    pace: Pace.new(stripes.workers, turn_size),
    tracker: Tracker.new(known),
    collection,
    tickets: Tickets.new(collection, stripes.workers),
  }
}

// Sends out a worker that has something to do, or all of them if there's too little to share. In
// that case it returns none until those that are out have come back. It also returns none while
// there's too much mail, and the workers who could mark most of it are out.
pub fn Exchange.check_out(edit self) -> Crew? {
  claim if result is none { may_turn_away(old self) and identical(self, old self) }

  // `work_through` stops when nobody is out and this returns none, and that's never too soon.
  claim if result is none and @resting.all(place => place is not none) { @is_finished() }

  // No pin is passed to a worker while anything that the roots lead to is left.
  claim @mail.pins == old @mail.pins or (old self).is_at_rest()

  claim if result is some(out) {
    is_split(old self, self, out.workers)
      and (out.tracker is none or every place, member in out.workers { member.number == place })
  }

  if @is_at_rest() { @post_pins() }
  @send_out_next()
}

fn Exchange.post_pins(edit self) {
  proved require @is_at_rest()
  claim is_split(old self, self, [])
  claim @resting.all(place => place is not none) and not @mail.has_pins()
  claim if is_idle(self) { identical(self, old self) }

  if @mail.has_pins() { @mail.post_pins() }
}

// Does the same with just what's been posted.
fn Exchange.send_out_next(edit self) -> Crew? {
  claim @mail.pins == old @mail.pins
  claim if is_idle(old self) { result is none }
  claim if result is none { may_turn_away(old self) and identical(self, old self) }

  // While there's too much mail, nobody goes out without taking plenty of it.
  claim if result is some(out) and is_crowded(old self) {
    out.workers.any(member => size_of(member.inbox) >= 2 * @turn_size)
  }

  // Each worker that goes out takes all of its own mail, and the others are left as they were.
  claim if result is some(out) {
    every member in out.workers { has_left(member, old self, self) }
      and every number in 0..@resting.size {
        out.workers.any(member => member.number == number) or is_unchanged(number, old self, self)
      }
  }

  claim if result is some(out) {
    out.workers.size > 0
      and is_cut_from(old @long_arrays, out.workers[0].slice, @long_arrays)
      and every i in 1..out.workers.size { out.workers[i].slice is none }
  }

  claim if result is some(out) {
    is_split(old self, self, out.workers)
      and (out.tracker is none or every place, member in out.workers { member.number == place })
  }

  ready = try @choose()
  takes_over = @long_arrays.is_empty() and @pace.is_too_little(@waiting())
  if takes_over and @resting.any(place => place is none) { return none }

  @next_to_ask = ready + 1
  collection = @collection
  if takes_over or @is_narrow() {
    ticket = @tickets.issue_to_all(ready)
    takeover: Takeover? = if takes_over { @pace.takeover(@waiting()) } else { none }
    workers = @send_out_all()
    prove workers[ready].inbox == (old @mail.boxes)[ready]
    return Crew { workers, tracker: @tracker.take(), takeover, collection, ticket }
  }

  ticket = @tickets.issue(ready)
  Crew {
    workers: [@send_out(ready)],
    tracker: none,
    collection,
    ticket,
    shared_work_before: @pace.shared_work,
  }
}

// Takes workers back after their turn, and posts their batches and the long arrays that they found.
pub fn Exchange.check_in(edit self, take returning: Crew) {
  spec members = (old returning).workers

  // Every worker is back in its place, and the other places are left as they were.
  claim every member in members { is_back(member, old self, self) }
  claim keeps_other_places(members, old self, self)

  // Each batch and each long array is posted once, and nothing else is.
  claim are_all_posted(members, old self, self)
  claim is_split(self, old self, members)

  // Only a crew with the ticket that it was given here gets in.
  claim every member in members {
    (old @tickets).issued[member.number] == (old returning).ticket
  }

  if returning.tracker.take() is some(tracker) {
    @tracker = tracker
    if returning.takeover is not none {
      @pace.note_takeover(returning.work)
    } else {
      @pace.note_narrow_turn(returning.work)
    }
  } else {
    meanwhile = @pace.shared_work - returning.shared_work_before
    @pace.note_turn(returning.work, returning.objects_scanned, returning.batches_sent, meanwhile)
  }

  for _done, member in take returning.workers {
    // Only the workers so far have come back. The proof is steadier for saying so.
    invariant keeps_other_places(members[.._done], old self, self)
    invariant is_split(self, old self, members[.._done])

    // Two collections that are in step give out the same tickets, so the worker's twin may be back.
    if not @tickets.admits(member.number, returning.ticket) or @resting[member.number] is not none {
      panic("a worker was checked in to another collection")
    }

    if not member.inbox.is_empty() or member.slice is not none {
      panic("a worker was checked in without having had a turn")
    }

    @tickets.note_return(member.number, member.effort.turns)
    @take_back(member)
  }
}

// Returns the worker to send out next. A busy one goes first, so that it doesn't queue for a thread
// behind those that would add to its mail. When the exchange is crowded, no other may go.
fn Exchange.choose(self) -> Size? {
  claim match result {
    some(number) => number < @resting.size
      and could_work(number, self)
      and (not is_crowded(self) or size_of(@mail.boxes[number]) >= 2 * @turn_size)
    none => is_idle(self) or (is_crowded(self) and @resting.any(place => place is none))
  }

  proof has_a_large_one(@mail.counts, busy_turns * @turn_size)
  busy = @next_ready(least_mail: busy_turns * @turn_size)
  if busy is not none or @is_crowded() { return busy }
  @next_ready(least_mail: 0)
}

fn Exchange.is_crowded(self) -> Bool {
  (@mail.total + @carried.sum()) / crowded_turns >= @turn_size
}

// The references and objects that are here, and not out with a worker.
fn Exchange.waiting(self) -> Int { @mail.total + @queued }

// They're asked in rotation, so that no mailbox grows for long when there are more workers than
// threads.
fn Exchange.next_ready(self, least_mail: Int) -> Size? {
  @find_ready(@next_to_ask, @resting.size, least_mail) else @find_ready(0, @next_to_ask, least_mail)
}

// Whether every worker is resting, and only a few objects are waiting to be marked or scanned.
fn Exchange.is_narrow(self) -> Bool {
  claim if result {
    @long_arrays.size == 0 and every place in @resting { place is not none }
  }

  if not @long_arrays.is_empty() or @resting.any(place => place is none) { return false }

  // Lists that are in order of address seldom change owner, so they can go on side by side.
  is_mid_list = @resting.any(place => place is some(resting) and not resting.unscanned.is_empty())
  if is_mid_list and @tracker?.lists_are_in_order == true { return false }
  @waiting() <= crew.narrow_limit(@turn_size)
}

fn Exchange.send_out_all(edit self) -> List<Worker> {
  require @long_arrays.is_empty(), @resting.all(place => place is not none)
  claim result.size == @resting.size
    and @resting.size == old @resting.size
    and @long_arrays.size == 0
  claim every number, member in result {
    member.number == number and member.slice is none and has_left(member, old self, self)
  }

  claim is_split(old self, self, result)

  var workers = List<Worker>()
  for number in 0..@resting.size {
    invariant every other in number..@resting.size { is_unchanged(other, old self, self) }
    invariant is_split(old self, self, workers)

    workers.push(@send_out(number))
  }

  workers
}

fn Exchange.send_out(edit self, number: Size) -> Worker {
  require @resting[number] is not none

  // The worker leaves its place, and takes all of its own mail and nobody else's.
  claim result.number == number and has_left(result, old self, self)
  claim @resting.size == old @resting.size
  claim every other in 0..@resting.size { other == number or is_unchanged(other, old self, self) }
  claim is_cut_from(old @long_arrays, result.slice, @long_arrays)
  claim if (old @long_arrays).size == 0 { result.slice is none and @long_arrays.size == 0 }
  claim is_split(old self, self, [result])

  var ready = @resting[number].take() else panic("the worker is resting")
  mail_count = @mail.counts[number]
  ready.inbox = @mail.pick_up(number)
  @queued -= ready.unscanned.size

  // The workers that have least to do take most of an array.
  has_time = ready.unscanned.size < @turn_size and mail_count < busy_turns * @turn_size
  if has_time { ready.slice = cut_slice(edit @long_arrays, @turn_size) }

  // However long a turn is, it can't send more references than a heap has words.
  @carried[number] = mail_count + min(@turn_size, 1 << 32)
  ready
}

fn Exchange.take_back(edit self, take returning: Worker) {
  // A scheduler could break these, so `check_in` has to tell it what it did wrong.
  proved require returning.inbox.is_empty(), returning.slice is none
  proved require returning.number < @resting.size and @resting[returning.number] is none
  require returning.outboxes.size == @mail.boxes.size

  // Nothing is lost or delivered twice.
  claim is_posted((old returning).outboxes, old @mail.boxes, @mail.boxes)
  claim @long_arrays == old @long_arrays + (old returning).long_arrays
  claim every number, place in @resting {
    if number == (old returning).number {
      place is some(back) and has_same_progress(back, old returning)
    } else {
      identical(place, (old @resting)[number])
    }
  }

  claim is_split(self, old self, [old returning])

  @mail.post(edit returning.outboxes)
  @long_arrays.append(returning.long_arrays.take())
  @queued += returning.unscanned.size
  number = returning.number
  @carried[number] = 0

  // The proof is steadier for saying where the worker's batches and arrays have gone.
  prove every words: List<u32> {
    every target: Reference {
      balance(target, returning, words)
          + @mail.copies_of(target)
          + in_spans(target, @long_arrays, words)
        == balance(target, old returning, words)
          + (old @mail).copies_of(target)
          + in_spans(target, old @long_arrays, words)
    }
  }

  @resting[number] = returning
}

// Whether every worker is resting, with nothing to scan, no mail, no array to help with and no pin
// to come.
pub fn Exchange.is_finished(self) -> Bool {
  // No batch is waiting or being filled, and nothing is left to scan.
  claim result
    == (@long_arrays.size == 0
      and (every mailbox in @mail.boxes { mailbox.size == 0 })
      and (every batch in @mail.pins { batch.size == 0 })
      and every place in @resting {
        place is some(resting) and resting.unscanned.size == 0 and holds_no_mail(resting)
      })

  @is_at_rest() and not @mail.has_pins()
}

fn Exchange.is_at_rest(self) -> Bool {
  @resting.all(place => place is not none) and @find_ready(0, @resting.size, least_mail: 0) is none
}

// Declares marking finished, and returns the workers in order, and the trail that they laid.
internal fn Exchange.finish(take self) -> (List<Worker>, Trail) {
  claim (old self).consists_of(result.0)

  if not @is_finished() { panic("the scheduler returned before marking had finished") }
  var workers = List<Worker>()
  for place in take @resting { workers.push(place else panic("every worker is resting")) }
  tracker = @tracker.take() else panic("the tracker comes back with the workers")
  (workers, tracker.finish())
}

fn Exchange.is_ready(self, number: Size, least_mail: Int) -> Bool {
  if @mail.counts[number] < least_mail { return false }
  resting = @resting[number] else return false
  not resting.unscanned.is_empty()
    or not @mail.boxes[number].is_empty()
    or not @long_arrays.is_empty()
}

fn Exchange.find_ready(self, from: Size, to: Size, least_mail: Int) -> Size? {
  claim match result {
    some(number) => from <= number < to and @is_ready(number, least_mail)
    none => every number in from..to { not @is_ready(number, least_mail) }
  }

  for number in from..to {
    if @is_ready(number, least_mail) { return number }
  }

  none
}
