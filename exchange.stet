// Where workers trade batches and share out long arrays, and where they rest between turns. This is
// the only state that threads share while marking, and they use it under one lock.
//
// A worker is moved out for each turn, so no two threads can have the same one. When it comes back,
// all of its batches are posted, full or not. So a batch can only be half filled while its worker
// is out, and one look under the lock shows whether marking has finished.
//
// choosing.stet decides who goes out, and exchange_terms.stet has the terms in the claims.
part choosing, exchange_terms, proofs/exchange

import ./crew { Crew, Kind, Pursuit }
import ./fingerprint { Fingerprint }
import ./free_lists { Address }
import ./heap { Span }
import ./ledger { balance, in_spans, total_balance }
import ./mail { Mail, is_posted, size_of, size_of_mail }
import ./pace { Limits, Pace }
import ./references { Reference, null }
import ./routing { Batch }
import ./slicing { cut_slice, is_cut_from }
import ./stripes { Stripes }
import ./tickets { Tickets }
import ./trail { Tracker, Trail }
import ./worker { Worker }

pub unique type Exchange {
  resting: List<Worker?>,  // A worker's place is empty while it's out on a turn.
  mail: Mail,
  long_arrays: List<Span> = [],  // The fields of each that haven't been handed out yet.
  queued: Int = 0,               // The objects that resting workers have marked, but not scanned.
  // For each worker that's out, the references that it took, and a turn's worth that it will send.
  carried: List<Int>,
  turn_size: Size where it > 0,
  next_to_ask: Size = 0,
  pace: Pace,
  tracker: Tracker?,  // It goes out when all the workers do.
  internal readonly collection: Fingerprint,
  tickets: Tickets,
}
  claim @resting.size > 0 and @mail.boxes.size == @resting.size and @pace.workers == @resting.size
  claim @next_to_ask <= @resting.size and @queued == queued_by(@resting)
  claim @carried.size == @resting.size
    and every number, load in @carried { @resting[number] is none or load == 0 }

  // A resting worker is in its own place, and holds nothing that's meant for another.
  claim every number, place in @resting {
    if place is some(resting) { resting.number == number and holds_no_mail(resting) }
  }

internal fn Exchange.new(
  stripes: Stripes,
  roots: [Address],
  turn_size: Size,
  take known: Trail = Trail.new(),
  collection: Fingerprint = Fingerprint.new(),
  pins: [Address] = [],
) -> Exchange {
  require turn_size > 0
  claim result.holds_only_roots(roots + pins, stripes)

  Exchange {
    resting: List.filled_by(stripes.workers, number => some(Worker.new(number, stripes))),
    mail: Mail.new(roots, pins, stripes),
    carried: List.filled(stripes.workers, 0),
    turn_size,
    pace: Pace.new(stripes.workers, turn_size),
    tracker: Tracker.new(known),
    collection,
    tickets: Tickets.new(collection, stripes.workers),
  }
}

// Sends out a worker that has something to do, or all of them if there's too little to share. In
// that case it returns none until those that are out have come back. It also returns none while
// there's too much mail, and the workers who could mark most of it are out.
pub fn Exchange.check_out(edit self) -> Crew? {
  // Nobody goes out when there's nothing to do, and a thread is only turned away for good reason.
  claim if has_nothing_to_do(old self) { result is none }
  claim if result is none { may_turn_away(old self) and identical(self, old self) }

  // `work_through` stops when nobody is out and this returns none, and that's never too soon.
  claim if result is none and @is_everyone_back() { @is_finished() }

  // No pin is passed to a worker while anything that the roots lead to is left. Then they all are.
  claim if pins_are_due(old self) { not @mail.has_pins() } else { @mail.pins == old @mail.pins }

  // Each worker that goes out takes its marks, and all of its own mail. The others are left as they
  // were, but for any pins that have come for them.
  claim if result is some(out) {
    every member in out.workers {
      has_left(member, old self, self) and member.inbox == mail_due(member.number, old self)
    }
  }

  claim if result is some(out) {
    every number in 0..@resting.size {
      out.workers.any(member => member.number == number)
        or (identical(@resting[number], (old @resting)[number])
          and @mail.boxes[number] == mail_due(number, old self))
    }
  }

  // At most one of them has a slice, and that's no longer among the long arrays.
  claim if result is some(out) {
    out.workers.size > 0
      and is_cut_from(old @long_arrays, out.workers[0].slice, @long_arrays)
      and every i in 1..out.workers.size { out.workers[i].slice is none }
  }

  // While there's too much mail, nobody goes out without taking plenty of it.
  claim if result is some(out) and is_crowded_with_pins(old self) {
    out.workers.any(member => size_of(member.inbox) >= 2 * @turn_size)
  }

  claim if result is some(out) { is_split(old self, self, out.workers) and out.is_in_order() }

  if @is_at_rest() and @mail.has_pins() { @mail.post_pins() }
  choice = try @choose()
  @next_to_ask = choice.ready + 1
  match choice.kind {
    :single => @crew_of_one(choice.ready)
    :narrow => @crew_of_all(choice.ready, :narrow(@start_pursuit(@pace.narrow_turn())))
    :takeover => @crew_of_all(choice.ready, :takeover(@start_pursuit(@pace.takeover(@waiting()))))
  }
}

fn Exchange.crew_of_one(edit self, ready: Size) -> Crew {
  Crew {
    workers: [@send_out(ready)],
    kind: :single(@pace.start_turn()),
    collection: @collection,
    ticket: @tickets.issue(ready),
  }
}

fn Exchange.crew_of_all(edit self, ready: Size, take kind: Kind) -> Crew {
  Crew {
    workers: @send_out_all(),
    kind,
    collection: @collection,
    ticket: @tickets.issue_to_all(ready),
  }
}

fn Exchange.start_pursuit(edit self, limits: Limits) -> Pursuit {
  Pursuit { tracker: @take_tracker(), limits }
}

fn Exchange.take_tracker(edit self) -> Tracker {
  @tracker.take() else panic("the tracker comes back with the workers")
}

fn Exchange.send_out_all(edit self) -> List<Worker> {
  require @long_arrays.is_empty(), @is_everyone_back()
  claim result.size == @resting.size
    and @resting.size == old @resting.size
    and @long_arrays.size == 0
  claim every number, member in result {
    member.number == number
      and member.slice is none
      and has_left(member, old self, self)
      and member.inbox == (old @mail.boxes)[number]
  }

  claim is_split(old self, self, result)

  var workers = List<Worker>()
  for number in 0..@resting.size {
    invariant every other in number..@resting.size { is_unchanged(other, old self, self) }
    invariant is_split(old self, self, workers)

    workers.push(@send_out(number))
  }

  workers
}

fn Exchange.send_out(edit self, number: Size) -> Worker {
  require @resting[number] is not none

  // The worker leaves its place, and takes all of its own mail and nobody else's.
  claim result.number == number and has_left(result, old self, self)
  claim result.inbox == (old @mail.boxes)[number]
  claim @resting.size == old @resting.size
  claim every other in 0..@resting.size { other == number or is_unchanged(other, old self, self) }
  claim is_cut_from(old @long_arrays, result.slice, @long_arrays)
  claim if (old @long_arrays).size == 0 { result.slice is none and @long_arrays.size == 0 }
  claim is_split(old self, self, [result])

  var ready = @resting[number].take() else panic("the worker is resting")
  mail_count = @mail.counts[number]
  ready.inbox = @mail.pick_up(number)
  @queued -= ready.unscanned.size

  // The workers that have least to do take most of an array.
  has_time = ready.unscanned.size < @turn_size and mail_count < busy_turns * @turn_size
  if has_time { ready.slice = cut_slice(edit @long_arrays, @turn_size) }

  // However long a turn is, it can't send more references than a heap has words.
  @carried[number] = mail_count + min(@turn_size, 1 << 32)
  ready
}

// Takes workers back after their turn, and posts their batches and the long arrays that they found.
pub fn Exchange.check_in(edit self, take returning: Crew) {
  spec members = (old returning).workers

  // Every worker is back in its place, and the other places are left as they were.
  claim every member in members { is_back(member, old self, self) }
  claim keeps_other_places(members, old self, self)

  // Each batch and each long array is posted once, and nothing else is.
  claim are_all_posted(members, old self, self)
  claim is_split(self, old self, members)

  // Only a crew with the ticket that it was given here gets in.
  claim every member in members {
    (old @tickets).issued[member.number] == (old returning).ticket
  }

  match take returning.kind {
    :single(turn) => @pace.note_turn(turn)
    :narrow(pursuit) => {
      @pace.note_narrow_turn(pursuit.work)
      @tracker = take pursuit.tracker
    }
    :takeover(pursuit) => {
      @pace.note_takeover(pursuit.work)
      @tracker = take pursuit.tracker
    }
  }

  for _done, member in take returning.workers {
    // Only the workers so far have come back. The proof is steadier for saying so.
    invariant keeps_other_places(members[.._done], old self, self)
    invariant is_split(self, old self, members[.._done])

    // Two collections that are in step give out the same tickets, so the worker's twin may be back.
    if not @tickets.admits(member.number, returning.ticket) or @resting[member.number] is not none {
      panic("a worker was checked in to another collection")
    }

    if not member.inbox.is_empty() or member.slice is not none {
      panic("a worker was checked in without having had a turn")
    }

    @tickets.note_return(member.number, member.effort.turns)
    @take_back(member)
  }
}

fn Exchange.take_back(edit self, take returning: Worker) {
  // A scheduler could break these, so `check_in` has to tell it what it did wrong.
  proved require returning.inbox.is_empty(), returning.slice is none
  proved require returning.number < @resting.size and @resting[returning.number] is none
  require returning.outboxes.size == @mail.boxes.size

  // Nothing is lost or delivered twice.
  claim is_posted((old returning).outboxes, old @mail.boxes, @mail.boxes)
  claim @long_arrays == old @long_arrays + (old returning).long_arrays
  claim every number, place in @resting {
    if number == (old returning).number {
      place is some(back) and has_same_progress(back, old returning)
    } else {
      identical(place, (old @resting)[number])
    }
  }

  claim is_split(self, old self, [old returning])

  @mail.post(edit returning.outboxes)
  @long_arrays.append(returning.long_arrays.take())
  @queued += returning.unscanned.size
  number = returning.number
  @carried[number] = 0

  // The proof is steadier for saying where the worker's batches and arrays have gone.
  prove every words: List<u32> {
    every target: Reference {
      balance(target, returning, words)
          + @mail.copies_of(target)
          + in_spans(target, @long_arrays, words)
        == balance(target, old returning, words)
          + (old @mail).copies_of(target)
          + in_spans(target, old @long_arrays, words)
    }
  }

  @resting[number] = returning
}

// Whether every worker is resting, with nothing to scan, no mail, no array to help with and no pin
// to come.
pub fn Exchange.is_finished(self) -> Bool {
  // No batch is waiting or being filled, and nothing is left to scan.
  claim result
    == (@long_arrays.size == 0
      and (every mailbox in @mail.boxes { mailbox.size == 0 })
      and (every batch in @mail.pins { batch.size == 0 })
      and every place in @resting {
        place is some(resting) and resting.unscanned.size == 0 and holds_no_mail(resting)
      })

  @is_at_rest() and not @mail.has_pins()
}

// Whether nothing is left to do, apart from any pins.
fn Exchange.is_at_rest(self) -> Bool {
  @is_everyone_back() and @find_ready(0, @resting.size, least_mail: 0) is none
}

fn Exchange.is_everyone_back(self) -> Bool { @resting.all(place => place is not none) }

// Declares marking finished, and returns the workers in order, and the trail that they laid.
internal fn Exchange.finish(take self) -> (List<Worker>, Trail) {
  claim (old self).consists_of(result.0)

  if not @is_finished() { panic("the scheduler returned before marking had finished") }
  tracker = @take_tracker()
  var workers = List<Worker>()
  for place in take @resting { workers.push(place else panic("every worker is resting")) }
  (workers, tracker.finish())
}
