// The terms in which the exchange's claims are stated. None of this is compiled.
part of exchange

spec fn queued_by(resting: [Worker?]) -> Int { resting.sum(place => place?.unscanned.size else 0) }

// Whether a worker has no batch, whole or half filled, and no part of a long array.
spec fn holds_no_mail(holder: Worker) -> Bool {
  holder.inbox.size == 0
    and holder.slice is none
    and holder.long_arrays.size == 0
    and every batch in holder.outboxes { batch.size == 0 }
}

// Whether a worker is resting, though it has objects to scan or mail, or could help with an array.
spec fn could_work(number: Int, exchange: Exchange) -> Bool {
  exchange.resting[number] is some(resting)
    and resting.unscanned.size + exchange.mail.boxes[number].size + exchange.long_arrays.size > 0
}

// Whether recent turns have been short, and all that's waiting is a few objects for each worker.
spec fn has_little_to_share(exchange: Exchange) -> Bool {
  exchange.pace.turns_are_short()
    and exchange.long_arrays.size == 0
    and queued_by(exchange.resting) + size_of_mail(exchange.mail.boxes)
      <= 512 * exchange.resting.size
}

// The references that are in the mailboxes, or are counted against the workers that are out.
spec fn backlog_of(exchange: Exchange) -> Int {
  size_of_mail(exchange.mail.boxes) + exchange.carried.sum()
}

spec fn is_crowded(exchange: Exchange) -> Bool { backlog_of(exchange) >= 768 * exchange.turn_size }

spec fn is_idle(exchange: Exchange) -> Bool {
  every number in 0..exchange.resting.size { not could_work(number, exchange) }
}

spec fn pins_are_due(exchange: Exchange) -> Bool {
  is_idle(exchange) and every place in exchange.resting { place is not none }
}

spec fn has_nothing_to_do(exchange: Exchange) -> Bool {
  is_idle(exchange)
    and (not pins_are_due(exchange) or every batch in exchange.mail.pins { batch.size == 0 })
}

// What's in a worker's mailbox, and then its pins if their time has come.
spec fn mail_due(owner: Int, exchange: Exchange) -> List<Batch> {
  pins = exchange.mail.pins[owner]
  exchange.mail.boxes[owner] + if pins_are_due(exchange) and pins.size > 0 { [pins] } else { [] }
}

spec fn is_crowded_with_pins(exchange: Exchange) -> Bool {
  pins = if pins_are_due(exchange) { size_of(exchange.mail.pins) } else { 0 }
  backlog_of(exchange) + pins >= 768 * exchange.turn_size
}

// Whether a worker has something to do. While there's too much mail, that has to be plenty of it.
spec fn may_go(number: Int, exchange: Exchange) -> Bool {
  0 <= number < exchange.resting.size
    and could_work(number, exchange)
    and (not is_crowded(exchange) or size_of(exchange.mail.boxes[number]) >= 2 * exchange.turn_size)
}

// Work is never left waiting while the worker that could do it rests, unless another worker is out,
// and there's either too much mail or too little to share. There's never too little while part of
// a long array is waiting.
spec fn may_turn_away(exchange: Exchange) -> Bool {
  is_idle(exchange)
    or (exchange.resting.any(place => place is none)
      and (is_crowded(exchange) or has_little_to_share(exchange)))
}

spec fn has_same_progress(a: Worker, b: Worker) -> Bool {
  a.marks == b.marks and a.unscanned == b.unscanned
}

// Whether a worker has gone out with its marks and its queue, and its mailbox has been emptied.
spec fn has_left(member: Worker, before: Exchange, after: Exchange) -> Bool {
  member.number < before.resting.size
    and before.resting[member.number] is some(rested)
    and has_same_progress(member, rested)
    and after.resting[member.number] is none
    and after.mail.boxes[member.number].size == 0
}

spec fn is_unchanged(number: Int, before: Exchange, after: Exchange) -> Bool {
  identical(after.resting[number], before.resting[number])
    and after.mail.boxes[number] == before.mail.boxes[number]
}

spec fn is_back(member: Worker, before: Exchange, after: Exchange) -> Bool {
  member.number < before.resting.size
    and member.number < after.resting.size
    and before.resting[member.number] is none
    and after.resting[member.number] is some(back)
    and has_same_progress(back, member)
}

spec fn keeps_other_places(members: [Worker], before: Exchange, after: Exchange) -> Bool {
  after.resting.size == before.resting.size and every number, place in after.resting {
    members.any(member => member.number == number) or identical(place, before.resting[number])
  }
}

// Whether each mailbox has gained just the batches that these workers filled for it, in order, and
// the long arrays have gained just theirs.
spec fn are_all_posted(members: [Worker], before: Exchange, after: Exchange) -> Bool {
  after.long_arrays == before.long_arrays + members.flat_map(member => member.long_arrays)
    and after.mail.boxes.size == before.mail.boxes.size
    and every owner, mailbox in after.mail.boxes {
      mailbox == before.mail.boxes[owner] + members.flat_map(member => mail_for(owner, member))
    }
}

spec fn mail_for(owner: Int, sender: Worker) -> List<Batch> {
  if sender.outboxes.get(owner) is some(batch) and batch.size > 0 { [batch] } else { [] }
}
