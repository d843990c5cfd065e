// The terms and a lemma for the proofs of `follow_lists` and `scan_group`.
part of crew

// Whether all the workers are in order and sound, while they share a queue.
spec fn are_sound(workers: [Worker], stripes: Stripes, waiting: [Address]) -> Bool {
  (every place, member in workers {
    member.number == place and ledger.is_sound_with(member, stripes, waiting)
  }) and every object in waiting { object != null and not is_leaf(object, stripes.heap_size) }
}

spec fn scan_nothing(before: [Worker], after: [Worker]) -> Bool {
  after.size == before.size
    and every place, member in after { member.scanned == before[place].scanned }
}

// Whether the workers have come to hold one more copy of each of these references.
spec fn gain(targets: [Reference], before: [Worker], after: [Worker], words: [u32]) -> Bool {
  every each: Reference {
    each == null
      or total_balance(each, after, words)
        == total_balance(each, before, words) + targets.count_of(each)
  }
}

// Whether this worker has logged one more scan, and nothing else that soundness reads has changed.
spec fn has_scanned(owner: Int, object: Address, before: [Worker], after: [Worker]) -> Bool {
  after.size == before.size and 0 <= owner < after.size and every place, member in after {
    was = before[place]
    member.scanned == (if place == owner { was.scanned + [object] } else { was.scanned })
      and member.number == was.number
      and member.marks == was.marks
      and member.received == was.received
      and member.unscanned == was.unscanned
      and member.inbox == was.inbox
      and member.outboxes == was.outboxes
  }
}

proof fn keeps_sound(
  object: Address,
  rest: [Address],
  before: [Worker],
  after: [Worker],
  stripes: Stripes,
) {
  require has_scanned(
    stripes.owner_of(address_of(object, stripes.heap_size)),
    object,
    before,
    after,
  )
  require are_sound(before, stripes, rest + [object])
  claim are_sound(after, stripes, rest)
}

proof fn is_live(
  object: Address,
  waiting: [Address],
  before: [Worker],
  after: [Worker],
  words: [u32],
  stripes: Stripes,
) {
  require are_sound(after, stripes, waiting),
    waiting.has(object),
    stripes.owner_of(object) < after.size
  require keeps_total_balance(before, after, words), stay_confined(before, after, words)
  claim every live: List<Reference> {
    if ledger.are_confined(live, before, words) { live.has(object) }
  } by {
    owner = after[stripes.owner_of(object)]
    ledger.each_is_due_once(owner.received, stripes)
    prove ledger.due(owner.received, stripes).count_of(object) > 0
    prove owner.received.count_of(object) > 0
    prove every member in after {
      ledger.balance(object, member, words) >= member.received.count_of(object)
    } by {
      ledger.is_never_found(live, member, object, words)
    }

    prove total_balance(object, after, words) > 0
  }
}
