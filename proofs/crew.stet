// The terms and a lemma for the proof of `follow_lists`.
part of crew

// Whether all the workers are in order and sound, while they share a queue.
spec fn are_sound(workers: [Worker], stripes: Stripes, waiting: [Address]) -> Bool {
  (every place, member in workers {
    member.number == place and ledger.is_sound_with(member, stripes, waiting)
  }) and every object in waiting { object != null and not is_leaf(object, stripes.heap_size) }
}

spec fn scan_nothing(before: [Worker], after: [Worker]) -> Bool {
  after.size == before.size
    and every place, member in after { member.scanned == before[place].scanned }
}

proof fn first_is_live(
  object: Address,
  rest: [Address],
  before: [Worker],
  after: [Worker],
  words: [u32],
  stripes: Stripes,
) {
  require are_sound(after, stripes, [object] + rest), stripes.owner_of(object) < after.size
  require keep_balance(before, after, words), stay_confined(before, after, words)
  claim every live: List<Reference> {
    if ledger.are_confined(live, before, words) { live.has(object) }
  } by {
    owner = after[stripes.owner_of(object)]
    ledger.each_is_due_once(owner.received, stripes)
    prove ledger.due(owner.received, stripes).count_of(object) > 0
    prove owner.received.count_of(object) > 0
    prove every member in after {
      ledger.balance(object, member, words) >= member.received.count_of(object)
    } by {
      ledger.is_never_found(live, member, object, words)
    }

    prove total_balance(object, after, words) > 0
  }
}
