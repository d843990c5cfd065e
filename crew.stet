// The workers that a thread has checked out. That's usually one of them.
//
// But at the end of marking there may be nothing left but a linked list, which changes owner at
// nearly every step and would need a turn for each. So when there's very little to do, one thread
// takes all the workers, and has each mark and scan its own objects as the list reaches them.
// That's a narrow turn. A takeover does the same with more lists, once sharing them has proved too
// slow.
part groups, proofs/crew

import ./fingerprint { Fingerprint }
import ./free_lists { Address }
import ./ledger { is_sound, keeps_total_balance, stay_confined, total_balance }
import ./pace { Limits, Turn }
import ./picking
import ./references { Reference, address_of, is_leaf, null }
import ./routing
import ./stripes { Stripes }
import ./trail { Tracker }
import ./worker { Worker }

// It can't be copied, so a scheduler can't have two threads run the same worker.
pub unique type Crew {
  internal workers: List<Worker>,
  internal kind: Kind,
  internal collection: Fingerprint,
  internal ticket: Fingerprint,  // It needs this to be checked in again.
}

// Each kind counts what the crew has done since it was checked out, which the pace judges.
internal type Kind =
  | single(Turn)       // One worker, which may run beside others.
  | narrow(Pursuit)    // All of them, since only a few objects are waiting.
  | takeover(Pursuit)  // All of them, since sharing has proved too slow.

// What a thread needs to follow lists with all the workers.
internal data Pursuit { tracker: Tracker, limits: Limits, work: Int = 0 }

// A crew of all the workers finds an object's owner by its place.
internal spec fn Crew.is_in_order(self) -> Bool {
  @kind is :single(_) or every place, member in @workers { member.number == place }
}

internal spec fn Crew.is_sound(self, stripes: Stripes) -> Bool {
  @is_in_order() and every member in @workers { is_sound(member, stripes) }
}

internal fn Crew.run_turn(edit self, words: [u32], stripes: Stripes, turn_size: Size) {
  // These are the claims of one worker's turn, for the crew as a whole.
  claim @workers.size == old @workers.size
  claim if (old self).is_sound(stripes) { @is_sound(stripes) }
  claim keeps_total_balance(old @workers, @workers, words)
  claim if (old self).is_sound(stripes) { stay_confined(old @workers, @workers, words) }

  match edit @kind {
    :single(turn) => {
      before = @workers[0].effort
      @workers[0].run_turn(words, stripes, turn_size)
      proof ledger.each_is_confined(old @workers, 0, words)
      after = @workers[0].effort
      turn.work += after.work() - before.work()
      turn.objects += after.objects_scanned - before.objects_scanned
      turn.batches += after.batches_sent - before.batches_sent
    }
    :narrow(pursuit) | :takeover(pursuit) => {
      pursuit.work += follow_lists(
        edit @workers,
        edit pursuit.tracker,
        words,
        stripes,
        turn_size,
        pursuit.limits,
      )
    }
  }
}

// Scans as many objects and fields as the limits allow, and returns how many it did. It stops
// sooner if there's enough to share out again.
fn follow_lists(
  edit workers: [Worker],
  edit tracker: Tracker,
  words: [u32],
  stripes: Stripes,
  turn_size: Size,
  limits: Limits,
) -> Int {
  spec was_sound = are_sound(old workers, stripes, [])

  claim if was_sound { are_sound(workers, stripes, []) }
  claim keeps_total_balance(old workers, workers, words)
  claim if was_sound { stay_confined(old workers, workers, words) }

  var waiting = pool_queues(edit workers, stripes)
  var work = 0, short_links = 0, links = 0
  while work < limits.work and not waiting.is_empty() {
    invariant if was_sound { are_sound(workers, stripes, waiting.items()) }
    invariant keeps_total_balance(old workers, workers, words)
    invariant if was_sound { stay_confined(old workers, workers, words) }

    if waiting.size > limits.max_singly {
      if waiting.size > limits.max_waiting { break }
      budget = limits.work - work
      work += scan_groups(edit workers, edit waiting, words, stripes, turn_size, limits, budget)
      continue
    }

    object = waiting.pop_front() else panic("an object is waiting")
    proof if was_sound and stripes.owner_of(object) < workers.size {
      is_live(object, [object] + waiting.items(), old workers, workers, words, stripes)
    }

    // Several lists that are in order of address need no trail, and laying it would halve their
    // speed.
    needs_trail = not tracker.lists_are_in_order or waiting.is_empty()
    if needs_trail and tracker.visit(object) is some(later) {
      worker.prefetch_object(words, later)
      workers[stripes.owner_of(later)].marks.prefetch(stripes.mark_bit(later))
    }

    edit owner = workers[stripes.owner_of(object)]
    owner.scanned = proof_only(owner.scanned + [object])
    fields = worker.fields_to_scan(words, object, limits.max_fields, edit owner.long_arrays)
    work += owner.effort.count_scan(1, fields.size)
    for _done, target in fields {
      invariant if was_sound { are_sound(workers, stripes, waiting.items()) }
      invariant every each: Reference {
        each == null
          or total_balance(each, workers, words) + fields[_done..].count_of(each)
            == total_balance(each, old workers, words)
      }

      if target == null { continue }
      if pass_to_owner(target, edit workers, edit waiting, words, stripes) {
        short_links += Int(trail.is_short_step(object, address_of(target, stripes.heap_size)))
        links += 1
      }
    }
  }

  tracker.lists_are_in_order = 16 * (links - short_links) < links
  return_queues(edit workers, waiting, stripes)
  work
}

// Has each worker mark its mail, and takes the objects that they all have yet to scan.
fn pool_queues(edit workers: [Worker], stripes: Stripes) -> Deque<Address> {
  spec was_sound = are_sound(old workers, stripes, [])

  claim if was_sound { are_sound(workers, stripes, result.items()) }
  claim scan_nothing(old workers, workers)
  claim every words: List<u32> { keeps_total_balance(old workers, workers, words) }

  var waiting = Deque<Address>()
  for edit member in workers {
    invariant if was_sound { are_sound(workers, stripes, waiting.items()) }

    member.start_turn(stripes)
    proof ledger.each_is_due_once(member.received, stripes)
    prove every object: Address {
      if was_sound and member.unscanned.count_of(object) > 0 {
        routing.is_for(member.number, object, stripes) and not is_leaf(object, stripes.heap_size)
      }
    }

    spec earlier = waiting.items()
    queue = member.unscanned.take()
    for _done, object in queue {
      invariant waiting.items() == earlier + queue[.._done]

      waiting.push_back(object)
    }
  }

  waiting
}

// Has a reference's owner mark it. Returns true if that added it to the queue.
inline fn pass_to_owner(
  target: Reference,
  edit workers: [Worker],
  edit waiting: Deque<Address>,
  words: [u32],
  stripes: Stripes,
) -> Bool {
  proved require target != null
  claim scan_nothing(old workers, workers)
  claim if are_sound(old workers, stripes, (old waiting).items()) {
    are_sound(workers, stripes, waiting.items())
  }

  claim every each: Reference {
    total_balance(each, workers, words)
      == total_balance(each, old workers, words) + Int(each == target)
  }

  address = address_of(target, stripes.heap_size)
  if not workers[stripes.owner_of(address)].mark_one(target, stripes) { return false }
  words.prefetch(address)
  waiting.push_back(address)
  true
}

fn return_queues(edit workers: [Worker], waiting: Deque<Address>, stripes: Stripes) {
  spec was_sound = are_sound(old workers, stripes, waiting.items())

  claim if was_sound { are_sound(workers, stripes, []) }
  claim scan_nothing(old workers, workers)
  claim every words: List<u32> { keeps_total_balance(old workers, workers, words) }

  for i in 0..waiting.size {
    invariant if was_sound { are_sound(workers, stripes, waiting.items()[i..]) }
    invariant every words: List<u32> { keeps_total_balance(old workers, workers, words) }

    workers[stripes.owner_of(waiting[i])].unscanned.push(waiting[i])
  }
}
