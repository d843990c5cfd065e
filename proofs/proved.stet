// From the claims about single calls to those about a whole collection.
part of proved

// The roots, and all that's in the live objects' fields, flagged as it is there.
spec fn Problem.live_references(self) -> List<Reference> {
  opaque

  spec all = @roots + @live.flat_map(object => fields_at(@heap.words, object))

  claim result.size <= 1 << 32
  claim every target: Reference { result.has(target) == all.has(target) }

  each_once(@roots + @live.flat_map(object => fields_at(@heap.words, object)), 1 << 32)
}

// Those of the references that are below `end`. With no repeats, they fit in a List.
spec fn each_once(targets: [Reference], end: Int) -> List<Reference> {
  require 0 <= end <= 1 << 32
  claim result.size <= end
  claim every target: Reference { result.has(target) == (target < end and targets.has(target)) }

  if end == 0 { return [] }
  last = Reference(end - 1)
  if targets.has(last) { each_once(targets, end - 1) + [last] } else { each_once(targets, end - 1) }
}

spec fn Problem.is_posed_by(self, job: Marking) -> Bool {
  @is_valid() and job.words == @heap.words and job.stripes.heap_size == @heap.words.size
}

// This holds between any two steps. In all, the references that have been received or are on their
// way are just the roots and the fields of the objects that have been scanned.
spec fn Problem.is_on_course(self, shared: Exchange, out: [Crew], stripes: Stripes) -> Bool {
  opaque

  (words, live) = (@heap.words, @live_references())
  shared.worker_count() == stripes.workers
    and shared.number_out() == out.sum(busy => busy.workers.size)
    and shared.is_sound(stripes)
    and shared.has_only_scanned(live)
    and (every busy in out {
      busy.is_sound(stripes)
        and every member in busy.workers { ledger.has_only_scanned(live, member) }
    })
    and every target: Reference {
      target == null
        or shared.balance(target, words)
            + out.sum(busy => total_balance(target, busy.workers, words))
          == @roots.count_of(target)
    }
}

// A crew's going out keeps marking on course, and so does its coming back.
proof fn moves_crew(
  problem: Problem,
  whole: Exchange,
  rest: Exchange,
  moved: Crew,
  out: [Crew],
  stripes: Stripes,
) {
  require exchange.is_split(whole, rest, moved.workers)
  claim problem.is_on_course(rest, out + [moved], stripes)
    == (problem.is_on_course(whole, out, stripes) and moved.is_in_order())
}

proof fn runs_crew(
  problem: Problem,
  shared: Exchange,
  out: [Crew],
  at: Int,
  after: Crew,
  stripes: Stripes,
) {
  require problem.is_valid(), 0 <= at < out.size, problem.is_on_course(shared, out, stripes)
  require after.workers.size == out[at].workers.size
  require ledger.keeps_total_balance(out[at].workers, after.workers, problem.heap.words)
  require not out[at].is_sound(stripes)
    or (after.is_sound(stripes)
      and ledger.stay_confined(out[at].workers, after.workers, problem.heap.words))
  claim problem.is_on_course(shared, out.without(at) + [after], stripes)

  crew_is_confined(problem, shared, out, at, stripes)
}

proof fn crew_is_confined(
  problem: Problem,
  shared: Exchange,
  out: [Crew],
  at: Int,
  stripes: Stripes,
) {
  spec words = problem.heap.words
  spec live = problem.live_references()

  require problem.is_valid(), 0 <= at < out.size, problem.is_on_course(shared, out, stripes)

  claim ledger.are_confined(live, out[at].workers, words)

  live_references_are_closed(problem)
  prove every target: Reference {
    target == null or live.has(target) or total_balance(target, out[at].workers, words) == 0
  } by {
    exchange.owes_nothing(shared, live, target, words)
    prove every busy in out { total_balance(target, busy.workers, words) >= 0 } by {
      prove every member in busy.workers { ledger.balance(target, member, words) >= 0 } by {
        ledger.is_never_found(live, member, target, words)
      }
    }
  }
}

proof fn is_inside_heap(subject: Heap, object: Address) {
  require is_well_formed(subject), subject.has(object)
  claim object + 1 < subject.words.size
}

proof fn is_an_object(problem: Problem, i: Int) {
  require problem.is_valid(), 0 <= i < problem.live.size
  decreases i
  claim problem.heap.has(problem.live[i]) and problem.live[i] + 1 < problem.heap.words.size

  if problem.live[..i].find_where(parent => problem.children(parent).has(problem.live[i]))
      is some(j) {
    is_an_object(problem, j)
  }

  is_inside_heap(problem.heap, problem.live[i])
}

proof fn leads_to_live(problem: Problem, target: Reference) {
  require problem.is_valid(), target != null, problem.live_references().has(target)

  spec object = address_of(target, problem.heap.words.size)

  claim problem.live.has(object) and problem.heap.has(object)
  claim target == object or fields_at(problem.heap.words, object).size == 0

  if problem.live.find_where(parent => fields_at(problem.heap.words, parent).has(target))
      is some(i) {
    is_an_object(problem, i)
    prove problem.children(problem.live[i]).has(object)
  } else {
    is_inside_heap(problem.heap, target)
  }
}

proof fn live_references_are_closed(problem: Problem) {
  require problem.is_valid()
  claim ledger.is_closed(problem.live_references(), problem.heap.words)

  prove every object in problem.live_references() {
    object >= problem.heap.words.size or problem.live.has(object)
  } by {
    leads_to_live(problem, object)
  }
}

// What's true of the workers once marking has finished.
spec fn Problem.is_settled(self, workers: [Worker], stripes: Stripes) -> Bool {
  @is_valid()
    and stripes.heap_size == @heap.words.size
    and workers.size == stripes.workers
    and (every number, member in workers {
      member.number == number
        and member.unscanned.size == 0
        and ledger.agrees_with_logs(member, stripes, [])
        and ledger.has_only_scanned(@live_references(), member)
    })
    and every target: Reference {
      target == null
        or workers.any(member => member.received.has(target))
          == (@roots.has(target)
            or workers.any(member => ledger.in_fields(target, member.scanned, @heap.words) > 0))
    }
}

proof fn finishing_settles(
  problem: Problem,
  end: Exchange,
  out: [Crew],
  workers: [Worker],
  stripes: Stripes,
) {
  spec words = problem.heap.words

  require problem.is_valid(), stripes.heap_size == words.size, end.consists_of(workers)
  require problem.is_on_course(end, out, stripes)

  claim problem.is_settled(workers, stripes)

  unfold problem.is_on_course(end, out, stripes)
  prove end.number_out() == 0
  prove every busy in out { busy.workers.size == 0 }
  exchange.passes_to_workers(end, workers, problem.live_references(), stripes)
  prove every target: Reference {
    target == null
      or workers.any(member => member.received.has(target))
        == (problem.roots.has(target)
          or workers.any(member => ledger.in_fields(target, member.scanned, words) > 0))
  } by {
    prove out.sum(busy => total_balance(target, busy.workers, words)) == 0
    exchange.holds_only_logs(end, workers, target, words)
    prove workers.any(member => member.received.has(target))
      == (workers.sum(member => member.received.count_of(target)) > 0)
    prove every member in workers { ledger.in_fields(target, member.scanned, words) >= 0 }
    prove workers.any(member => ledger.in_fields(target, member.scanned, words) > 0)
      == (workers.sum(member => ledger.in_fields(target, member.scanned, words)) > 0)
  }
}

proof fn receives_only_live(
  problem: Problem,
  workers: [Worker],
  stripes: Stripes,
  number: Int,
  target: Reference,
) {
  require problem.is_settled(workers, stripes),
    0 <= number < workers.size,
    workers[number].received.has(target)

  spec object = address_of(target, stripes.heap_size)

  claim problem.live.has(object) and problem.heap.has(object) and stripes.owner_of(object) == number
  claim target == object or fields_at(problem.heap.words, object).size == 0
  claim ledger.bit_of(target, stripes) == stripes.mark_bit(object)

  prove is_for(number, target, stripes)
  prove every member in workers {
    problem.live_references().has(target)
      or ledger.in_fields(target, member.scanned, problem.heap.words) == 0
  } by {
    live_references_are_closed(problem)
    ledger.is_never_found(problem.live_references(), member, target, problem.heap.words)
  }

  leads_to_live(problem, target)
}

proof fn marked_is_live_and_scanned(
  problem: Problem,
  workers: [Worker],
  stripes: Stripes,
  object: Address,
) {
  require problem.is_settled(workers, stripes),
    problem.heap.has(object),
    is_marked(object, stripes, workers)

  spec owner = workers[stripes.owner_of(object)]

  claim problem.live.has(object)
  claim owner.scanned.has(object) or fields_at(problem.heap.words, object).size == 0

  unfold is_marked(object, stripes, workers)
  prove ledger.reaches_bit(owner.received, stripes.mark_bit(object), stripes)
  ledger.each_is_due_once(owner.received, stripes)
  prove every first in owner.received {
    if ledger.bit_of(first, stripes) == stripes.mark_bit(object) {
      problem.live.has(object)
        and (fields_at(problem.heap.words, object).size == 0
          or (first == object and not is_leaf(first, stripes.heap_size)))
    }
  } by {
    receives_only_live(problem, workers, stripes, stripes.owner_of(object), first)
    address = address_of(first, stripes.heap_size)
    if address != object {
      no_objects_share_a_bit(stripes, problem.heap.extents, address, object)
    }
  }
}

proof fn received_is_marked(
  problem: Problem,
  workers: [Worker],
  stripes: Stripes,
  target: Reference,
) {
  require problem.is_settled(workers, stripes), workers.any(member => member.received.has(target))
  claim is_marked(address_of(target, stripes.heap_size), stripes, workers)

  if workers.find_where(member => member.received.has(target)) is some(number) {
    receives_only_live(problem, workers, stripes, number, target)
  }
}

// By induction: an earlier object refers to this one, and it was marked, and so scanned.
proof fn live_is_marked(problem: Problem, workers: [Worker], stripes: Stripes, i: Int) {
  require problem.is_settled(workers, stripes), 0 <= i < problem.live.size
  decreases i
  claim is_marked(problem.live[i], stripes, workers)

  object = problem.live[i]
  if problem.live[..i].find_where(parent => problem.children(parent).has(object)) is some(j) {
    live_is_marked(problem, workers, stripes, j)
    marked_is_live_and_scanned(problem, workers, stripes, problem.live[j])
    prove every target in fields_at(problem.heap.words, problem.live[j]) {
      target == null or is_marked(address_of(target, stripes.heap_size), stripes, workers)
    } by {
      prove ledger.in_fields(
        target,
        workers[stripes.owner_of(problem.live[j])].scanned,
        problem.heap.words,
      ) > 0

      // So some worker received it.
      received_is_marked(problem, workers, stripes, target)
    }
  } else {
    is_an_object(problem, i)
    received_is_marked(problem, workers, stripes, object)
  }
}

proof fn settling_solves(problem: Problem, workers: [Worker], stripes: Stripes) {
  require problem.is_settled(workers, stripes)
  claim problem.is_solved_by(workers, stripes)

  prove every i, object in problem.live {
    problem.heap.has(object) and is_marked(object, stripes, workers)
  } by {
    is_an_object(problem, i)
    live_is_marked(problem, workers, stripes, i)
  }

  prove every object: Address {
    if problem.heap.has(object) and is_marked(object, stripes, workers) {
      problem.live.has(object)
        and (workers[stripes.owner_of(object)].scanned.has(object)
          or fields_at(problem.heap.words, object).size == 0)
    }
  } by {
    marked_is_live_and_scanned(problem, workers, stripes, object)
  }

  prove every number, scanner in workers {
    every object: Address {
      scanner.scanned.count_of(object)
        <= Int(problem.live.has(object) and stripes.owner_of(object) == number)
    }
  } by {
    scans_only_its_own(problem, workers, stripes, number)
  }

  prove every word in 0..64 * problem.heap.extents.blocks.size {
    not is_marked(word, stripes, workers)
      or sweep.has_start_in_pair(problem.heap.extents.blocks, word)
  } by {
    mark_is_at_object(problem, workers, stripes, word)
  }
}

proof fn scans_only_its_own(problem: Problem, workers: [Worker], stripes: Stripes, number: Int) {
  require problem.is_settled(workers, stripes), 0 <= number < workers.size
  claim every object: Address {
    workers[number].scanned.count_of(object)
      <= Int(problem.live.has(object) and stripes.owner_of(object) == number)
  } by {
    ledger.each_is_due_once(workers[number].received, stripes)
    prove ledger.due(workers[number].received, stripes).count_of(object) > 0
    receives_only_live(problem, workers, stripes, number, object)
  }
}

proof fn mark_is_at_object(problem: Problem, workers: [Worker], stripes: Stripes, word: Int) {
  require problem.is_settled(workers, stripes), is_marked(word, stripes, workers)
  claim sweep.has_start_in_pair(problem.heap.extents.blocks, word)

  (number, bit) = (stripes.owner_of(Address(word)), stripes.mark_bit(Address(word)))
  if workers[number].received.first_where(target => ledger.bit_of(target, stripes) == bit)
      is some(target) {
    receives_only_live(problem, workers, stripes, number, target)
    no_bit_is_shared(stripes, Address(word), address_of(target, stripes.heap_size))
  }
}

proof fn are_objects(problem: Problem) {
  require problem.is_valid()
  claim every i, object in problem.live { problem.heap.has(object) } by { is_an_object(problem, i) }
}

proof fn have_same_blocks(one: [u64], other: [u64]) {
  require one.size == other.size
  require every word in 0..64 * one.size { goes_on(one, word) == goes_on(other, word) }
  claim one == other

  prove every i, block in one { block == other[i] } by { have_same_bits(block, other[i]) }
}

proof fn have_same_bits(one: u64, other: u64) {
  require every k in 0..64 { has_bit(one, k) == has_bit(other, k) }
  claim one == other by bits
}
