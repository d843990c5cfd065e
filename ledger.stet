// The terms in which marking's claims are stated. None of this is compiled.
//
// For proofs, a worker keeps two logs: the references that it has received for marking, and the
// objects whose fields it has scanned. Its marks and its queue have to agree with those.
import ./free_lists { Address }
import ./heap { Span }
import ./picking { wanted_before }
import ./references { Reference, address_of, is_leaf, null }
import ./routing { Batch, is_for }
import ./stripes { Stripes }
import ./worker { Worker }

pub spec fn bit_of(target: Reference, stripes: Stripes) -> u32 {
  opaque

  stripes.mark_bit(address_of(target, stripes.heap_size))
}

pub spec fn are_for(owner: Int, targets: [Reference], stripes: Stripes) -> Bool {
  every target in targets { is_for(owner, target, stripes) }
}

pub spec fn reaches_bit(received: [Reference], bit: u32, stripes: Stripes) -> Bool {
  received.any(target => bit_of(target, stripes) == bit)
}

// The objects to scan for these references: each one where it first comes, unless that's flagged.
pub spec fn due(received: [Reference], stripes: Stripes) -> [Address] {
  last = received.last() else return []
  earlier = received[..received.size - 1]
  if is_leaf(last, stripes.heap_size) or reaches_bit(earlier, bit_of(last, stripes), stripes) {
    due(earlier, stripes)
  } else {
    due(earlier, stripes) + [last]
  }
}

// No object is due twice, or without a reference to it. And each reference's bit is that of a due
// object, or of a flagged one.
pub proof fn each_is_due_once(received: [Reference], stripes: Stripes) {
  claim every object: Address { due(received, stripes).count_of(object) <= 1 }
  claim every object in due(received, stripes) {
    received.has(object) and not is_leaf(object, stripes.heap_size)
  }

  claim every target in received {
    any first in received {
      bit_of(first, stripes) == bit_of(target, stripes)
        and (is_leaf(first, stripes.heap_size) or due(received, stripes).has(first))
    }
  }

  if received.size > 0 { each_is_due_once(received[..received.size - 1], stripes) }
}

// Whether a worker has only received its own references, and has marked just their objects. Each
// object that's due is either queued or scanned, and no other is. A crew of all the workers has one
// queue for them, which is `shared`.
pub spec fn agrees_with_logs(marker: Worker, stripes: Stripes, shared: [Address]) -> Bool {
  are_for(marker.number, marker.received, stripes)
    and (every bit: u32 {
      marker.marks.has(bit) == reaches_bit(marker.received, bit, stripes)
    })
    and every object: Address {
      marker.unscanned.count_of(object)
          + (if is_for(marker.number, object, stripes) { shared.count_of(object) } else { 0 })
          + marker.scanned.count_of(object)
        == due(marker.received, stripes).count_of(object)
    }
}

// Whether each batch has only references for the worker whose place it's in.
pub spec fn are_sorted(batches: [Batch], stripes: Stripes) -> Bool {
  every owner, batch in batches { are_for(owner, batch, stripes) }
}

pub spec fn is_sound(marker: Worker, stripes: Stripes) -> Bool {
  is_sound_with(marker, stripes, [])
}

pub spec fn is_sound_with(marker: Worker, stripes: Stripes, shared: [Address]) -> Bool {
  agrees_with_logs(marker, stripes, shared)
    and are_sorted(marker.outboxes, stripes)
    and every batch in marker.inbox { are_for(marker.number, batch, stripes) }
}

// An object's first word is its number of fields, which start at its third.
pub spec fn fields_at(words: [u32], object: Address) -> [Reference] {
  if object >= words.size { return [] }
  words_between(words, object + 2, object + 2 + words[object])
}

pub spec fn words_between(words: [u32], start: Int, end: Int) -> [Reference] {
  if 0 <= start <= min(end, words.size) { words[start..min(end, words.size)] } else { [] }
}

// These count the copies of a reference.
pub spec fn in_fields(target: Reference, objects: [Address], words: [u32]) -> Int {
  objects.sum(object => fields_at(words, object).count_of(target))
}

pub spec fn in_batches(target: Reference, batches: [Batch]) -> Int {
  batches.sum(batch => batch.count_of(target))
}

pub spec fn in_span(target: Reference, span: Span, words: [u32]) -> Int {
  words_between(words, span.start, span.end).count_of(target)
}

pub spec fn in_spans(target: Reference, spans: [Span], words: [u32]) -> Int {
  spans.sum(span => in_span(target, span, words))
}

// The copies that a worker has received or is carrying, less those in the objects that it has
// scanned. Skipping a field or losing a reference would lower this, and repeating one would raise
// it.
pub spec fn balance(target: Reference, holder: Worker, words: [u32]) -> Int {
  holder.received.count_of(target)
    + in_batches(target, holder.inbox)
    + in_batches(target, holder.outboxes)
    + (if holder.slice is some(slice) { in_span(target, slice, words) } else { 0 })
    + in_spans(target, holder.long_arrays, words)
    - in_fields(target, holder.scanned, words)
}

pub spec fn keeps_balance(before: Worker, after: Worker, words: [u32]) -> Bool {
  every target: Reference {
    target == null or balance(target, after, words) == balance(target, before, words)
  }
}

pub spec fn total_balance(target: Reference, workers: [Worker], words: [u32]) -> Int {
  workers.sum(holder => balance(target, holder, words))
}

pub spec fn keeps_total_balance(before: [Worker], after: [Worker], words: [u32]) -> Bool {
  every target: Reference {
    target == null or total_balance(target, after, words) == total_balance(target, before, words)
  }
}

// Whether no field leads out of this set. What the roots lead to is in any such set that has them.
pub spec fn is_closed(live: [Reference], words: [u32]) -> Bool {
  every object in live {
    every target in fields_at(words, object) { target == null or live.has(target) }
  }
}

pub spec fn has_only_scanned(live: [Reference], scanner: Worker) -> Bool {
  every object in scanner.scanned { live.has(object) }
}

// Whether a worker has never scanned anything outside a closed set, and has no reference to any.
pub spec fn is_confined(live: [Reference], holder: Worker, words: [u32]) -> Bool {
  is_closed(live, words) and has_only_scanned(live, holder) and every target: Reference {
    target == null or live.has(target) or balance(target, holder, words) == 0
  }
}

pub spec fn are_confined(live: [Reference], workers: [Worker], words: [u32]) -> Bool {
  is_closed(live, words)
    and (every member in workers { has_only_scanned(live, member) })
    and every target: Reference {
      target == null or live.has(target) or total_balance(target, workers, words) == 0
    }
}

pub spec fn stay_confined(before: [Worker], after: [Worker], words: [u32]) -> Bool {
  every live: List<Reference> {
    if are_confined(live, before, words) {
      every member in after { has_only_scanned(live, member) }
    }
  }
}

// What a turn claims, and so each part of one that scans.
pub spec fn is_progress(before: Worker, after: Worker, words: [u32], stripes: Stripes) -> Bool {
  keeps_balance(before, after, words)
    and if is_sound(before, stripes) {
      is_sound(after, stripes) and every live: List<Reference> {
        if is_confined(live, before, words) { has_only_scanned(live, after) }
      }
    }
}

pub proof fn is_never_found(live: [Reference], holder: Worker, target: Reference, words: [u32]) {
  require is_closed(live, words),
    has_only_scanned(live, holder),
    target != null,
    not live.has(target)
  claim in_fields(target, holder.scanned, words) == 0
  claim balance(target, holder, words) >= holder.received.count_of(target)
}

// No balance outside the set is negative, so if their total is 0, each of them is.
pub proof fn each_is_confined(workers: [Worker], place: Int, words: [u32]) {
  require 0 <= place < workers.size
  claim every live: List<Reference> {
    if are_confined(live, workers, words) { is_confined(live, workers[place], words) }
  } by {
    prove every target: Reference {
      target == null or live.has(target) or balance(target, workers[place], words) == 0
    } by {
      prove every member in workers { balance(target, member, words) >= 0 }
    }
  }
}

// Whatever is queued was received, so it's in any set that the worker is confined to.
pub proof fn queue_is_live(before: Worker, after: Worker, words: [u32], stripes: Stripes) {
  require is_progress(before, after, words, stripes)
  claim every live: List<Reference> {
    if is_sound(before, stripes) and is_confined(live, before, words) {
      every object in after.unscanned { live.has(object) }
    }
  } by {
    each_is_due_once(after.received, stripes)
    prove every object in after.unscanned { live.has(object) } by {
      prove due(after.received, stripes).count_of(object) > 0
      prove after.received.has(object)
      is_never_found(live, after, object, words)
    }
  }
}

// Routing adds one copy of each reference, to its owner's batch.
pub proof fn routes_each_once(
  fields: [Reference],
  stripes: Stripes,
  before: [Batch],
  after: [Batch],
) {
  require before.size == stripes.workers, after.size == stripes.workers
  require every owner, batch in after {
    batch == before[owner] + fields.filter(target => is_for(owner, target, stripes))
  }

  claim if are_sorted(before, stripes) { are_sorted(after, stripes) }
  claim every target: Reference {
    if target != null {
      in_batches(target, after) == in_batches(target, before) + fields.count_of(target)
    }
  } by {
    owner = stripes.owner_of(address_of(target, stripes.heap_size))
    prove every other, batch in after {
      batch.count_of(target)
        == before[other].count_of(target) + if other == owner { fields.count_of(target) } else { 0 }
    }

    prove every end in 0..after.size + 1 {
      in_batches(target, after[..end])
        == in_batches(target, before[..end]) + if owner < end { fields.count_of(target) } else { 0 }
    }
  }
}

// Picking a batch's new objects, apart from leaves, gives those that it makes due.
pub proof fn picks_what_is_due(
  end: Int,
  received: [Reference],
  batch: [Reference],
  keys: [u32],
  stripes: Stripes,
) {
  require 0 <= end <= batch.size, keys.size == batch.size
  require every i, target in batch {
    (keys[i] == 1)
      == (not is_leaf(target, stripes.heap_size)
        and not reaches_bit(received + batch[..i], bit_of(target, stripes), stripes))
  }

  claim due(received + batch[..end], stripes)
    == due(received, stripes) + wanted_before(end, batch, keys, 1)

  if end > 0 { picks_what_is_due(end - 1, received, batch, keys, stripes) }
}
