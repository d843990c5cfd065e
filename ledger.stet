// The terms in which marking's claims are stated. None of this is compiled.
//
// For proofs, a worker keeps two logs: the references that it has received for marking, and the
// objects whose fields it has scanned. Its marks and its queue have to agree with those.
import ./free_lists { Address }
import ./picking { wanted_before }
import ./references { Reference, address_of, is_leaf }
import ./routing { is_for }
import ./stripes { Stripes }
import ./worker { Worker }

pub spec fn bit_of(target: Reference, stripes: Stripes) -> u32 {
  opaque

  stripes.mark_bit(address_of(target, stripes.heap_size))
}

pub spec fn are_for(owner: Int, targets: [Reference], stripes: Stripes) -> Bool {
  every target in targets { is_for(owner, target, stripes) }
}

pub spec fn reaches_bit(received: [Reference], bit: u32, stripes: Stripes) -> Bool {
  received.any(target => bit_of(target, stripes) == bit)
}

// The objects to scan for these references: each one where it first comes, unless that's flagged.
pub spec fn due(received: [Reference], stripes: Stripes) -> [Address] {
  last = received.last() else return []
  earlier = received[..received.size - 1]
  if is_leaf(last, stripes.heap_size) or reaches_bit(earlier, bit_of(last, stripes), stripes) {
    due(earlier, stripes)
  } else {
    due(earlier, stripes) + [last]
  }
}

// No object is due twice, or without a reference to it. And each reference's bit is that of a due
// object, or of a flagged one.
pub proof fn each_is_due_once(received: [Reference], stripes: Stripes) {
  claim every object: Address { due(received, stripes).count_of(object) <= 1 }
  claim every object in due(received, stripes) {
    received.has(object) and not is_leaf(object, stripes.heap_size)
  }

  claim every target in received {
    any first in received {
      bit_of(first, stripes) == bit_of(target, stripes)
        and (is_leaf(first, stripes.heap_size) or due(received, stripes).has(first))
    }
  }

  if received.size > 0 { each_is_due_once(received[..received.size - 1], stripes) }
}

// Whether a worker has only received its own references, and has marked just their objects. Each
// object that's due is either queued or scanned, and no other is.
pub spec fn agrees_with_logs(marker: Worker, stripes: Stripes) -> Bool {
  are_for(marker.number, marker.received, stripes)
    and (every bit: u32 {
      marker.marks.has(bit) == reaches_bit(marker.received, bit, stripes)
    })
    and every object: Address {
      marker.unscanned.count_of(object) + marker.scanned.count_of(object)
        == due(marker.received, stripes).count_of(object)
    }
}

// Picking a batch's new objects, apart from leaves, gives those that it makes due.
pub proof fn picks_what_is_due(
  end: Int,
  received: [Reference],
  batch: [Reference],
  keys: [u32],
  stripes: Stripes,
) {
  require 0 <= end <= batch.size, keys.size == batch.size
  require every i, target in batch {
    (keys[i] == 1)
      == (not is_leaf(target, stripes.heap_size)
        and not reaches_bit(received + batch[..i], bit_of(target, stripes), stripes))
  }

  claim due(received + batch[..end], stripes)
    == due(received, stripes) + wanted_before(end, batch, keys, 1)

  if end > 0 {
    picks_what_is_due(end - 1, received, batch, keys, stripes)
    prove (received + batch[..end])[..received.size + end - 1] == received + batch[..end - 1]
  }
}
