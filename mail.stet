// The batches that are waiting for their owners. Each worker has a mailbox, and takes all that's in
// it as it goes out on a turn.
//
// The roots are the first batches. The pins have to wait, since a list that was followed from a pin
// as well as from its head would leave a trail that's no use to a collection without that pin.
part proofs/mail

import ./free_lists { Address }
import ./ledger { in_batches }
import ./references { Reference, null }
import ./routing { Batch }
import ./stripes { Stripes }

// Each list has an item for each worker.
pub type Mail {
  pub readonly boxes: List<List<Batch>>,
  pub readonly pins: List<Batch>,  // These haven't been posted yet.
  pub readonly counts: List<Int>,  // The references in each mailbox.
  pub readonly total: Int = 0,
}
  claim @pins.size == @boxes.size and @total == size_of_mail(@boxes)
  claim @counts.size == @boxes.size
    and every owner, count in @counts { count == size_of(@boxes[owner]) }

pub spec fn size_of(batches: [Batch]) -> Int { batches.sum(batch => batch.size) }

pub spec fn size_of_mail(boxes: [List<Batch>]) -> Int { boxes.sum(box => size_of(box)) }

// Whether each mailbox has gained the batch that's meant for it, unless that was empty.
pub spec fn is_posted(batches: [Batch], before: [List<Batch>], after: [List<Batch>]) -> Bool {
  before.size == batches.size and after.size == batches.size and every owner, batch in batches {
    after[owner] == if batch.size == 0 { before[owner] } else { before[owner] + [batch] }
  }
}

pub fn Mail.new(roots: [Address], pins: [Address], stripes: Stripes) -> Mail {
  claim result.boxes.size == stripes.workers and result.is_sorted(stripes)
  claim every target: Reference {
    target == null or result.copies_of(target) == (roots + pins).count_of(target)
  }

  var mail = Mail {
    boxes: List.filled(stripes.workers, []),
    pins: into_batches(pins, stripes),
    counts: List.filled(stripes.workers, 0),
  }

  var batches = into_batches(roots, stripes)
  mail.post(edit batches)
  mail
}

fn into_batches(objects: [Address], stripes: Stripes) -> List<Batch> {
  claim result.size == stripes.workers and ledger.are_sorted(result, stripes)
  claim every target: Reference {
    target == null or in_batches(target, result) == objects.count_of(target)
  }

  var batches = List<Batch>.filled(stripes.workers, [])
  spec empty = batches
  routing.route(objects, stripes, edit batches)
  proof ledger.routes_each_once(objects, stripes, empty, batches)
  batches
}

// Puts each batch in the mailbox of the worker whose place it's in, and leaves an empty one.
pub fn Mail.post(edit self, edit batches: [Batch]) {
  claim is_posted(old batches, old @boxes, @boxes) and @pins == old @pins
  claim every batch in batches { batch.size == 0 }
  claim has_gained(old batches, old self, self)

  @total += deliver(edit batches, edit @boxes, edit @counts)
  proof posts_each_once(old batches, old @boxes, @boxes)
}

pub fn Mail.has_pins(self) -> Bool { @pins.any(batch => not batch.is_empty()) }

pub fn Mail.post_pins(edit self) {
  claim is_posted(old @pins, old @boxes, @boxes) and not @has_pins()
  claim @total == old @total + size_of(old @pins)
  claim has_gained([], old self, self)

  @total += deliver(edit @pins, edit @boxes, edit @counts)
  proof posts_each_once(old @pins, old @boxes, @boxes)
}

// Empties a worker's mailbox, and returns what was in it.
pub fn Mail.pick_up(edit self, owner: Size) -> List<Batch> {
  claim result == (old @boxes)[owner] and @pins == old @pins
  claim @boxes.size == old @boxes.size and every number, box in @boxes {
    box == if number == owner { [] } else { (old @boxes)[number] }
  }

  @total -= replace(edit @counts[owner], 0)
  @boxes[owner].take()
}

// Returns the number of references. A batch is moved and not copied, so the exchange's lock is held
// only briefly.
fn deliver(edit batches: [Batch], edit boxes: [List<Batch>], edit counts: [Int]) -> Int {
  require batches.size == boxes.size, counts.size == boxes.size
  claim is_posted(old batches, old boxes, boxes)
  claim every batch in batches { batch.size == 0 }
  claim result == size_of(old batches) and size_of_mail(boxes) == size_of_mail(old boxes) + result
  claim every owner, count in counts { count == (old counts)[owner] + (old batches)[owner].size }

  var delivered = 0
  for owner in 0..batches.size {
    if batches[owner].is_empty() { continue }
    delivered += batches[owner].size
    counts[owner] += batches[owner].size
    boxes[owner].push(batches[owner].take())
  }

  delivered
}
