// One worker's part in marking. A worker holds the only copy of its stripes' mark bits, so it sets
// them with no lock, and passes each reference to another's stripe on to that worker.
//
// It works in turns. During one it touches only its own state, and reads the heap.
import ./bitmap { Bitmap }
import ./free_lists { Address }
import ./heap { Span }
import ./ledger {
  agrees_with_logs, are_for, balance, bit_of, fields_at, in_batches, in_spans, is_progress,
  is_sound, keeps_balance,
}
import ./picking
import ./references { Reference, address_of, is_leaf, null }
import ./routing { Batch, route }
import ./stripes { Stripes }

// Objects are scanned this many at a time, so that their cache misses overlap.
internal const group_size = 1024

// Fewer than this, as in a linked list, are quicker to scan one at a time.
const min_group_size = 8

// This many fields are copied with one instruction.
internal const few_fields = 4

// A loop asks for memory this many items before it needs it.
const prefetch_distance = 24

// One worker's share of a collection. It varies with the number of workers, and from run to run.
pub data Effort {
  objects_scanned: Int = 0,
  fields_scanned: Int = 0,
  array_slices: Int = 0,  // Slices of long arrays, whose fields count in fields_scanned.
  batches_sent: Int = 0,
  references_sent: Int = 0,
  turns: Int = 0,
  words_swept: Int = 0,  // The size of its stripes.
  words_kept: Int = 0,   // The size of the survivors that start in them.
}

pub unique type Worker {
  internal readonly number: Size,
  internal readonly marks: Bitmap,
  // These are marked, and their fields are still to do.
  internal unscanned: List<Address> = [],
  internal inbox: List<Batch> = [],
  // The batch that's being filled for each worker, this one included.
  internal outboxes: List<Batch>,
  internal slice: Span? = none,  // Fields of a long array, to scan in this turn.
  // Those that it found in this turn, for all workers to share.
  internal long_arrays: List<Span> = [],
  internal effort: Effort = Effort {},

  // These logs take no room. ledger.stet says what they're for.
  internal readonly received: ProofOnly<List<Reference>> = proof_only([]),
  internal scanned: ProofOnly<List<Address>> = proof_only([]),
}

internal fn Worker.new(number: Size, stripes: Stripes) -> Worker {
  claim is_sound(result, stripes) and result.number == number and result.scanned.size == 0
  claim every words: List<u32> {
    every target: Reference { balance(target, result, words) == 0 }
  }

  Worker {
    number,
    marks: Bitmap.new(stripes.words_owned(number).ceil_div(2)),
    outboxes: List.filled(stripes.workers, []),
  }
}

// Marks what's in the inbox and scans the slice. Then scans until it has done about `turn_size`
// objects and fields, or has none left. The references that it finds for other workers are left in
// the outboxes, and the fields of any object that has more than `turn_size` in `long_arrays`.
internal fn Worker.run_turn(edit self, words: [u32], stripes: Stripes, turn_size: Int) {
  // It marks just what it receives, scans no object twice, and puts no reference in the wrong
  // batch.
  claim if is_sound(old self, stripes) { is_sound(self, stripes) }

  // Each reference in what it scans is passed on exactly once.
  claim keeps_balance(old self, self, words)

  // It only scans what its references lead to.
  claim is_progress(old self, self, words, stripes)

  // If it hasn't been checked in since its last turn, it still has that turn's batches.
  earlier = tally(@outboxes)
  @start_turn(stripes)
  if @slice.take() is some(slice) {
    @deliver(words[slice.start..slice.end], stripes)
    @effort.array_slices += 1
    @effort.fields_scanned += slice.size()
  }

  var work_left = turn_size
  while work_left > 0 and not @unscanned.is_empty() {
    work_left -= if @unscanned.size < min_group_size or work_left < min_group_size {
      @scan_singly(words, stripes, work_left, turn_size)
    } else {
      @scan_group(words, stripes, work_left, turn_size)
    }
  }

  filled = tally(@outboxes)
  @effort.batches_sent += filled.batches - earlier.batches
  @effort.references_sent += filled.references - earlier.references
}

type Tally { batches: Int = 0, references: Int = 0 }

fn tally(outboxes: [Batch]) -> Tally {
  var total = Tally {}
  for batch in outboxes {
    total.batches += Int(not batch.is_empty())
    total.references += batch.size
  }

  total
}

// Marks what's in the inbox.
internal fn Worker.start_turn(edit self, stripes: Stripes) {
  claim if is_sound(old self, stripes) { is_sound(self, stripes) }
  claim @inbox.size == 0 and every target: Reference {
    @received.count_of(target) == (old @received).count_of(target) + in_batches(target, old @inbox)
  }

  @effort.turns += 1
  for batch in take @inbox.take() { @mark(batch, stripes) }
}

// Marks one of this worker's objects. Returns true if the caller now has to scan it.
internal inline fn Worker.mark_one(edit self, target: Reference, stripes: Stripes) -> Bool {
  spec own = bit_of(target, stripes)

  claim @received == old @received + [target]
  claim every bit: u32 { @marks.has(bit) == (bit == own or (old @marks).has(bit)) }
  claim result == (not (old @marks).has(own) and not is_leaf(target, stripes.heap_size))

  @mark_at(stripes.mark_bit(address_of(target, stripes.heap_size)), target, stripes)
}

// Does the same for a caller that has worked out the object's mark bit.
internal inline fn Worker.mark_at(
  edit self,
  own: u32,
  target: Reference,
  stripes: Stripes,
) -> Bool {
  claim @received == old @received + [target]
  claim every bit: u32 { @marks.has(bit) == (bit == own or (old @marks).has(bit)) }
  claim result == (not (old @marks).has(own) and not is_leaf(target, stripes.heap_size))

  @received = proof_only(@received + [target])
  is_new = @marks.add(own)
  if not is_leaf(target, stripes.heap_size) { return is_new }
  @effort.objects_scanned += Int(is_new)
  false
}

// Returns the blocks of the bitmap that are for one of this worker's stripes.
internal fn Worker.marks_in(self, stripe: Size, stripes: Stripes) -> [u32] {
  require stripes.owner(stripe) == @number

  @marks.blocks.chunk_up_to(stripes.rank(stripe), stripes.size() / 64)
}

// Scans the objects that were marked last, and then marks what they refer to. Returns the number of
// objects and fields, which is seldom much more than `budget`.
fn Worker.scan_group(
  edit self,
  words: [u32],
  stripes: Stripes,
  budget: Int,
  max_fields: Int,
) -> Int {
  claim is_progress(old self, self, words, stripes)

  proof ledger.queue_is_live(self, self, words, stripes)
  group = @unscanned.last_items(min(group_size, budget))
  var (found, large) = copy_few_fields(words, group, max_fields)
  var object_count = group.size - large.size
  @scanned =
    proof_only(@scanned + group.filter(object => has_few_fields(words, object, max_fields)))
  prove @unscanned == @unscanned[..@unscanned.size - group.size] + group
  @unscanned.truncate(@unscanned.size - group.size)

  // Those that don't fit in the budget wait for a later group.
  while found.size < budget and large.pop() is some(object) {
    invariant every each in @scanned + large {
      (old @scanned).has(each) or (old @unscanned).has(each)
    }

    invariant every each: Address {
      @unscanned.count_of(each) + large.count_of(each) + @scanned.count_of(each)
        == (old @unscanned).count_of(each) + (old @scanned).count_of(each)
    }

    invariant every target: Reference {
      balance(target, self, words) + found.count_of(target) == balance(target, old self, words)
    }

    @scanned = proof_only(@scanned + [object])
    found.extend(fields_to_scan(words, object, max_fields, edit @long_arrays))
    object_count += 1
  }

  @unscanned.extend(large)
  @deliver(found, stripes)
  @effort.count_scan(object_count, found.size)
}

// Does the same for as long as there are too few objects or too little budget for a group, and
// marks each reference as it's found.
fn Worker.scan_singly(
  edit self,
  words: [u32],
  stripes: Stripes,
  budget: Int,
  max_fields: Int,
) -> Int {
  claim is_progress(old self, self, words, stripes)

  var object_count = 0, field_count = 0
  while @unscanned.last() is some(object) {
    invariant is_progress(old self, self, words, stripes)

    proof ledger.queue_is_live(old self, self, words, stripes)
    _ = @unscanned.pop()
    @scanned = proof_only(@scanned + [object])
    fields = fields_to_scan(words, object, max_fields, edit @long_arrays)
    for _done, target in fields {
      invariant if is_sound(old self, stripes) { is_sound(self, stripes) }
      invariant every each: Reference {
        each == null
          or balance(each, self, words) + fields[_done..].count_of(each)
            == balance(each, old self, words)
      }

      if target == null { continue }
      address = address_of(target, stripes.heap_size)
      owner = stripes.owner_of(address)
      if owner != @number {
        @outboxes[owner].push(target)
      } else if @mark_one(target, stripes) {
        words.prefetch(address)
        @unscanned.push(address)
      }
    }

    object_count += 1
    field_count += fields.size
    if object_count + field_count >= budget or @unscanned.size >= min_group_size { break }
  }

  @effort.count_scan(object_count, field_count)
}

internal spec fn has_few_fields(words: [u32], object: Address, max_fields: Int) -> Bool {
  object + heap.header_size + few_fields <= words.size
    and words[object] <= min(few_fields, max_fields)
}

// Whether `copy_few_fields` takes an object's fields.
internal inline fn is_small(words: [u32], object: Address, max_fields: Int) -> Bool {
  claim result == has_few_fields(words, object, max_fields)

  Int(object) + heap.header_size + few_fields <= words.size
    and words[object] <= min(few_fields, max_fields)
}

// Returns the fields of each object that has only a few, and the objects that it left unscanned.
internal fn copy_few_fields(
  words: [u32],
  objects: [Address],
  max_fields: Int,
) -> (List<Reference>, List<Address>) {
  spec small = objects.filter(object => has_few_fields(words, object, max_fields))

  claim every target: Reference {
    result.0.count_of(target) == ledger.in_fields(target, small, words)
  }

  claim result.1 == objects.filter(object => not has_few_fields(words, object, max_fields))

  for object in objects.first_items(prefetch_distance) { prefetch_object(words, object) }

  var found = List<Reference>.filled(few_fields * objects.size, 0), large = List<Address>()
  var count: Size = 0
  for i, object in objects {
    spec copied = objects[..i].filter(each => has_few_fields(words, each, max_fields))

    invariant count <= few_fields * i and every target: Reference {
      found[..count].count_of(target) == ledger.in_fields(target, copied, words)
    }

    invariant large == objects[..i].filter(each => not has_few_fields(words, each, max_fields))

    if objects.get(i + prefetch_distance) is some(later) { prefetch_object(words, later) }

    // Nothing predicts how many fields an object has, so this always copies the same number of
    // words, and the next object writes over those that weren't fields.
    fields = Int(object) + heap.header_size
    if is_small(words, object, max_fields) {
      spec earlier = found[..count]
      found[count..count + few_fields].copy_from(words[fields..fields + few_fields])
      count += words[object]
      prove found[..count] == earlier + fields_at(words, object)
    } else {
      large.push(object)
    }
  }

  found.truncate(count)
  (found, large)
}

internal fn Effort.work(self) -> Int { @objects_scanned + @fields_scanned }

// Adds to the counts, and returns the amount of work.
internal inline fn Effort.count_scan(edit self, objects: Int, fields: Int) -> Int {
  @objects_scanned += objects
  @fields_scanned += fields
  objects + fields
}

// Returns an object's fields. If it has too many, they go in `long_arrays` instead.
pub inline fn fields_to_scan(
  words: [u32],
  object: Address,
  max_fields: Int,
  edit long_arrays: List<Span>,
) -> [Reference] {
  claim every target: Reference {
    result.count_of(target) + in_spans(target, long_arrays, words)
      == fields_at(words, object).count_of(target) + in_spans(target, old long_arrays, words)
  }

  fields = heap.fields_of(words, object)
  if fields.size() <= max_fields { return words[fields.start..fields.end] }
  long_arrays.push(fields)
  words[..0]
}

// An object's first fields may be in the cache line after its header's.
pub inline fn prefetch_object(words: [u32], object: Address) {
  words.prefetch(object)
  words.prefetch(Int(object) + heap.header_size + few_fields - 1)
}

// Marks those references that are this worker's own, and puts the rest in their owners' batches.
fn Worker.deliver(edit self, fields: [Reference], stripes: Stripes) {
  claim if is_sound(old self, stripes) { is_sound(self, stripes) }
  claim every target: Reference {
    target == null
      or @received.count_of(target) + in_batches(target, @outboxes)
        == (old @received).count_of(target)
          + in_batches(target, old @outboxes)
          + fields.count_of(target)
  }

  route(fields, stripes, edit @outboxes)
  proof ledger.routes_each_once(fields, stripes, old @outboxes, @outboxes)
  own = @outboxes[@number].take()
  @mark(own, stripes)
}

// Marks a batch's objects. An object is queued for scanning only as its bit is first set, and so
// only once. A leaf has nothing to scan, so it's just counted.
simd fn Worker.mark(edit self, batch: [Reference], stripes: Stripes) {
  spec is_valid = agrees_with_logs(old self, stripes, []) and are_for(old @number, batch, stripes)

  claim @received == old @received + batch
  claim if is_valid { agrees_with_logs(self, stripes, []) }

  owner = u32(@number)
  var keys = batch.map(target => stripes.mark_bit_for(owner, address_of(target, stripes.heap_size)))
  spec bits = keys
  prove if is_valid {
    every i, target in batch { bits[i] == bit_of(target, stripes) }
  }

  prove if is_valid {
    every end in 0..batch.size + 1 {
      every bit: u32 {
        ledger.reaches_bit(@received + batch[..end], bit, stripes)
          == (@marks.has(bit) or bits[..end].has(bit))
      }
    }
  }

  @marks.add_each(edit keys)

  spec news = keys
  var new_count: u32 = 0
  for i in 0..batch.size {
    invariant keys.size == batch.size and every j, target in batch {
      keys[j] == if j < i and is_leaf(target, stripes.heap_size) { 0 } else { news[j] }
    }

    new_count +%= keys[i]
    keys[i] &= u32(not is_leaf(batch[i], stripes.heap_size))
  }

  proof if is_valid {
    ledger.picks_what_is_due(batch.size, @received, batch, keys, stripes)
  }

  @received = proof_only(@received + batch)

  start = @unscanned.size
  @unscanned.grow_by(batch.size, 0)
  count = picking.pick(batch, keys, 1, edit @unscanned[start..])
  @unscanned.truncate(start + count)
  prove @unscanned == old @unscanned + picking.wanted_before(batch.size, batch, keys, 1)
  @effort.objects_scanned += Int(new_count) - count
}
