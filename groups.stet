// How one thread scans for all the workers when a takeover has many lists to follow.
//
// It has to keep up with a single worker, so like one it takes a group of objects at a time, whose
// cache misses overlap. That needs no trail.
part of crew

// Scans until there are few enough objects to follow singly, or too many to keep, or it has used up
// its budget. Returns the number of objects and fields.
fn scan_groups(
  edit workers: [Worker],
  edit waiting: Deque<Address>,
  words: [u32],
  stripes: Stripes,
  turn_size: Size,
  limits: Limits,
  budget: Int,
) -> Int {
  spec was_sound = are_sound(old workers, stripes, (old waiting).items())

  claim if was_sound { are_sound(workers, stripes, waiting.items()) }
  claim keeps_total_balance(old workers, workers, words)
  claim if was_sound { stay_confined(old workers, workers, words) }

  var stack = replace(edit waiting, Deque()).into_list(), work = 0
  while work < budget and limits.max_singly < stack.size <= limits.max_waiting {
    invariant if was_sound { are_sound(workers, stripes, stack) }

    work += scan_group(edit workers, edit stack, words, stripes, turn_size, limits.max_fields)
  }

  waiting = Deque.of(stack)
  work
}

// Has the owners of the last objects scan them, and then those of what they refer to mark that.
simd fn scan_group(
  edit workers: [Worker],
  edit waiting: List<Address>,
  words: [u32],
  stripes: Stripes,
  turn_size: Size,
  max_fields: Int,
) -> Int {
  spec was_sound = are_sound(old workers, stripes, old waiting)

  claim if was_sound { are_sound(workers, stripes, waiting) }
  claim keeps_total_balance(old workers, workers, words)
  claim if was_sound { stay_confined(old workers, workers, words) }

  group = waiting.split_off(max(waiting.size - worker.group_size, 0))
  var found = worker.copy_few_fields(words, group, max_fields).0, object_count = group.size
  owners = owners_of(group, stripes)
  for i, object in group {
    spec copied = group[i..].filter(each => worker.has_few_fields(words, each, max_fields))

    invariant if was_sound { are_sound(workers, stripes, waiting + group[i..]) }
    invariant if was_sound { stay_confined(old workers, workers, words) }

    // `found` already has the fields of the small objects that are still to be counted.
    invariant every each: Reference {
      each == null
        or total_balance(each, workers, words) + found.count_of(each)
          == total_balance(each, old workers, words) + ledger.in_fields(each, copied, words)
    }

    proof if was_sound and owners[i] < workers.size {
      is_live(object, old waiting, old workers, old workers, words, stripes)
    }

    spec earlier = workers
    prove group[i..] == [object] + group[i + 1..]
    prove every each: Address {
      (waiting + group[i..]).count_of(each) == (waiting + group[i + 1..] + [object]).count_of(each)
    }

    if worker.is_small(words, object, max_fields) or found.size < turn_size {
      scan_member(object, owners[i], edit workers, edit found, words, max_fields)
      proof if was_sound {
        keeps_sound(object, waiting + group[i + 1..], earlier, workers, stripes)
      }
    } else {
      // The group has enough fields, so this one waits for the next.
      waiting.push(object)
      object_count -= 1
    }
  }

  work = object_count + found.size
  if found.size > worker.few_fields * group.size { found = without_nulls(found) }
  pass_to_owners(found, edit workers, edit waiting, stripes)
  work
}

// Counts an object as scanned, and adds its fields to `found` unless they've been copied already.
inline fn scan_member(
  object: Address,
  owner: u32,
  edit workers: [Worker],
  edit found: List<Reference>,
  words: [u32],
  max_fields: Int,
) {
  spec copied = if worker.has_few_fields(words, object, max_fields) {
    ledger.fields_at(words, object)
  } else {
    []
  }

  claim has_scanned(owner, object, old workers, workers)
  claim every each: Reference {
    total_balance(each, workers, words) + found.count_of(each) + copied.count_of(each)
      == total_balance(each, old workers, words) + (old found).count_of(each)
  }

  edit scanner = workers[owner]
  scanner.scanned = proof_only(scanner.scanned + [object])
  if worker.is_small(words, object, max_fields) {
    _ = scanner.effort.count_scan(1, words[object])
  } else {
    fields = worker.fields_to_scan(words, object, max_fields, edit scanner.long_arrays)
    _ = scanner.effort.count_scan(1, fields.size)
    found.extend(fields)
  }
}

// A large object may have little else, and this is much quicker than finding an owner for each.
inline fn without_nulls(fields: [Reference]) -> List<Reference> {
  claim result == fields.filter(target => target != null)

  is_set = fields.map(target => u32(target != null))
  var picked = List<Reference>.filled(fields.size, 0)
  picked.truncate(picking.pick(fields, is_set, 1, edit picked))
  proof picking.picks_as_filter(fields.size, fields, is_set, 1, target => target != null)
  picked
}

// Has each reference's owner mark it, and queues the objects that are new.
simd fn pass_to_owners(
  targets: [Reference],
  edit workers: [Worker],
  edit waiting: List<Address>,
  stripes: Stripes,
) {
  spec was_sound = are_sound(old workers, stripes, old waiting)

  claim scan_nothing(old workers, workers)
  claim if was_sound { are_sound(workers, stripes, waiting) }
  claim every words: List<u32> { gain(targets, old workers, workers, words) }

  owners = owners_of(targets, stripes)
  var bits = List<u32>.filled(targets.size, 0)
  for i, target in targets {
    bits[i] = stripes.mark_bit_for(owners[i], address_of(target, stripes.heap_size))
  }

  for i, bit in bits { workers[owners[i]].marks.prefetch(bit) }
  for i, target in targets {
    if target != null {
      mark_and_queue(target, owners[i], bits[i], edit workers, edit waiting, stripes)
    }
  }
}

inline fn mark_and_queue(
  target: Reference,
  owner: u32,
  bit: u32,
  edit workers: [Worker],
  edit waiting: List<Address>,
  stripes: Stripes,
) {
  proved require routing.is_for(owner, target, stripes), bit == ledger.bit_of(target, stripes)
  claim scan_nothing(old workers, workers)
  claim if are_sound(old workers, stripes, old waiting) { are_sound(workers, stripes, waiting) }
  claim every words: List<u32> { gain([target], old workers, workers, words) }

  // A reference that has to be scanned has no flag, so it's the object's address.
  if workers[owner].mark_at(bit, target, stripes) { waiting.push(target) }
}

inline fn owners_of(targets: [Reference], stripes: Stripes) -> List<u32> {
  claim result.size == targets.size and every i, target in targets {
    result[i] == stripes.owner_of(address_of(target, stripes.heap_size))
  }

  if stripes.workers <= 32 {
    targets.map(target => stripes.owner_among_few(address_of(target, stripes.heap_size)))
  } else {
    targets.map(target => u32(stripes.owner_of(address_of(target, stripes.heap_size))))
  }
}
