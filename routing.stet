// Sorts references into a batch for each owner.
import ./picking { pick }
import ./references { Reference, address_of, null }
import ./stripes { Stripes }

// References to objects in one worker's stripes. Some of the objects may be marked already.
pub type Batch = List<Reference>

// With more workers than this, a pass for each takes longer than one pass that pushes.
const max_passes = 8

// Whether a reference leads to one of this worker's stripes.
pub spec fn is_for(owner: Int, target: Reference, stripes: Stripes) -> Bool {
  target != null and stripes.owner_of(address_of(target, stripes.heap_size)) == owner
}

// Adds each reference that isn't null to the batch for its owner.
pub simd fn route(fields: [Reference], stripes: Stripes, edit batches: [Batch]) {
  require batches.size == stripes.workers

  // Each batch gains all of its owner's references, in order, and nothing else.
  claim every owner, batch in batches {
    batch == (old batches)[owner] + fields.filter(target => is_for(owner, target, stripes))
  }

  var picked = List<Reference>.filled(fields.size, 0)
  if stripes.workers > max_passes {
    is_set = fields.map(target => u32(target != null))
    count = pick(fields, is_set, 1, edit picked)
    proof picking.picks_as_filter(fields.size, fields, is_set, 1, target => target != null)
    for _done, target in picked[..count] {
      invariant every owner, batch in batches {
        batch == (old batches)[owner] + picked[.._done].filter(each => is_for(owner, each, stripes))
      }

      batches[stripes.owner_of(address_of(target, stripes.heap_size))].push(target)
    }

    prove every owner in 0..batches.size {
      picked[..count].filter(target => is_for(owner, target, stripes))
        == fields.filter(target => is_for(owner, target, stripes))
    } by {
      nulls_are_for_nobody(owner, fields, stripes)
    }

    return
  }

  owners = fields.map(target => {
    owner = stripes.owner_among_few(address_of(target, stripes.heap_size))
    if target == null { null } else { owner }
  })

  for owner, edit batch in batches {
    count = pick(fields, owners, u32(owner), edit picked)
    proof picking.picks_as_filter(
      fields.size,
      fields,
      owners,
      u32(owner),
      target => is_for(owner, target, stripes),
    )
    batch.extend(picked[..count])
  }
}

proof fn nulls_are_for_nobody(owner: Int, fields: [Reference], stripes: Stripes) {
  claim fields.filter(target => target != null).filter(target => is_for(owner, target, stripes))
    == fields.filter(target => is_for(owner, target, stripes))
}
