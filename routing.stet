// Sorts references into a batch for each owner.
import ./picking { pick }
import ./references { Reference, address_of, null }
import ./stripes { Stripes }

// References to objects in one worker's stripes. Some of the objects may be marked already.
pub type Batch = List<Reference>

// With more workers than this, a pass for each takes longer than one pass that pushes.
const max_passes = 8

// Adds each reference that isn't null to the batch for its owner.
pub simd fn route(fields: [Reference], stripes: Stripes, edit batches: [Batch]) {
  var picked = List<Reference>.filled(fields.size, 0)
  if stripes.workers > max_passes {
    count = pick(fields, fields.map(target => u32(target != null)), 1, edit picked)
    for target in picked[..count] {
      batches[stripes.owner_of(address_of(target, stripes.heap_size))].push(target)
    }

    return
  }

  owners = fields.map(target => {
    owner = stripes.owner_among_few(address_of(target, stripes.heap_size))
    if target == null { null } else { owner }
  })

  for owner, edit batch in batches {
    count = pick(fields, owners, u32(owner), edit picked)
    batch.extend(picked[..count])
  }
}
