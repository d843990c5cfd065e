// Sorts references into a batch for each owner.
import ./free_lists { Address }
import ./heap { null }
import ./stripes { Stripes }

// References to objects in one worker's stripes. Some of the objects may be marked already.
pub type Batch = List<Address>

const lanes = 8

// With more workers than this, a pass for each takes longer than one pass that pushes.
const max_passes = 8

// For each mask of lanes, the numbers of those that are in it.
const lanes_in: [[u32; lanes]; 256] = list_lanes()

fn list_lanes() -> [[u32; lanes]; 256] {
  var rows = [[u32(0); lanes]; 256]
  for mask in 0..256 {
    var count = 0
    for lane in 0..lanes {
      if (mask >> lane) & 1 == 0 { continue }
      rows[mask][count] = u32(lane)
      count += 1
    }
  }

  rows
}

// Adds each reference that isn't null to the batch for its owner.
pub fn route(references: [Address], stripes: Stripes, edit batches: [Batch]) {
  whole_rows = if stripes.workers <= max_passes { references.size / lanes * lanes } else { 0 }
  if whole_rows > 0 { route_rows(references[..whole_rows], stripes, edit batches) }
  route_singly(references[whole_rows..], stripes, edit batches)
}

fn route_singly(references: [Address], stripes: Stripes, edit batches: [Batch]) {
  // Nothing predicts which are null, so the others are packed together with no branch.
  var targets = List<Address>.filled(references.size, 0), count = 0
  for target in references {
    targets[count] = target
    count += Int(target != null)
  }

  for target in targets[..count] { batches[stripes.owner_of(target)].push(target) }
}

// Makes a pass for each worker, which picks its references out of a row at a time.
simd fn route_rows(references: [Address], stripes: Stripes, edit batches: [Batch]) {
  require stripes.workers <= max_passes

  owners = references.map(target => {
    owner = stripes.owner_among_few(target)
    if target == null { null } else { owner }
  })

  var picked = List<Address>.filled(references.size, 0)
  for number, edit batch in batches {
    wanted = u32(number)
    var count: Size = 0
    for at in 0..references.size - (lanes - 1) by lanes {
      var row = [u32(0); lanes], packed = [u32(0); lanes], mask: u32 = 0
      for k in 0..lanes { row[k] = references[at + k] }
      for k in 0..lanes {
        mask |= if owners[at + k] == wanted { u32(1) << k } else { 0 }
      }

      for k in 0..lanes { packed[k] = row[lanes_in[mask & 255][k] & 7] }
      picked[count..count + lanes].copy_from(packed)
      count += mask.count_ones()
    }

    batch.extend(picked[..count])
  }
}
