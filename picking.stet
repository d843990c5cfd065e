// Filters a list with no branch on each item, for when nothing predicts which are wanted.

part proofs/picking

const lanes = 8

// For each mask of lanes, the numbers of those that are in it.
const lanes_in: [[u32; lanes]; 256] = list_lanes()

fn list_lanes() -> [[u32; lanes]; 256] {
  var rows = [[u32(0); lanes]; 256]
  for mask in 0..256 {
    var count = 0
    for lane in 0..lanes {
      if (mask >> lane) & 1 == 0 { continue }
      rows[mask][count] = u32(lane)
      count += 1
    }
  }

  rows
}

// The values whose keys are `wanted`, among those before `end`.
pub spec fn wanted_before(end: Int, values: [u32], keys: [u32], wanted: u32) -> [u32] {
  require 0 <= end <= values.size, keys.size == values.size

  if end == 0 { return [] }
  earlier = wanted_before(end - 1, values, keys, wanted)
  if keys[end - 1] == wanted { earlier + [values[end - 1]] } else { earlier }
}

// Copies each value whose key is `wanted` to the start of `picked`, in order, and returns how many
// there are. It takes a row at a time if the caller is a `simd fn`.
pub inline fn pick(values: [u32], keys: [u32], wanted: u32, edit picked: [u32]) -> Size {
  require keys.size == values.size, picked.size == values.size
  claim result <= values.size
    and picked[..result] == wanted_before(values.size, values, keys, wanted)

  var count: Size = 0
  for at in 0..values.size - (lanes - 1) by lanes {
    invariant count <= at and picked[..count] == wanted_before(at, values, keys, wanted)

    var row = [u32(0); lanes], packed = [u32(0); lanes], mask: u32 = 0
    for k in 0..lanes { row[k] = values[at + k] }
    for k in 0..lanes {
      mask |= if keys[at + k] == wanted { u32(1) << k } else { 0 }
    }

    for k in 0..lanes { packed[k] = row[lanes_in[mask & 255][k] & 7] }
    proof row_is_packed(at, values, keys, wanted, mask, packed)
    picked[count..count + lanes].copy_from(packed)
    count += mask.count_ones()
  }

  for at in values.size - values.size % lanes..values.size {
    invariant count <= at and picked[..count] == wanted_before(at, values, keys, wanted)

    picked[count] = values[at]
    count += Int(keys[at] == wanted)
  }

  count
}

// If the keys say which values pass a test, then picking is filtering.
pub proof fn picks_as_filter(
  end: Int,
  values: [u32],
  keys: [u32],
  wanted: u32,
  passes: fn(u32) -> Bool,
) {
  require 0 <= end <= values.size, keys.size == values.size
  require every i in 0..end { (keys[i] == wanted) == passes(values[i]) }
  claim wanted_before(end, values, keys, wanted) == values[..end].filter(passes)

  if end > 0 { picks_as_filter(end - 1, values, keys, wanted, passes) }
}
