// Filters a list with no branch on each item, for when nothing predicts which are wanted.

const lanes = 8

// For each mask of lanes, the numbers of those that are in it.
const lanes_in: [[u32; lanes]; 256] = list_lanes()

fn list_lanes() -> [[u32; lanes]; 256] {
  var rows = [[u32(0); lanes]; 256]
  for mask in 0..256 {
    var count = 0
    for lane in 0..lanes {
      if (mask >> lane) & 1 == 0 { continue }
      rows[mask][count] = u32(lane)
      count += 1
    }
  }

  rows
}

// Copies each value whose key is `wanted` to the start of `picked`, in order, and returns how many
// there are. It takes a row at a time if the caller is a `simd fn`.
pub inline fn pick(values: [u32], keys: [u32], wanted: u32, edit picked: [u32]) -> Size {
  require keys.size == values.size, picked.size == values.size

  var count: Size = 0
  for at in 0..values.size - (lanes - 1) by lanes {
    var row = [u32(0); lanes], packed = [u32(0); lanes], mask: u32 = 0
    for k in 0..lanes { row[k] = values[at + k] }
    for k in 0..lanes {
      mask |= if keys[at + k] == wanted { u32(1) << k } else { 0 }
    }

    for k in 0..lanes { packed[k] = row[lanes_in[mask & 255][k] & 7] }
    picked[count..count + lanes].copy_from(packed)
    count += mask.count_ones()
  }

  for at in values.size - values.size % lanes..values.size {
    picked[count] = values[at]
    count += Int(keys[at] == wanted)
  }

  count
}
