// Why packing a row by the table is the same as picking its items one at a time.
part of picking

// Whether each lane that's in the mask is listed just after those below it.
fn lists_lanes_of(mask: u32, row: [u32; lanes]) -> Bool {
  every lane in 0..lanes {
    (mask >> lane) & 1 == 0 or row.get(ones_below(lane, mask)) == u32(lane)
  }
}

fn ones_below(lane: Int, mask: u32) -> Int {
  require 0 <= lane <= lanes

  (mask & ((u32(1) << lane) - 1)).count_ones()
}

proof fn is_listed(mask: u32) {
  require mask < 256
  claim lists_lanes_of(mask, lanes_in[mask])
}

proof fn row_is_packed(at: Int, values: [u32], keys: [u32], wanted: u32, mask: u32, packed: [u32]) {
  require 0 <= at <= values.size - lanes, keys.size == values.size, packed.size == lanes, mask < 256
  require every k in 0..lanes { has_bit32(mask, k) == (keys[at + k] == wanted) }
  require every k in 0..lanes { packed[k] == values[at + (lanes_in[mask][k] & 7)] }
  claim mask.count_ones() <= lanes
    and wanted_before(at + lanes, values, keys, wanted)
      == wanted_before(at, values, keys, wanted) + packed[..mask.count_ones()]

  is_listed(mask)
  prove every k in 0..lanes {
    ones_below(k, mask) <= k
      and ones_below(k + 1, mask) == ones_below(k, mask) + Int(has_bit32(mask, k))
  } by bits

  prove every k in 0..lanes + 1 {
    ones_below(k, mask) <= k
      and wanted_before(at + k, values, keys, wanted)
        == wanted_before(at, values, keys, wanted) + packed[..ones_below(k, mask)]
  }

  prove ones_below(lanes, mask) == mask.count_ones() by bits
}
