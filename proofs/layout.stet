// Why counting a block's bits says how far a word slides.
part of layout

spec fn below(k: Int) -> u64 {
  if k <= 0 { 0 } else if k >= 64 { u64.max_value() } else { (u64(1) << k) - 1 }
}

// The free words that have gathered before bit k of a block.
spec fn gathered(distance: u32, free: u64, pins: u64, k: Int) -> Int {
  distance_after(distance, free & below(k), pins & below(k))
}

proof fn counts_new_bit(bits: u64, k: Int) {
  require 0 <= k < 64, bits >> k == 0
  claim (bits | (u64(1) << k)).count_ones() == bits.count_ones() + 1 by bits
}

proof fn takes_one_more(bits: u64, k: Int) {
  require 0 <= k < 64
  claim bits & below(k + 1) == (bits & below(k)) | (u64(has_bit(bits, k)) << k) by bits
  claim (bits & below(k)).bit_width() <= k by bits
  claim if has_bit(bits, k) { (bits & below(k + 1)).bit_width() == k + 1 } by bits
}

proof fn counts_from(free: u64, first: Int, k: Int) {
  require 0 <= first <= k < 64
  claim ((free & below(k + 1)) >> first).count_ones()
    == ((free & below(k)) >> first).count_ones() + Int(has_bit(free, k))
  claim (free & below(k)) >> k == 0 by bits

  earlier = (free & below(k)) >> first
  prove (free & below(k + 1)) >> first
    == if has_bit(free, k) { earlier | (u64(1) << (k - first)) } else { earlier } by bits
  counts_new_bit(earlier, k - first)
}

proof fn counts_one_more(distance: u32, free: u64, pins: u64, k: Int) {
  require 0 <= k < 64
  claim gathered(distance, free, pins, k + 1)
    == (if has_bit(pins, k) { 0 } else { gathered(distance, free, pins, k) })
      + Int(has_bit(free, k))

  takes_one_more(pins, k)
  if has_bit(pins, k) {
    counts_from(free, k, k)
  } else if pins & below(k) == 0 {
    counts_from(free, 0, k)
  } else {
    counts_from(free, (pins & below(k)).bit_width() - 1, k)
  }
}

proof fn counts_up_to(blocks: [u64], pinned: [u64], block: Int, distance: u32, free: u64, k: Int) {
  require 0 <= block < pinned.size, 0 <= k <= 64
  require distance == 64 * block - packed_end(blocks, pinned, 64 * block)
  require every j in 0..64 { has_bit(free, j) == not is_used(blocks, 64 * block + j) }
  decreases k
  claim gathered(distance, free, pinned[block], k)
    == 64 * block + k - packed_end(blocks, pinned, 64 * block + k)

  if k > 0 {
    counts_up_to(blocks, pinned, block, distance, free, k - 1)
    counts_one_more(distance, free, pinned[block], k - 1)
  }
}

proof fn counts_through_block(blocks: [u64], pinned: [u64], block: Int, distance: u32, free: u64) {
  require 0 <= block < pinned.size
  require distance == 64 * block - packed_end(blocks, pinned, 64 * block)
  require every j in 0..64 { has_bit(free, j) == not is_used(blocks, 64 * block + j) }
  claim distance_after(distance, free, pinned[block])
    == 64 * (block + 1) - packed_end(blocks, pinned, 64 * (block + 1))

  counts_up_to(blocks, pinned, block, distance, free, 64)
}
