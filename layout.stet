// Says where compacting puts each survivor, with no search and no table of objects.
//
// A word slides down by the number of free words between it and the last pinned object, or the
// start of the heap. That's kept for the first word of each block, and counting bits gives the
// rest.
part proofs/layout

import ./extents { Extents, goes_on, is_start, is_used, start_of }
import ./free_lists { Address }

pub type Layout {
  pub readonly survivors: Extents,  // Where they were before they moved.

  // These have an item for each block of the extents. A pinned object's first word has a bit.
  pub readonly pinned: List<u64>,
  distances: List<u32>,  // How far the block's first word slides, unless it's pinned.
}
  claim @pinned.size == @survivors.blocks.size and @distances.size == @pinned.size
  claim every block, distance in @distances {
    distance == 64 * block - packed_end(@survivors.blocks, @pinned, 64 * block)
  }

// Where the survivors' words that are below this one come to an end, once they've moved.
pub spec fn packed_end(blocks: [u64], pinned: [u64], word: Int) -> Int {
  decreases max(word, 0)
  claim 0 <= result <= max(word, 0)

  if word <= 0 { return 0 }
  last = if is_pinned(pinned, word - 1) { word - 1 } else { packed_end(blocks, pinned, word - 1) }
  last + Int(is_used(blocks, word - 1))
}

pub spec fn is_pinned(pinned: [u64], word: Int) -> Bool {
  0 <= word < 64 * pinned.size and has_bit(pinned[word / 64], word % 64)
}

// A pinned word stays, and any other goes directly after those below it.
pub spec fn Layout.place(self, word: Int) -> Int {
  if is_pinned(@pinned, word) { word } else { packed_end(@survivors.blocks, @pinned, word) }
}

// Each pin has to be the address of a survivor.
pub simd fn Layout.new(take survivors: Extents, pins: [Address]) -> Layout {
  claim result.survivors == old survivors
  claim every word in 0..64 * result.pinned.size {
    is_pinned(result.pinned, word) == pins.any(pin => pin == word)
  }

  var pinned = List<u64>.filled(survivors.blocks.size, 0)
  for pin in pins { pinned[pin >> 6] |= u64(1) << (pin & 63) }

  var distances = List<u32>.filled(pinned.size, 0)
  for block in 1..pinned.size {
    invariant every earlier in 0..min(block, distances.size) {
      distances[earlier] == 64 * earlier - packed_end(survivors.blocks, pinned, 64 * earlier)
    }

    free = ~survivors.used(block - 1)
    proof counts_through_block(survivors.blocks, pinned, block - 1, distances[block - 1], free)
    distances[block] = u32(distance_after(distances[block - 1], free, pinned[block - 1]))
  }

  Layout { survivors, pinned, distances }
}

// Returns where a word of a survivor goes.
pub inline fn Layout.destination(self, word: Address) -> Address {
  claim result == @place(word)

  is_pin = (@pinned[word >> 6] >> (word & 63)) & 1 == 1
  if is_pin { word } else { Address(word - @gap_before(word)) }
}

// Returns the size of the longest free run that compacting leaves, or 0 if it leaves none.
pub simd fn Layout.longest_gap(self, pins: [Address], heap_size: u32) -> Int {
  var longest = @gap_before(heap_size)
  for pin in pins { longest = max(longest, @gap_before(pin)) }
  longest
}

// Returns how many free words gather just before a word, if it stays where it is.
inline fn Layout.gap_before(self, word: Address) -> Int {
  claim result == word - packed_end(@survivors.blocks, @pinned, word)

  (block, earlier) = (word >> 6, (u64(1) << (word & 63)) - 1)
  (distance, free) = (@distances[block], ~@survivors.used(block))
  proof counts_up_to(@survivors.blocks, @pinned, block, distance, free, word & 63)
  distance_after(distance, free & earlier, @pinned[block] & earlier)
}

// Returns how far words slide after these free words and pins of a block, if they slid `distance`
// before them.
inline fn distance_after(distance: u32, free: u64, pins: u64) -> Int {
  if pins == 0 {
    distance + free.count_ones()
  } else {
    (free >> (pins.bit_width() - 1)).count_ones()
  }
}

pub spec fn Layout.pins_only_objects(self) -> Bool {
  every word in 0..64 * @pinned.size {
    not is_pinned(@pinned, word) or is_start(@survivors.blocks, word)
  }
}

// Words keep their order, so no two land in the same place.
pub proof fn keeps_order(layout: Layout, low: Int, high: Int) {
  require 0 <= low < high
  decreases high
  claim layout.place(low) + Int(is_used(layout.survivors.blocks, low))
    <= packed_end(layout.survivors.blocks, layout.pinned, high)
    <= layout.place(high)

  if low + 1 < high { keeps_order(layout, low, high - 1) }
}

// An object moves in one piece.
pub proof fn moves_whole(layout: Layout, word: Int) {
  require layout.pins_only_objects(), word >= 0
  decreases word

  spec object = start_of(layout.survivors.blocks, word)

  claim layout.place(word) - word == layout.place(object) - object

  if object < word { moves_whole(layout, word - 1) }
}
