// Says where compacting puts each survivor, with no search and no table of objects.
//
// A word slides down by the number of free words between it and the last pinned object, or the
// start of the heap. That's kept for the first word of each block, and counting bits gives the
// rest.
import ./extents { Extents }
import ./free_lists { Address }

pub type Layout {
  pub readonly survivors: Extents,  // Where they were before they moved.

  // These have an item for each block of the extents. A pinned object's first word has a bit.
  pub readonly pinned: List<u64>,
  distances: List<u32>,  // How far the block's first word slides, unless it's pinned.
}

// Each pin has to be the address of a survivor.
pub simd fn Layout.new(take survivors: Extents, pins: [Address]) -> Layout {
  var pinned = List<u64>.filled(survivors.blocks.size, 0)
  for pin in pins { pinned[pin >> 6] |= u64(1) << (pin & 63) }

  var distances = List<u32>.filled(pinned.size, 0)
  for block in 1..pinned.size {
    free = ~survivors.used(block - 1)
    distances[block] = u32(distance_after(distances[block - 1], free, pinned[block - 1]))
  }

  Layout { survivors, pinned, distances }
}

// Returns where a word of a survivor goes.
pub inline fn Layout.destination(self, word: Address) -> Address {
  (block, bit) = (word >> 6, u64(1) << (word & 63))
  free = ~@survivors.used(block) & (bit - 1)
  Address(word - distance_after(@distances[block], free, @pinned[block] & (bit | (bit - 1))))
}

// Returns the size of the longest free run that compacting leaves, or 0 if it leaves none.
pub simd fn Layout.longest_gap(self, pins: [Address], heap_size: u32) -> Int {
  var longest = @gap_before(heap_size)
  for pin in pins { longest = max(longest, @gap_before(pin)) }
  longest
}

// Returns how many free words gather just before a pin, or the end of the heap.
inline fn Layout.gap_before(self, word: Address) -> Int {
  (block, earlier) = (word >> 6, (u64(1) << (word & 63)) - 1)
  distance_after(@distances[block], ~@survivors.used(block) & earlier, @pinned[block] & earlier)
}

// Returns how far words slide after these free words and pins of a block, if they slid `distance`
// before them.
inline fn distance_after(distance: u32, free: u64, pins: u64) -> Int {
  if pins == 0 {
    distance + free.count_ones()
  } else {
    (free >> (pins.bit_width() - 1)).count_ones()
  }
}
