// One bit for each word of the heap, or of a part of it.

// Bit i is bit i % 64 of block i / 64.
pub data Bitmap { blocks: List<u64> }

// Returns a bitmap with room for `size` bits, none of them set.
pub fn Bitmap.new(size: Size) -> Bitmap { Bitmap { blocks: List.filled(size.ceil_div(64), 0) } }

// A bit that's past the end isn't set.
pub inline fn Bitmap.has(self, bit: u32) -> Bool {
  @blocks.get(bit >> 6) is some(block) and (block >> (bit & 63)) & 1 == 1
}

// Sets a bit, and returns true if it wasn't set before.
pub inline fn Bitmap.add(edit self, bit: u32) -> Bool {
  require (bit >> 6) < @blocks.size
  claim result == not (old self).has(bit)
  claim every other: u32 { @has(other) == (other == bit or (old self).has(other)) }

  block = @blocks[bit >> 6]
  @blocks[bit >> 6] = block | (u64(1) << (bit & 63))
  (block >> (bit & 63)) & 1 == 0
}

pub inline fn Bitmap.prefetch(self, bit: u32) { @blocks.prefetch(bit >> 6) }

// Calls `visit` with the number of each bit that's set, in rising order.
pub inline fn each_set_bit(blocks: [u64], visit: fn(Int)) {
  for i, block in blocks {
    var remaining = block
    while remaining != 0 {
      visit(64 * i + remaining.trailing_zeros())
      remaining &= remaining - 1  // This clears the lowest bit that's set.
    }
  }
}
