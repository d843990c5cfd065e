// A worker's mark bits.

// Bit i is bit i % 32 of block i / 32.
pub data Bitmap { blocks: List<u32> }

// Returns a bitmap with room for `size` bits, none of them set.
pub fn Bitmap.new(size: Size) -> Bitmap { Bitmap { blocks: List.filled(size.ceil_div(32), 0) } }

// A bit that's past the end isn't set.
pub inline fn Bitmap.has(self, bit: u32) -> Bool {
  @blocks.get(bit >> 5) is some(block) and (block >> (bit & 31)) & 1 == 1
}

// Sets a bit, and returns true if it wasn't set before.
pub inline fn Bitmap.add(edit self, bit: u32) -> Bool {
  require (bit >> 5) < @blocks.size
  claim result == not (old self).has(bit)
  claim every other: u32 { @has(other) == (other == bit or (old self).has(other)) }

  block = @blocks[bit >> 5]
  @blocks[bit >> 5] = block | (u32(1) << (bit & 31))
  (block >> (bit & 31)) & 1 == 0
}

pub inline fn Bitmap.prefetch(self, bit: u32) { @blocks.prefetch(bit >> 5) }
