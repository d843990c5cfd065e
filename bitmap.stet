// A worker's mark bits.

// Memory is asked for this many bits before it's needed.
const lead = 32

// Bit i is bit i % 32 of block i / 32.
pub data Bitmap { blocks: List<u32> }

// Returns a bitmap with room for `size` bits, none of them set.
pub fn Bitmap.new(size: Size) -> Bitmap {
  claim every bit: u32 { not result.has(bit) }

  Bitmap { blocks: List.filled(size.ceil_div(32), 0) }
}

// A bit that's past the end isn't set.
pub inline fn Bitmap.has(self, bit: u32) -> Bool {
  @blocks.get(bit >> 5) is some(block) and (block >> (bit & 31)) & 1 == 1
}

// Sets a bit, and returns true if it wasn't set before.
pub inline fn Bitmap.add(edit self, bit: u32) -> Bool {
  require (bit >> 5) < @blocks.size
  claim result == not (old self).has(bit)
  claim every other: u32 { @has(other) == (other == bit or (old self).has(other)) }

  block = @blocks[bit >> 5]
  @blocks[bit >> 5] = block | (u32(1) << (bit & 31))
  (block >> (bit & 31)) & 1 == 0
}

// Sets each of these bits in turn, and replaces it with 1 if it wasn't set before, or else 0.
pub inline fn Bitmap.add_each(edit self, edit bits: [u32]) {
  claim has_added(bits.size, old self, old bits, self, bits)

  for bit in bits.first_items(lead) { @prefetch(bit) }
  for i in 0..bits.size - lead {
    invariant has_added(i, old self, old bits, self, bits)

    @prefetch(bits[i + lead])
    bits[i] = u32(@add(bits[i]))
  }

  for i in max(bits.size - lead, 0)..bits.size {
    invariant has_added(i, old self, old bits, self, bits)

    bits[i] = u32(@add(bits[i]))
  }
}

// Whether the first `count` bits have been set, and each has been replaced by whether it was new.
spec fn has_added(count: Int, before: Bitmap, bits: [u32], after: Bitmap, news: [u32]) -> Bool {
  0 <= count <= bits.size
    and news.size == bits.size
    and (every bit: u32 {
      after.has(bit) == (before.has(bit) or bits[..count].has(bit))
    })
    and every i, bit in bits {
      news[i] == if i < count { u32(not before.has(bit) and not bits[..i].has(bit)) } else { bit }
    }
}

pub inline fn Bitmap.prefetch(self, bit: u32) { @blocks.prefetch(bit >> 5) }
