// Says where each object starts and ends, so that the sweep needn't read the heap.
//
// There's a bit for each word, which is set if the next word belongs to the same object. So an
// object of four words is 1110, and a free word is 0. No object has fewer than two words.
import ./free_lists { Address }

// Bit i is bit i % 64 of block i / 64.
pub data Extents { blocks: List<u64> }

// Whether a word's bit is set, so that its object goes on into the next word.
pub spec fn goes_on(blocks: [u64], word: Int) -> Bool {
  0 <= word < 64 * blocks.size and has_bit(blocks[word / 64], word % 64)
}

pub spec fn is_start(blocks: [u64], word: Int) -> Bool {
  goes_on(blocks, word) and not goes_on(blocks, word - 1)
}

pub spec fn is_used(blocks: [u64], word: Int) -> Bool {
  goes_on(blocks, word) or goes_on(blocks, word - 1)
}

// The first word of the object that a word is in. A free word is its own start.
pub spec fn start_of(blocks: [u64], word: Int) -> Int {
  decreases max(word, 0)
  claim min(word, 0) <= result <= word and not goes_on(blocks, result - 1)
  claim every earlier in result..word { goes_on(blocks, earlier) }

  if goes_on(blocks, word - 1) { start_of(blocks, word - 1) } else { word }
}

// Returns the extents of an empty heap. The last block always has a bit that's past the heap's end.
pub fn Extents.new(heap_size: u32) -> Extents {
  claim every word: Int { not goes_on(result.blocks, word) }

  Extents { blocks: List.filled(Int(heap_size) / 64 + 1, 0) }
}

// Makes room for a larger heap, whose new words are free.
pub fn Extents.grow_to(edit self, heap_size: u32) {
  claim heap_size < 64 * @blocks.size and @blocks.size >= old @blocks.size
  claim every word: Int { goes_on(@blocks, word) == goes_on(old @blocks, word) }

  @blocks.grow_to(Int(heap_size) / 64 + 1, 0)
}

// Whether an object starts at this address.
pub inline fn Extents.has(self, address: Address) -> Bool {
  claim result == is_start(@blocks, address)

  block = @blocks.get(address >> 6) else return false
  if address & 63 == 0 { return block & ~@carry_into(address >> 6) & 1 == 1 }
  (block >> ((address - 1) & 63)) & 3 == 2
}

// The bits have no way to say anything else, whatever is written to them.
pub proof fn objects_are_two_words_apart(extents: Extents, a: Address, b: Address) {
  require extents.has(a), extents.has(b), a != b
  claim (Int(a) - Int(b)).abs() >= 2
}

// Records that the words from `start` up to `end` belong to one object.
pub inline fn Extents.add(edit self, start: Size, end: Size) {
  require start < end
  claim @blocks.size == old @blocks.size
  claim every word in 0..64 * @blocks.size {
    goes_on(@blocks, word) == (goes_on(old @blocks, word) or start <= word < end - 1)
  }

  last = end - 1
  from_start = u64.max_value() <<% (start & 63)
  before_last = (u64(1) << (last & 63)) - 1
  if start >> 6 == last >> 6 {
    @blocks[start >> 6] |= from_start & before_last
  } else {
    @blocks[start >> 6] |= from_start
    for i in (start >> 6) + 1..last >> 6 { @blocks[i] = u64.max_value() }
    @blocks[last >> 6] |= before_last
  }
}

// Sets the bits of the words from `start` on that are set in `bits`, from its lowest.
pub inline fn Extents.add_bits(edit self, start: Size, bits: u64) {
  claim @blocks.size == old @blocks.size
  claim every word: Int {
    goes_on(@blocks, word) == (goes_on(old @blocks, word) or has_bit(bits, word - start))
  }

  proof splits_bits(bits, start & 63)
  @blocks[start >> 6] |= bits <<% (start & 63)
  overflow = bits >> 1 >> (63 - (start & 63))
  if overflow != 0 { @blocks[(start >> 6) + 1] |= overflow }
}

proof fn splits_bits(bits: u64, shift: Int) {
  require 0 <= shift < 64
  claim every k in 0..64 { has_bit(bits <<% shift, k) == has_bit(bits, k - shift) } by bits
  claim every k in 0..64 {
    has_bit(bits >> 1 >> (63 - shift), k) == has_bit(bits, 64 + k - shift)
  } by bits
}

pub inline fn Extents.prefetch(self, address: Address) { @blocks.prefetch(address >> 6) }

// Returns the address of every object, in rising order.
pub fn Extents.starts(self) -> List<Address> {
  var starts = List<Address>()
  for i in 0..@blocks.size {
    var remaining = @starts_in(i)
    while remaining != 0 {
      starts.push(Address(64 * i + remaining.trailing_zeros()))
      remaining &= remaining - 1  // This clears the lowest bit that's set.
    }
  }

  starts
}

// Returns a bit for each word of a block, which is set if an object starts at the word.
pub inline fn Extents.starts_in(self, block: Size) -> u64 {
  claim every k in 0..64 { has_bit(result, k) == is_start(@blocks, 64 * block + k) }

  @blocks[block] & ~(@blocks[block] <<% 1 | @carry_into(block))
}

// Whether `starts` has the objects that start in the block at `first`, from bit `done` on.
pub spec fn are_left(starts: u64, blocks: [u64], first: Int, done: Int) -> Bool {
  every k in 0..64 {
    has_bit(starts, k) == (k >= done and is_start(blocks, first + k))
  }
}

// The lowest bit that's left is the next object.
pub proof fn finds_start(starts: u64, blocks: [u64], first: Int, done: Int) {
  spec offset = starts.trailing_zeros()

  require starts != 0, done >= 0, are_left(starts, blocks, first, done)

  claim done <= offset < 64 and is_start(blocks, first + offset)
  claim every word in first + done..first + offset { not is_start(blocks, word) }
  claim are_left(starts & (starts - 1), blocks, first, offset + 1)
}

// Returns a bit for each word of a block, which is set if the word is in an object.
pub inline fn Extents.used(self, block: Size) -> u64 {
  claim every k in 0..64 { has_bit(result, k) == is_used(@blocks, 64 * block + k) }

  @blocks[block] | @blocks[block] <<% 1 | @carry_into(block)
}

// Returns 1 if a block's first word continues an object, and otherwise 0.
inline fn Extents.carry_into(self, block: Size) -> u64 {
  if block == 0 { 0 } else { @blocks[block - 1] >> 63 }
}
