// The heap is cut into stripes of equal size, which are dealt out to the workers in rotation. Each
// worker's bitmap has the bits for its own stripes, one stripe after another.
part proofs/stripes

import ./extents { Extents }
import ./free_lists { Address }

// A program can't run on more cores than this.
pub type WorkerCount = Int where 1 <= it <= 256

// A stripe has 2^n words. The smallest fills one block of a bitmap, and the largest holds any heap.
pub type StripeBits = Int where 6 <= it <= 32

// Marking divides by the number of workers twice for each reference, so it multiplies by this
// fixed-point reciprocal instead. With 34 bits, that's exact for any stripe and any number of
// workers.
const reciprocal_bits = 34

pub type Stripes {
  pub readonly heap_size: u32,
  pub readonly bits: StripeBits,
  pub readonly workers: WorkerCount,
  reciprocal: Int where 0 < it <= 1 << reciprocal_bits,
}
  claim 0 <= @reciprocal * @workers - (1 << reciprocal_bits) < @workers

// There are at most 2^32 words, in stripes of at least 2^6.
pub type StripeNumber = Int where 0 <= it < 1 << 26

pub fn Stripes.new(heap_size: u32, bits: StripeBits, workers: WorkerCount) -> Stripes {
  Stripes { heap_size, bits, workers, reciprocal: (1 << reciprocal_bits).ceil_div(workers) }
}

// For each number of workers, this undoes multiplying by its odd factor.
const odd_inverses: List<u32> =
  List.filled_by(257, workers => inverse(u32(workers >> max(workers, 1).trailing_zeros())))

// Returns the number that an odd one can be multiplied by to get 1, in 32 bits.
fn inverse(odd: u32) -> u32 {
  // This starts with three bits right, and each of Newton's steps doubles that.
  var guess = odd
  for _ in 0..4 { guess = guess *% (2 -% odd *% guess) }
  guess
}

pub inline fn Stripes.size(self) -> Int { 1 << @bits }

// The last stripe may be short.
pub fn Stripes.count(self) -> Int { Int(@heap_size).ceil_div(@size()) }

pub inline fn Stripes.stripe_of(self, address: Address) -> StripeNumber { Int(address) >> @bits }

pub inline fn Stripes.owner(self, stripe: StripeNumber) -> Int {
  claim result == stripe % @workers

  stripe - @rank(stripe) * @workers
}

// Returns how many of its owner's stripes come before this one.
pub inline fn Stripes.rank(self, stripe: StripeNumber) -> Int {
  claim result == stripe / @workers

  (stripe * @reciprocal) >> reciprocal_bits
}

pub inline fn Stripes.owner_of(self, address: Address) -> Int { @owner(@stripe_of(address)) }

// Does the same in 32 bits, so that vectors can. The first product is the fraction of the way round
// the workers that the stripe is, which is only exact enough if there are few of them.
pub inline fn Stripes.owner_among_few(self, address: Address) -> u32 {
  require @workers <= 32
  claim result == @owner_of(address)

  stripe = (address >> 1) >> (@bits - 1)
  fraction = stripe *% u32.wrap((@reciprocal + 3) >> (reciprocal_bits - 32))
  prove stripe == @stripe_of(address)
  proof fraction_gives_owner(stripe, @workers, (@reciprocal + 3) / 4, fraction)
  (((fraction >> 8) + 1) * u32(@workers)) >> 24
}

// Returns the position of an address's bit in its owner's bitmap. No object has fewer than two
// words, so there's one bit for each pair.
pub inline fn Stripes.mark_bit(self, address: Address) -> u32 {
  u32(((@rank(@stripe_of(address)) << @bits) + (Int(address) & (@size() - 1))) >> 1)
}

// Does the same in 32 bits, so that vectors can. Counting from the owner's first stripe leaves a
// multiple of the number of workers, which a shift and one product divide exactly.
pub inline fn Stripes.mark_bit_for(self, owner: u32, address: Address) -> u32 {
  claim if owner == @owner_of(address) { result == @mark_bit(address) }

  (pair, pair_bits) = (address >> 1, @bits - 1)
  rank =
    (((pair >> pair_bits) -% owner) >> u32(@workers).trailing_zeros()) *% odd_inverses[@workers]
  prove pair >> pair_bits == @stripe_of(address)
  proof inverse_divides(@rank(@stripe_of(address)), @workers, (pair >> pair_bits) -% owner)
  proof if owner == @owner_of(address) { joins_rank_and_offset(rank, address, @bits) }

  (rank <<% pair_bits) | (pair & ((u32(1) << pair_bits) - 1))
}

// Returns how many of the heap's words are in a worker's stripes.
pub fn Stripes.words_owned(self, worker: Size) -> Int {
  round = @size() * @workers
  in_last_round = Int(@heap_size) % round - worker * @size()
  Int(@heap_size) / round * @size() + in_last_round.clamp(0, @size())
}

// Only the two words of a pair have the same mark bit.
pub proof fn no_bit_is_shared(stripes: Stripes, a: Address, b: Address) {
  claim a / 2 == b / 2
    or stripes.owner_of(a) != stripes.owner_of(b)
    or stripes.mark_bit(a) != stripes.mark_bit(b)
}

// So marking one object can never make another look marked.
pub proof fn no_objects_share_a_bit(stripes: Stripes, objects: Extents, a: Address, b: Address) {
  require objects.has(a), objects.has(b), a != b
  claim stripes.owner_of(a) != stripes.owner_of(b) or stripes.mark_bit(a) != stripes.mark_bit(b)

  // They start in different pairs of words.
  extents.objects_are_two_words_apart(objects, a, b)
  no_bit_is_shared(stripes, a, b)
}
