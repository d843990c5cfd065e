// Why the sweep keeps just what's marked: first in a block, then in a stripe, and then in the heap.
part of sweep

// Whether each word up to `end` was kept if it starts a marked object, or follows a word that was.
spec fn follows_marks(end: Int, before: [u64], marks: [u32], after: [u64]) -> Bool {
  every word in 0..end { follows_mark(word, before, marks, after) }
}

spec fn follows_mark(word: Int, before: [u64], marks: [u32], after: [u64]) -> Bool {
  is_live = if goes_on(before, word - 1) { goes_on(after, word - 1) } else { has_mark(marks, word) }
  goes_on(after, word) == (goes_on(before, word) and is_live)
}

spec fn swept_block(block: u64, pairs: u64, carry: u64) -> u64 {
  block & ((block +% (pairs +% (pairs & ~block)) +% carry) ^ block)
}

// The bit before bit k, where `first` stands for the one before bit 0.
spec fn bit_before(block: u64, k: Int, first: Bool) -> Bool {
  if k == 0 { first } else { has_bit(block, k - 1) }
}

spec fn pair_has_start(block: u64, pair: Int, comes_in: Bool) -> Bool {
  if has_bit(block, 2 * pair) {
    not bit_before(block, 2 * pair, comes_in)
  } else {
    has_bit(block, 2 * pair + 1)
  }
}

proof fn spreads_bits(marks: u32) {
  claim spread(marks) & 0xaaaa_aaaa_aaaa_aaaa == 0 by bits
  claim every pair in 0..32 { has_bit(spread(marks), 2 * pair) == has_bit32(marks, pair) } by bits
}

proof fn carries_follow_marks(block: u64, pairs: u64, comes_in: Bool, carry: u64) {
  require carry == 0 or (carry == 1 and comes_in)
  require pairs & 0xaaaa_aaaa_aaaa_aaaa == 0
  require every pair in 0..32 {
    not has_bit(pairs, 2 * pair) or pair_has_start(block, pair, comes_in)
  }

  spec kept = swept_block(block, pairs, carry)

  claim every k in 0..64 {
    has_bit(kept, k)
      == (has_bit(block, k)
        and if bit_before(block, k, comes_in) {
          bit_before(kept, k, carry == 1)
        } else {
          has_bit(pairs, k / 2 * 2)
        })
  } by bits
}

proof fn sweeps_block(i: Int, first: [u64], marks: [u32], before: [u64], after: [u64], carry: u64) {
  require 0 <= i < marks.size, first.size == marks.size, before.size == marks.size
  require marks_only_starts(marks, first), follows_marks(64 * i, first, marks, before)
  require carry == u64(goes_on(before, 64 * i - 1))
  require after == before.with_item_at(i, swept_block(first[i], spread(marks[i]), carry))
  claim follows_marks(64 * (i + 1), first, marks, after)

  comes_in = goes_on(first, 64 * i - 1)
  prove every pair in 0..32 {
    not has_bit32(marks[i], pair) or pair_has_start(first[i], pair, comes_in)
  } by {
    prove has_start_in_pair(first, 64 * i + 2 * pair)
  }

  spreads_bits(marks[i])
  carries_follow_marks(first[i], spread(marks[i]), comes_in, carry)
  prove every word in 0..64 * i { follows_mark(word, first, marks, after) }
}

// If a survivor goes on past a stripe's end, it has the stripe's last mark.
proof fn last_mark_overhangs(before: [u64], marks: [u32], after: [u64], last: Int, pair: Int) {
  require before.size == marks.size, after.size == marks.size, goes_on(after, 64 * marks.size - 1)
  require marks_only_starts(marks, before), keeps_marked(before, marks, after)
  require 0 <= last < marks.size,
    marks[last] != 0,
    every i in last + 1..marks.size { marks[i] == 0 }
  require pair == 2 * (marks[last].bit_width() - 1)
  claim start_of(before, 64 * marks.size - 1)
    == 64 * last + pair + Int(not has_bit(after[last], pair))

  (object, word) = (start_of(before, 64 * marks.size - 1), 64 * last + pair)
  has_highest_bit(marks[last])
  prove has_mark(marks, word) and has_mark(marks, object)
}

proof fn has_highest_bit(block: u32) {
  require block != 0
  claim has_bit32(block, block.bit_width() - 1)
  claim every k in 0..32 { k < block.bit_width() or not has_bit32(block, k) }
}

spec fn is_inside(blocks: [u64], heap_size: Int) -> Bool {
  every word in 0..64 * blocks.size { word + 1 < heap_size or not goes_on(blocks, word) }
}

spec fn stripe_start(word: Int, stripes: Stripes) -> Int {
  opaque

  word / stripes.size() * stripes.size()
}

proof fn places_words(stripe: Int, stripes: Stripes) {
  require stripe >= 0

  spec start = stripe * stripes.size()

  claim every word in 0..start + stripes.size() {
    if word < start {
      stripe_start(word, stripes) <= start
    } else {
      stripe_start(word, stripes) == start
    }
  }
}

proof fn stripes_cover_heap(stripes: Stripes) {
  claim stripes.size() >= 64 and stripes.size() % 64 == 0
  claim stripes.heap_size <= stripes.count() * stripes.size() <= 1 << 32
}

// A stripe's part of its owner's bitmap has the bits of its words, in order.
proof fn finds_marks(stripe: Int, marks: [u32], stripes: Stripes, workers: [Worker]) {
  require 0 <= stripe < stripes.count(), stripe < 1 << 26, stripes.owner(stripe) < workers.size
  require marks == workers[stripes.owner(stripe)].marks.blocks.chunk_up_to(
    stripes.rank(stripe),
    stripes.size() / 64,
  )
  claim every offset in 0..64 * marks.size {
    has_mark(marks, offset) == is_marked(stripe * stripes.size() + offset, stripes, workers)
  } by {
    finds_mark_bit(stripe, offset, stripes)
  }
}

proof fn finds_mark_bit(stripe: Int, offset: Int, stripes: Stripes) {
  require 0 <= stripe < stripes.count(), stripe < 1 << 26, 0 <= offset < stripes.size()

  spec word = stripe * stripes.size() + offset

  claim 0 <= word < 1 << 32 and stripes.stripe_of(Address(word)) == stripe by { cases stripes.bits }
  claim stripes.mark_bit(Address(word))
    == 32 * (stripes.rank(stripe) * (stripes.size() / 64)) + offset / 2
}

spec fn survives_in_stripe(word: Int, blocks: [u64], stripes: Stripes, workers: [Worker]) -> Bool {
  survives(word, blocks, stripes, workers) and start_of(blocks, word) >= stripe_start(word, stripes)
}

spec fn lists_overhangs(
  count: Int,
  swept: [SweptStripe],
  blocks: [u64],
  stripes: Stripes,
  workers: [Worker],
) -> Bool {
  count <= swept.size and every number in 0..count {
    last = (number + 1) * stripes.size() - 1
    match swept[number].overhanging {
      some(object) =>
        survives_in_stripe(last, blocks, stripes, workers) and object == start_of(blocks, last)
      none => not survives_in_stripe(last, blocks, stripes, workers)
    }
  }
}

// This puts what `keep_marked` claims in terms of the whole heap.
proof fn sweeps_stripe(
  stripe: Int,
  from: Int,
  blocks: [u64],
  before: [u64],
  marks: [u32],
  after: [u64],
  stripes: Stripes,
  workers: [Worker],
) {
  spec start = 64 * from
  spec end = start + stripes.size()

  require stripe >= 0,
    start == stripe * stripes.size(),
    before.size == marks.size,
    after.size == marks.size
  require 0 <= from <= blocks.size - before.size, before == blocks[from..from + before.size]
  require min(end, stripes.heap_size) <= start + 64 * marks.size <= end
  require is_inside(blocks, stripes.heap_size), marks_only_objects(blocks, stripes, workers)
  require every offset in 0..64 * marks.size {
    has_mark(marks, offset) == is_marked(start + offset, stripes, workers)
  }

  claim marks_only_starts(marks, before)
  claim if keeps_marked(before, marks, after) {
    every word in start..end {
      goes_on(after, word - start) == survives_in_stripe(word, blocks, stripes, workers)
        and (not goes_on(after, word - start)
          or start_of(blocks, word) == start + start_of(before, word - start))
    }
  }

  claim start + 64 * marks.size == end or not goes_on(before, 64 * marks.size - 1)

  places_words(stripe, stripes)
  prove every offset in 0..64 * marks.size {
    goes_on(before, offset) == goes_on(blocks, start + offset)
      and start_of(before, offset) == max(start_of(blocks, start + offset) - start, 0)
  }

  // That first word isn't marked, since no object starts in its pair.
  prove if has_mark(marks, 0) { has_start_in_pair(blocks, start) }
}

// Whether the survivors that start below `end` are whole, and the others stop at their stripe's
// end.
spec fn is_mended_below(
  end: Int,
  first: [u64],
  blocks: [u64],
  stripes: Stripes,
  workers: [Worker],
) -> Bool {
  blocks.size == first.size and every word in 0..64 * first.size {
    goes_on(blocks, word)
      == if start_of(first, word) < end {
        survives(word, first, stripes, workers)
      } else {
        survives_in_stripe(word, first, stripes, workers)
      }
  }
}

// Whether the bits that belong to an object are just those from its start to its last word but one.
spec fn ends_at(blocks: [u64], object: Int, end: Int) -> Bool {
  every word in object..64 * blocks.size {
    (goes_on(blocks, word) and start_of(blocks, word) == object) == (word < end - 1)
  }
}

proof fn mends_stripe(
  stripe: Int,
  object_end: Int,
  first: [u64],
  before: [u64],
  after: [u64],
  stripes: Stripes,
  workers: [Worker],
) {
  spec start = stripe * stripes.size()
  spec end = (stripe + 1) * stripes.size()

  require stripe >= 0, is_mended_below(start, first, before, stripes, workers)
  require if survives_in_stripe(end - 1, first, stripes, workers) {
    ends_at(first, start_of(first, end - 1), object_end)
  } else {
    object_end == 0
  }

  require after.size == before.size and every word in 0..64 * after.size {
    goes_on(after, word) == (goes_on(before, word) or end <= word < object_end - 1)
  }

  claim is_mended_below(end, first, after, stripes, workers)

  places_words(stripe, stripes)
}
