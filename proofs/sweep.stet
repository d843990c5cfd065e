// Why the sweep keeps just what's marked: first in a block, then in a stripe, and then in the heap.
part of sweep

// Whether each word up to `end` was kept if it starts a marked object, or follows a word that was.
spec fn follows_marks(end: Int, before: [u64], marks: [u32], after: [u64]) -> Bool {
  every word in 0..end { follows_mark(word, before, marks, after) }
}

spec fn follows_mark(word: Int, before: [u64], marks: [u32], after: [u64]) -> Bool {
  is_live = if goes_on(before, word - 1) { goes_on(after, word - 1) } else { has_mark(marks, word) }
  goes_on(after, word) == (goes_on(before, word) and is_live)
}

spec fn swept_block(block: u64, pairs: u64, carry: u64) -> u64 {
  block & ((block +% (pairs +% (pairs & ~block)) +% carry) ^ block)
}

// The bit before bit k, where `first` stands for the one before bit 0.
spec fn bit_before(block: u64, k: Int, first: Bool) -> Bool {
  if k == 0 { first } else { has_bit(block, k - 1) }
}

spec fn pair_has_start(block: u64, pair: Int, comes_in: Bool) -> Bool {
  if has_bit(block, 2 * pair) {
    not bit_before(block, 2 * pair, comes_in)
  } else {
    has_bit(block, 2 * pair + 1)
  }
}

proof fn spreads_bits(marks: u32) {
  claim spread(marks) & 0xaaaa_aaaa_aaaa_aaaa == 0 by bits
  claim every pair in 0..32 { has_bit(spread(marks), 2 * pair) == has_bit32(marks, pair) } by bits
}

proof fn carries_follow_marks(block: u64, pairs: u64, comes_in: Bool, carry: u64) {
  require carry == 0 or (carry == 1 and comes_in)
  require pairs & 0xaaaa_aaaa_aaaa_aaaa == 0
  require every pair in 0..32 {
    not has_bit(pairs, 2 * pair) or pair_has_start(block, pair, comes_in)
  }

  spec kept = swept_block(block, pairs, carry)

  claim every k in 0..64 {
    has_bit(kept, k)
      == (has_bit(block, k)
        and if bit_before(block, k, comes_in) {
          bit_before(kept, k, carry == 1)
        } else {
          has_bit(pairs, k / 2 * 2)
        })
  } by bits
}

proof fn sweeps_block(i: Int, first: [u64], marks: [u32], before: [u64], after: [u64], carry: u64) {
  require 0 <= i < marks.size, first.size == marks.size, before.size == marks.size
  require marks_only_starts(marks, first), follows_marks(64 * i, first, marks, before)
  require carry == u64(goes_on(before, 64 * i - 1))
  require after == before.with_item_at(i, swept_block(first[i], spread(marks[i]), carry))
  claim follows_marks(64 * (i + 1), first, marks, after)

  comes_in = goes_on(first, 64 * i - 1)
  prove every pair in 0..32 {
    not has_bit32(marks[i], pair) or pair_has_start(first[i], pair, comes_in)
  } by {
    prove has_mark(marks, 64 * i + 2 * pair)
    prove has_start_in_pair(first, 64 * i + 2 * pair)
  }

  prove i == 0 or follows_mark(64 * i - 1, first, marks, before)
  spreads_bits(marks[i])
  carries_follow_marks(first[i], spread(marks[i]), comes_in, carry)
  prove every word in 0..64 * i { follows_mark(word, first, marks, after) } by {
    prove follows_mark(word, first, marks, before)
  }

  prove every word in 64 * i..64 * (i + 1) { follows_mark(word, first, marks, after) } by {
    k = word - 64 * i
    prove goes_on(first, word - 1) == bit_before(first[i], k, comes_in)
    prove goes_on(after, word - 1) == bit_before(after[i], k, carry == 1)
    prove has_mark(marks, word) == has_bit32(marks[i], k / 2)
    prove goes_on(first, word) == has_bit(first[i], k)
      and goes_on(after, word) == has_bit(after[i], k)
  }
}

proof fn follows_to_starts(before: [u64], marks: [u32], after: [u64]) {
  require follows_marks(64 * marks.size, before, marks, after)
  claim keeps_marked(before, marks, after)

  prove every word in 0..64 * marks.size {
    goes_on(after, word) == (goes_on(before, word) and has_mark(marks, start_of(before, word)))
  } by {
    follows_to_start(word, before, marks, after)
  }
}

proof fn follows_to_start(word: Int, before: [u64], marks: [u32], after: [u64]) {
  require word >= 0, follows_marks(word + 1, before, marks, after)
  claim goes_on(after, word) == (goes_on(before, word) and has_mark(marks, start_of(before, word)))

  prove follows_mark(word, before, marks, after)

  if word > 0 { follows_to_start(word - 1, before, marks, after) }
}

// If a survivor goes on past a stripe's end, it has the stripe's last mark.
proof fn last_mark_overhangs(before: [u64], marks: [u32], after: [u64], last: Int, pair: Int) {
  require before.size == marks.size, after.size == marks.size, goes_on(after, 64 * marks.size - 1)
  require marks_only_starts(marks, before), keeps_marked(before, marks, after)
  require 0 <= last < marks.size,
    marks[last] != 0,
    every i in last + 1..marks.size { marks[i] == 0 }
  require pair == 2 * (marks[last].bit_width() - 1)
  claim start_of(before, 64 * marks.size - 1)
    == 64 * last + pair + Int(not has_bit(after[last], pair))

  (object, word) = (start_of(before, 64 * marks.size - 1), 64 * last + pair)
  has_highest_bit(marks[last])
  prove has_mark(marks, word) and has_mark(marks, object)
  prove object <= word + 1
  prove has_start_in_pair(before, word)
  prove is_start(before, word) or is_start(before, word + 1)
  prove object == word + Int(not goes_on(before, word))
  prove goes_on(after, word) == goes_on(before, word)
}

proof fn has_highest_bit(block: u32) {
  require block != 0
  claim has_bit32(block, block.bit_width() - 1)
  claim every k in 0..32 { k < block.bit_width() or not has_bit32(block, k) }
}
