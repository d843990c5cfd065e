// Why sliding puts each word in its place: a stretch only lands on words that have already moved.
part of sliding

// Whether the words below `end` have slid, and the rest haven't been touched.
spec fn is_underway(end: Int, layout: Layout, before: [u32], after: [u32], blocks: [u64]) -> Bool {
  has_slid(end, layout, before, after, blocks)
    and (every word in max(end, 0)..before.size { after[word] == before[word] })
    and every place in 0..64 * blocks.size {
      not goes_on(blocks, place) or place < packed_end(layout.survivors.blocks, layout.pinned, end)
    }
}

// Whether `remaining` has a block's words that are in use, from bit `done` on.
spec fn is_left(remaining: u64, blocks: [u64], block: Int, done: Int) -> Bool {
  every k in 0..64 {
    has_bit(remaining, k) == (k >= done and is_used(blocks, 64 * block + k))
  }
}

// Whether these words are all in use, and none but the first is pinned.
spec fn is_stretch(from: Int, size: Int, layout: Layout) -> Bool {
  size > 0
    and (every word in from..from + size { is_used(layout.survivors.blocks, word) })
    and every word in from + 1..from + size { not is_pinned(layout.pinned, word) }
}

// The bits from `start` up to `end`.
spec fn ones(start: Int, end: Int) -> u64 {
  if 0 <= start < end <= 64 {
    (u64.max_value() >> (64 - end)) & (u64.max_value() <<% start)
  } else {
    0
  }
}

proof fn counts_ones(start: Int, end: Int) {
  require 0 <= start < end <= 64
  claim ones(start, end).count_ones() == end - start by bits
  claim every k in 0..64 { has_bit(ones(start, end), k) == (start <= k < end) } by bits
}

proof fn stretch_is_a_run(used: u64, pinned: u64, offset: Int, end: Int) {
  spec stretch = first_stretch(used, pinned)

  require used != 0, offset == stretch.trailing_zeros(), end == stretch.bit_width()

  claim 0 <= offset < end <= 64 and stretch == ones(offset, end) by bits
  claim used & ones(0, end) == stretch by bits
  claim pinned & ones(offset + 1, end) == 0 by bits
}

proof fn finds_stretch(
  layout: Layout,
  block: Int,
  done: Int,
  remaining: u64,
  stretch: u64,
  offset: Int,
  size: Int,
) {
  require 0 <= block < layout.pinned.size, 0 <= done <= 64, remaining != 0
  require is_left(remaining, layout.survivors.blocks, block, done)
  require stretch == first_stretch(remaining, layout.pinned[block])
  require offset == stretch.trailing_zeros(), size == stretch.count_ones()

  spec (blocks, from) = (layout.survivors.blocks, 64 * block + offset)

  claim done <= offset < offset + size <= 64 and is_stretch(from, size, layout)
  claim every word in 64 * block + done..from { not is_used(blocks, word) }
  claim is_left(remaining ^ stretch, blocks, block, offset + size)
  claim every k in 0..64 {
    has_bit((blocks[block] & stretch) >> offset, k) == (k < size and goes_on(blocks, from + k))
  }

  end = stretch.bit_width()
  stretch_is_a_run(remaining, layout.pinned[block], offset, end)
  counts_ones(offset, end)
  counts_ones(0, end)
  prove every k in 0..64 { k >= end or has_bit(remaining, k) == (k >= offset) }
  prove every k in 0..64 {
    k <= offset or k >= end or not has_bit(layout.pinned[block], k)
  }
}

proof fn skips_gap(
  start: Int,
  end: Int,
  layout: Layout,
  before: [u32],
  after: [u32],
  blocks: [u64],
) {
  require 0 <= start <= end, is_underway(start, layout, before, after, blocks)
  require every word in start..end { not is_used(layout.survivors.blocks, word) }
  claim is_underway(end, layout, before, after, blocks)
}

proof fn slides_stretch(
  from: Int,
  size: Int,
  layout: Layout,
  first: [u32],
  before: [u32],
  after: [u32],
  blocks_before: [u64],
  blocks_after: [u64],
) {
  spec (to, blocks) = (layout.place(from), layout.survivors.blocks)

  require from >= 0,
    is_stretch(from, size, layout),
    is_underway(from, layout, first, before, blocks_before)
  require after.size == before.size, to == from or from + size <= before.size
  require every place, word in after {
    word == before[if to <= place < to + size { place - to + from } else { place }]
  }

  require blocks_after.size == blocks_before.size
  require every place in 0..to + size + 64 * blocks_after.size {
    goes_on(blocks_after, place)
      == (goes_on(blocks_before, place)
        or (to <= place < to + size and goes_on(blocks, place - to + from)))
  }

  claim is_underway(from + size, layout, first, after, blocks_after)

  prove every word in 0..from { not is_used(blocks, word) or layout.place(word) < to } by {
    keeps_order(layout, word, from)
  }

  prove every word in from..from + size { layout.place(word) == to + word - from }
}
