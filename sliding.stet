// Moves the survivors' words down to their new places, in rising order of address. A word may land
// on one that has only just moved, so this keeps to one thread.
part proofs/sliding

import ./extents { Extents, goes_on, is_used }
import ./fingerprint { Fingerprint }
import ./free_lists { Address }
import ./heap { Population }
import ./layout { Layout, is_pinned, keeps_order, packed_end }

pub data Slid { extents: Extents, moved: Population }

// Whether each of the survivors' words below `end` is in its place, with its bit of the extents. No
// other bit is set.
pub spec fn has_slid(end: Int, layout: Layout, before: [u32], after: [u32], blocks: [u64]) -> Bool {
  after.size == before.size
    and (every word in 0..min(end, before.size) {
      if is_used(layout.survivors.blocks, word) {
        after[layout.place(word)] == before[word]
          and goes_on(blocks, layout.place(word)) == goes_on(layout.survivors.blocks, word)
      }
    })
    and every place in 0..64 * blocks.size {
      not goes_on(blocks, place) or is_filled(place, layout, end)
    }
}

// Whether a word below `end` goes to this place, and isn't the last of its object.
pub spec fn is_filled(place: Int, layout: Layout, end: Int) -> Bool {
  any word in 0..end {
    goes_on(layout.survivors.blocks, word) and layout.place(word) == place
  }
}

// It never reads a header. It moves a stretch at a time, which is the words in a block from one gap
// or pin to the next.
pub simd fn slide(edit words: [u32], layout: Layout, edit history: Fingerprint) -> Slid {
  claim has_slid(64 * layout.survivors.blocks.size, layout, old words, words, result.extents.blocks)
  claim result.extents.blocks.size == words.size / 64 + 1 and words.size <= u32.max_value()

  var extents = Extents.new(u32(words.size)), moved = Population {}
  for block, old_extents in layout.survivors.blocks {
    // The earlier blocks' words are in their places, and no later word has been written over.
    invariant is_underway(64 * block, layout, old words, words, extents.blocks)

    var remaining = layout.survivors.used(block)
    spec var done = 0
    while remaining != 0 {
      // `remaining` has the block's used words from `done` on.
      invariant 0 <= done <= 64 and is_left(remaining, layout.survivors.blocks, block, done)

      // The same goes for this block's first `done` words.
      invariant is_underway(64 * block + done, layout, old words, words, extents.blocks)

      stretch = first_stretch(remaining, layout.pinned[block])
      (offset, size) = (stretch.trailing_zeros(), stretch.count_ones())
      proof finds_stretch(layout, block, done, remaining, stretch, offset, size)
      remaining ^= stretch
      from = Address(64 * block + offset)
      to = layout.destination(from)
      spec (earlier_words, earlier_blocks) = (words, extents.blocks)
      proof skips_gap(64 * block + done, from, layout, old words, words, extents.blocks)
      extents.add_bits(to, (old_extents & stretch) >> offset)
      if to != from {
        words.copy_items(from, to, size)
        history.note(from, to)
        history.note(from, u32(size))
        moved.objects += (layout.survivors.starts_in(block) & stretch).count_ones()
        moved.words += size
      }

      proof slides_stretch(
        from,
        size,
        layout,
        old words,
        earlier_words,
        words,
        earlier_blocks,
        extents.blocks,
      )
      spec done = offset + size
    }

    proof skips_gap(64 * block + done, 64 * block + 64, layout, old words, words, extents.blocks)
  }

  Slid { extents, moved }
}

// Returns the lowest run of ones in `used`, up to any pin that comes after its first.
inline fn first_stretch(used: u64, pinned: u64) -> u64 {
  first = used & (0 -% used)
  joined = (used & ~pinned) | first
  joined & ~(joined +% first)
}
