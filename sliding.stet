// Moves the survivors' words down to their new places, in rising order of address. A word may land
// on one that has only just moved, so this keeps to one thread.
import ./extents { Extents }
import ./fingerprint { Fingerprint }
import ./free_lists { Address }
import ./heap { Population }
import ./layout { Layout }

pub data Slid { extents: Extents, moved: Population }

// It never reads a header. It moves a stretch at a time, which is the words in a block from one gap
// or pin to the next.
pub simd fn slide(edit words: [u32], plan: Layout, edit history: Fingerprint) -> Slid {
  var extents = Extents.new(u32(words.size)), moved = Population {}
  for block, old_extents in plan.survivors.blocks {
    var remaining = plan.survivors.used(block)
    while remaining != 0 {
      stretch = first_stretch(remaining, plan.pinned[block])
      remaining ^= stretch
      (offset, size) = (stretch.trailing_zeros(), stretch.count_ones())
      from = Address(64 * block + offset)
      to = plan.destination(from)
      extents.add_bits(to, (old_extents & stretch) >> offset)
      if to == from { continue }

      words.copy_items(from, to, size)
      history.note(from, to)
      history.note(from, u32(size))
      moved.objects += (plan.survivors.starts_in(block) & stretch).count_ones()
      moved.words += size
    }
  }

  Slid { extents, moved }
}

// Returns the lowest run of ones in `used`, up to any pin that comes after its first.
inline fn first_stretch(used: u64, pinned: u64) -> u64 {
  first = used & (0 -% used)
  joined = (used & ~pinned) | first
  joined & ~(joined +% first)
}
