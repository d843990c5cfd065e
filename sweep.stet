// The sweep phase. Each stripe drops the extents of its unmarked objects, 64 words at a time, and
// then the gaps that are left become the free lists.
part proofs/sweep

import parallel
import ./extents { goes_on, is_start, start_of }
import ./free_lists { Address }
import ./gaps
import ./heap { Heap, Population }
import ./stripes { Stripes }
import ./worker { Worker }

type SweptStripe {
  survivors: Population = Population {},  // Only their words that are in the stripe.
  overhanging: Address? = none,           // The last survivor, if it goes on into the next stripe.
}

// Whether the owner of a word's stripe has set its mark bit.
pub spec fn is_marked(word: Int, stripes: Stripes, workers: [Worker]) -> Bool {
  opaque

  0 <= word < 1 << 32
    and workers.get(stripes.owner_of(Address(word))) is some(owner)
    and owner.marks.has(stripes.mark_bit(Address(word)))
}

pub spec fn marks_only_objects(blocks: [u64], stripes: Stripes, workers: [Worker]) -> Bool {
  every word in 0..64 * blocks.size {
    not is_marked(word, stripes, workers) or has_start_in_pair(blocks, word)
  }
}

// Whether a word's bit is set, and is part of a marked object's extent.
spec fn survives(word: Int, blocks: [u64], stripes: Stripes, workers: [Worker]) -> Bool {
  goes_on(blocks, word) and is_marked(start_of(blocks, word), stripes, workers)
}

// What the sweep relies on.
pub spec fn can_sweep(target: Heap, stripes: Stripes, workers: [Worker]) -> Bool {
  stripes.heap_size == target.words.size
    and heap.agrees_with_headers(target.extents.blocks, target.words)
    and marks_only_objects(target.extents.blocks, stripes, workers)
}

// Whether each marked object has kept its whole extent, and nothing else is left.
pub spec fn is_swept(before: [u64], after: [u64], stripes: Stripes, workers: [Worker]) -> Bool {
  after.size == before.size and every word in 0..64 * before.size {
    goes_on(after, word) == survives(word, before, stripes, workers)
  }
}

// Frees each object that isn't marked, and returns the survivors in each worker's stripes.
pub fn sweep(edit target: Heap, stripes: Stripes, workers: [Worker]) -> List<Population> {
  spec is_valid = can_sweep(old target, stripes, workers)
  spec first = (old target).extents.blocks

  claim target.words == (old target).words
  claim if is_valid { is_swept(first, target.extents.blocks, stripes, workers) }
  claim if is_valid {
    every object: Address {
      target.has(object) == ((old target).has(object) and is_marked(object, stripes, workers))
    }
  }

  // The free lists come from what's left, so neither the stripes nor the workers affect them.
  claim identical(
    some(target.free),
    gaps.rebuilt((old target).free, target.extents, stripes.heap_size),
  )

  swept = sweep_stripes(edit target.extents.blocks, stripes, workers)

  // A stripe can't tell whether an object that came in from another survives, so it dropped it.
  var shares = List.filled(stripes.workers, Population {})
  for number, stripe in swept {
    invariant if is_valid {
      is_mended_below(number * stripes.size(), first, target.extents.blocks, stripes, workers)
    }

    edit share = shares[stripes.owner(number)]
    share = Population.total([share, stripe.survivors])
    spec before = target.extents.blocks
    if stripe.overhanging is some(object) {
      stripe_end = (number + 1) * stripes.size()
      object_end = heap.data_of(target.words, object).end
      target.extents.add(stripe_end, object_end)
      share.words += object_end - stripe_end
      proof if is_valid {
        mends_stripe(number, object_end, first, before, target.extents.blocks, stripes, workers)
      }
    } else {
      proof if is_valid {
        mends_stripe(number, 0, first, before, before, stripes, workers)
      }
    }
  }

  gaps.rebuild(edit target.free, target.extents, stripes.heap_size)
  target.population = Population.total(shares)
  shares
}

// Sweeps each stripe by itself, on several threads.
fn sweep_stripes(edit blocks: [u64], stripes: Stripes, workers: [Worker]) -> List<SweptStripe> {
  spec is_valid =
    is_inside(old blocks, stripes.heap_size) and marks_only_objects(old blocks, stripes, workers)

  claim result.size * stripes.size() >= stripes.heap_size
  claim if is_valid { is_mended_below(0, old blocks, blocks, stripes, workers) }
  claim if is_valid {
    lists_overhangs(result.size, result, old blocks, stripes, workers)
  }

  var swept = List.filled(stripes.count(), SweptStripe {})
  spec first = blocks
  edit in_heap = blocks[..Int(stripes.heap_size).ceil_div(64)]
  blocks_per_stripe = stripes.size() / 64
  proof stripes_cover_heap(stripes)
  parallel.each_index(swept.size, stripe => {
    invariant every later in stripe * blocks_per_stripe..in_heap.size {
      in_heap[later] == first[later]
    }

    invariant if is_valid { lists_overhangs(stripe, swept, first, stripes, workers) }
    invariant if is_valid {
      every word in 0..stripe * stripes.size() {
        goes_on(in_heap, word) == survives_in_stripe(word, first, stripes, workers)
      }
    }

    marks = workers[stripes.owner(stripe)].marks_in(stripe, stripes)
    edit own = in_heap.chunk_up_to(stripe, blocks_per_stripe)
    spec unswept = own
    swept[stripe] = keep_marked(edit own, marks, stripe * stripes.size())
    proof finds_marks(stripe, marks, stripes, workers)
    proof if is_valid {
      sweeps_stripe(
        stripe,
        stripe * blocks_per_stripe,
        first,
        unswept,
        marks,
        own,
        stripes,
        workers,
      )
    }
  })

  swept
}

spec fn has_mark(marks: [u32], word: Int) -> Bool {
  0 <= word < 64 * marks.size and has_bit32(marks[word / 64], word % 64 / 2)
}

// Whether an object starts in the pair of words that has this one.
pub spec fn has_start_in_pair(blocks: [u64], word: Int) -> Bool {
  is_start(blocks, word / 2 * 2) or is_start(blocks, word / 2 * 2 + 1)
}

spec fn marks_only_starts(marks: [u32], blocks: [u64]) -> Bool {
  every word in 0..64 * marks.size { not has_mark(marks, word) or has_start_in_pair(blocks, word) }
}

spec fn keeps_marked(before: [u64], marks: [u32], after: [u64]) -> Bool {
  every word in 0..64 * marks.size {
    goes_on(after, word) == (goes_on(before, word) and has_mark(marks, start_of(before, word)))
  }
}

// Clears a stripe's extents, apart from those of the marked objects that start in it.
simd fn keep_marked(edit blocks: [u64], marks: [u32], stripe_start: Size) -> SweptStripe {
  spec is_valid = marks_only_starts(marks, old blocks)
  spec last_word = 64 * marks.size - 1

  require marks.size == blocks.size
  claim if is_valid { keeps_marked(old blocks, marks, blocks) }
  claim if is_valid {
    match result.overhanging {
      some(object) =>
        goes_on(blocks, last_word) and object == stripe_start + start_of(old blocks, last_word)
      none => not goes_on(blocks, last_word)
    }
  }

  // Memory that has never been used takes no room until it's written to.
  if marks.all(block => block == 0) {
    if blocks.any(block => block != 0) { blocks.fill(0) }
    return SweptStripe {}
  }

  var survivors = Population {}, carry: u64 = 0
  for i, pairs in marks.map(block => spread(block)) {
    // The blocks so far have kept just their marked objects, and a carry says that the last goes
    // on.
    invariant if is_valid { follows_marks(64 * i, old blocks, marks, blocks) }
    invariant carry == u64(goes_on(blocks, 64 * i - 1))

    spec before = blocks

    // An object starts at the first word of its pair, unless that ends another or is free.
    starts = pairs +% (pairs & ~blocks[i])

    // Adding an object's first bit carries through the rest of its ones, and into its last word. So
    // the bits that change are the words of the marked objects.
    live = (blocks[i] +% starts +% carry) ^ blocks[i]
    blocks[i] &= live
    proof if is_valid { sweeps_block(i, old blocks, marks, before, blocks, carry) }
    carry = blocks[i] >> 63
    survivors.objects += starts.count_ones()
    survivors.words += live.count_ones()
  }

  if carry == 0 { return SweptStripe { survivors } }
  last = marks.find_last_where(block => block != 0) else panic("a carry starts at a mark")
  pair = 2 * (marks[last].bit_width() - 1)
  start = pair + Int((blocks[last] >> pair) & 1 == 0)
  proof if is_valid { last_mark_overhangs(old blocks, marks, blocks, last, pair) }
  SweptStripe { survivors, overhanging: Address(stripe_start + 64 * last + start) }
}

// Moves bit i to bit 2 * i.
inline fn spread(bits: u32) -> u64 {
  var wide = u64(bits)
  wide = (wide | wide <<% 16) & 0x0000_ffff_0000_ffff
  wide = (wide | wide <<% 8) & 0x00ff_00ff_00ff_00ff
  wide = (wide | wide <<% 4) & 0x0f0f_0f0f_0f0f_0f0f
  wide = (wide | wide <<% 2) & 0x3333_3333_3333_3333
  (wide | wide <<% 1) & 0x5555_5555_5555_5555
}
