import random

// Lays out objects and gaps of these sizes in turn, and expects to find the gaps.
fn expect_gaps_found(sizes: [(Int, Int)], piece_size: Int) {
  heap_size = u32(sizes.sum(((gap, object)) => gap + object))
  var used = Extents.new(heap_size), expected = FreeLists.new(), at = 0
  for (gap, object) in sizes {
    if gap > 0 { expected.add(Run { start: Address(at), size: u32(gap) }) }
    if object > 0 { used.add(at + gap, at + gap + object) }
    at += gap + object
  }

  var found = FreeLists.new()
  found.add(Run { start: 1, size: 9 })
  rebuild(edit found, used, heap_size, piece_size)
  expect found.by_class == expected.by_class
}

test "a gap may start or end at the edge of a piece, or of the heap" {
  first_gap = each(0, 1, 63, 64, 65, 128)
  expect_gaps_found([(first_gap, each(2, 63, 64, 128)), (each(0, 1, 62, 64, 192), 0)], each(1, 2))
}

test "an empty heap is one gap, unless it has no words" {
  expect_gaps_found([(each(0, 1, 64, 200), 0)], each(1, 2))
}

test "a block can have as many gaps as fit in it" {
  expect_gaps_found(List.filled(100, (1, 2)), each(1, 2))
}

test "gaps stay in order from one wave of pieces to the next" {
  expect_gaps_found(List.filled(3 * wave_size, (30, 31)), 1)
}

test "gaps of any size are found" (seed: u64) {
  var rng = random.new(seed)
  sizes = List.filled_by(rng.below(60), _ => {
    limit = if rng.chance(0.1) { 300 } else { 4 }
    (rng.below(limit), 2 + rng.below(limit))
  })

  expect_gaps_found(sizes + [(rng.below(3), 0)], 1 + rng.below(4))
}
