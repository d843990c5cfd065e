// Growing a heap, as its caller sees it.
import random
import ./demo/scheduler { on_threads }
import ./marker { Address, Heap, OutOfRoom, Population, Run, TooLarge, collect, compact }
import ./plain { Contents }
import ./samples { runs }

// Its objects are A at 0, B at 4 and C at 10, and its one free run is 5 words at 15. A leads to C.
fn small_heap() -> Heap {
  var heap = Heap.new(20)
  (a, _, c) = (heap.allocate(1, 1), heap.allocate(0, 4), heap.allocate(0, 3))
  heap.set_field(a, 0, c)
  heap.set_data_word(a, 0, 7)
  for index in 0..3 { heap.set_data_word(c, index, u32(index + 1)) }
  heap
}

const first_objects: List<(Address, Contents)> = [
  (0, Contents { fields: [10], data_words: [7] }),
  (4, Contents { fields: [], data_words: [0, 0, 0, 0] }),
  (10, Contents { fields: [], data_words: [1, 2, 3] }),
]

test "the new words join a run that reaches the old end" {
  var heap = small_heap()
  expect heap.allocate(0, 10) fails OutOfRoom { words: 12 }
  heap.grow(10)
  expect heap.size() == 30 and runs(heap) == [(15, 15)]
  expect heap.allocate(0, 10) == 15 and runs(heap) == [(3, 27)]
  expect plain.all_contents(heap)
    == first_objects + [(15, Contents { fields: [], data_words: List.filled(10, 0) })]
}

test "after an object, the new words make a run of their own" {
  var heap = small_heap()
  expect heap.allocate(0, 3) == 15
  heap.grow(1)
  expect runs(heap) == [(1, 20)]
  expect heap.allocate(0) fails OutOfRoom { words: 2 }

  heap.grow(1)
  expect runs(heap) == [(2, 20)] and heap.allocate(0) == 20
}

test "a joined run is in the list for its new size, and a collection sweeps the new words" {
  var heap = small_heap()
  _ = collect(edit heap, [0], workers: 1, on_threads)
  heap.grow(100)
  expect runs(heap) == [(6, 4), (105, 15)]
  expect heap.free_lists()[32] == [Run { start: 15, size: 105 }]  // These have 64 to 127 words.

  lists = heap.free_lists().list()
  report = collect(edit heap, [0], workers: each(1, 4, 256), on_threads)
  expect report.survivors == Population { objects: 2, words: 9 } and report.freed == Population {}
  expect heap.free_lists() == lists and report.efforts.sum(effort => effort.words_swept) == 120
}

test "the new words count towards a need" {
  var heap = small_heap(), roots = [Address(0)]
  workers = each(1, 4, 256)
  heap.grow(10)
  expect compact(edit heap, edit roots, workers, on_threads, need: 15).moved == Population {}
  expect runs(heap) == [(6, 4), (15, 15)]

  _ = compact(edit heap, edit roots, workers, on_threads, need: 16)
  expect heap.objects() == [0, 4] and heap.field(0, 0) == 4 and runs(heap) == [(21, 9)]
}

test "an earlier lookup keeps its answers" {
  var heap = small_heap(), roots = [Address(0)]
  lookup = compact(edit heap, edit roots, workers: 4, on_threads).lookup
  heap.grow(50)
  expect runs(heap) == [(61, 9)] and lookup.new_address(10) == 4
  for other in [Address(4), 30, 69] { expect lookup.new_address(other) is none }
}

test "growing by zero changes nothing, and nor does growing too far" {
  var heap = small_heap()
  heap.grow(0)
  expect heap == small_heap()

  words = each((1 << 32) - 20, 1 << 32, Size.largest())
  expect heap.grow(words) fails TooLarge { words: 20 + words }
  expect heap == small_heap()
  expect heap.size() == 20 and plain.all_contents(heap) == first_objects and runs(heap) == [(5, 15)]
}

test "a heap of no words can grow" {
  var heap = Heap.new(0)
  heap.grow(0)
  expect runs(heap).is_empty()

  heap.grow(64)
  expect runs(heap) == [(64, 0)] and heap.allocate(62) == 0
  expect plain.all_contents(heap)
    == [(0, Contents { fields: List.filled(62, none), data_words: [] })]
}

test "between allocating, collecting and compacting, growing only adds free words" (seed: u64) {
  var rng = random.new(seed), size = rng.below(300), heap = Heap.new(u32(size))
  for _ in 0..8 {
    samples.add_objects(edit heap, edit rng, rng.below(40))
    var roots = samples.random_roots(heap, edit rng)
    (workers, tuning) = (1 + rng.below(7), samples.random_tuning(edit rng))
    if rng.chance(0.3) {
      live = plain.reachable(heap, roots)
      _ = collect(edit heap, roots, workers, on_threads, tuning)
      expect heap.objects() == live
      expect heap.free_lists() == plain.free_lists_around(heap, size, live)
    } else if rng.chance(0.3) {
      pins = samples.random_pins(heap, edit rng)
      places = plain.new_addresses(heap, plain.reachable(heap, roots + pins), pins)
      expected = plain.compacted(heap, places)
      _ = compact(edit heap, edit roots, workers, on_threads, tuning, pins)
      expect plain.all_contents(heap) == expected
    }

    // This puts the lists out of order.
    samples.add_objects(edit heap, edit rng, rng.below(10))
    words = rng.below(if rng.chance(0.5) { 4 } else { 400 })
    (contents, lists) = (plain.all_contents(heap), plain.grown_lists(heap, words))
    heap.grow(words)
    size += words
    expect heap.size() == size and plain.all_contents(heap) == contents
    expect heap.free_lists() == lists
    samples.expect_each_word_once(heap)
    samples.expect_only_leaves_flagged(heap)
  }
}

// The first size is the largest whose references can be flagged, as A's field is.
test "a small heap can grow past 2^31 words, and up to the limit" {
  set_time_limit(120s)
  size = each(1 << 31, (1 << 31) + 1, (1 << 32) - 1)
  var heap = small_heap()
  heap.grow(size - 20)
  expect heap.size() == size and runs(heap) == [(u32(size - 15), 15)]
  expect heap.field(0, 0) == 10 and heap.data_word(10, 2) == 3
  expect heap.grow((1 << 32) - size) fails TooLarge { words: 0x1_0000_0000 }

  // C was made before the heap grew, and is stored after.
  expect heap.allocate(1) == 15
  heap.set_field(15, 0, 10)
  expect heap.field(15, 0) == 10
  expect collect(edit heap, [0, 15], workers: 4, on_threads).survivors.objects == 3
}

// Memory takes no room until it's written to, so this only uses the ends of a huge heap.
test "a flagged field isn't taken for the address of an object in the new words" {
  set_time_limit(120s)
  var heap = Heap.new(1 << 31)
  (leaf, parent) = (heap.allocate(0), heap.allocate(2, 1))
  heap.set_field(parent, 0, leaf)
  heap.set_data_word(parent, 0, 1 << 31)
  _ = heap.free.reserve((1 << 31) - 7, _ => {})

  heap.grow(100)
  expect heap.allocate(1) == 1 << 31
  var roots = [parent]
  done = compact(edit heap, edit roots, workers: 4, on_threads)
  expect done.report.freed.objects == 1
    and plain.all_contents(heap) == [
      (0, Contents { fields: [], data_words: [] }),
      (2, Contents { fields: [0, none], data_words: [1 << 31] }),
    ]
}
