// A plain collection, as its caller sees it.
import random
import ./demo/scheduler { on_threads }
import ./plain { Contents, contents }
import ./samples { expect_each_word_once, expect_only_leaves_flagged, random_tuning }

test "a cycle survives only if a root leads to it" {
  var heap = Heap.new(20)
  cycles = List.filled_by(2, _ => {
    first = heap.allocate(1)
    second = heap.allocate(1, 1)
    heap.set_field(first, 0, second)
    heap.set_field(second, 0, first)
    first
  })

  report = collect(edit heap, [cycles[1]], workers: each(1, 2, 256), on_threads)
  expect heap.objects() == [7, 10]
  expect heap.free_lists().flatten() == [Run { start: 14, size: 6 }, Run { start: 0, size: 7 }]
  expect report.survivors == Population { objects: 2, words: 7 }
  expect report.freed == Population { objects: 2, words: 7 }
  expect report.efforts[0]
    == Effort { objects_scanned: 2, fields_scanned: 2, turns: 1, words_swept: 20, words_kept: 7 }
}

test "a root that isn't an object is refused, and nothing is freed" {
  var heap = Heap.new(20)
  objects = [heap.allocate(1), heap.allocate(1)]
  bad: Address = each(1, 6, 20, 0xffff_ffff)
  expect collect(edit heap, [objects[0], bad], workers: 2, on_threads) fails :not_an_object(bad)
  expect heap.objects() == objects
}

test "a freed object can't be reached again, and its memory comes back clean" {
  var heap = Heap.new(8)
  root = heap.allocate(1)
  dead = heap.allocate(1, 2)
  heap.set_field(dead, 0, root)
  heap.set_data_word(dead, 1, 9)
  _ = collect(edit heap, [root], workers: 2, on_threads)
  expect heap.set_field(root, 0, dead) fails :not_an_object(dead)
  expect collect(edit heap, [dead], workers: 2, on_threads) fails :not_an_object(dead)

  fresh = heap.allocate(2, 1)
  expect contents(heap, fresh) == Contents { fields: [none, none], data_words: [0] }
}

test "the largest stripes and turns work too" {
  var heap = Heap.new(each(0, 100))
  report = collect(edit heap, [], workers: 256, on_threads, Tuning {
    stripe_bits: 32,
    turn_size: Size.largest(),
  })

  expect report.efforts.size == 256 and report.survivors.objects == 0
}

test "an object is only cut into slices if it has more fields than a turn" {
  (turn_size, slices) = each((1, 20_000), (19_999, 2), (20_000, 0), (Size.largest(), 0))
  var heap = Heap.new(60_002)
  root = heap.allocate(20_000)
  for index in 0..20_000 { heap.set_field(root, index, heap.allocate(0)) }

  report = collect(edit heap, [root], workers: each(1, 4, 256), on_threads, Tuning { turn_size })
  expect report.survivors.objects == 20_001
  expect report.efforts.sum(effort => effort.fields_scanned) == 20_000
  expect report.efforts.sum(effort => effort.array_slices) == slices
}

// Memory takes no room until it's written to, so this only uses the top of a huge heap. The first
// size is the largest whose references can be flagged.
test "objects are marked and swept on both sides of address 2^31, and up to the last one" {
  set_time_limit(120s)
  size: u32 = each(1 << 31, (1 << 31) + 300, 0xffff_ffff)
  var heap = Heap.new(size)
  _ = heap.free.reserve(size - 600, _ => {})

  // The root leads to twenty chains, and each has a dead object in its middle.
  root = heap.allocate(20, 358)
  for index in 0..20 {
    (first, _, second) = (heap.allocate(1), heap.allocate(1), heap.allocate(1))
    heap.set_field(root, index, first)
    heap.set_field(first, 0, second)
    heap.set_field(second, 0, heap.allocate(0))
  }

  live = plain.reachable(heap, [root])
  expect live.size == 61 and live.last() == size - 2

  // These scan singly and in slices, in groups with each way of routing, and all on one thread.
  for (workers, turn_size) in [(2, 4), (3, 40), (9, 40), (2, 8192)] {
    report = collect(edit heap, [root], workers, on_threads, Tuning { turn_size })
    expect report.survivors.objects == live.size and live.all(object => heap.has(object))
    expect heap.free_lists().flatten().map(run => run.size)
      == List.filled(20, u32(3)) + [size - 600]
  }
}

test "the survivors and the free lists are the same for any number of workers" (
  seed: u64,
  workers: WorkerCount,
  tuning: Tuning,
) {
  var rng = random.new(seed)
  sample = samples.random_sample(edit rng)
  var alone = copy sample.heap
  expected = collect(edit alone, sample.roots, workers: 1, on_threads)
  for (count, chosen) in [(workers, tuning), (2 + rng.below(7), random_tuning(edit rng))] {
    var together = copy sample.heap
    report = collect(edit together, sample.roots, count, on_threads, chosen)
    expect together.objects() == alone.objects() and together.free_lists() == alone.free_lists()
    expect report.survivors == expected.survivors and report.freed == expected.freed
    expect report.efforts.sum(effort => effort.words_swept) == sample.heap.words.size
  }
}

test "over many collections, no survivor changes and no word is lost or used twice" (seed: u64) {
  var rng = random.new(seed), heap = Heap.new(1500)
  for _ in 0..4 {
    samples.add_objects(edit heap, edit rng, 50)
    expect_each_word_once(heap)
    expect_only_leaves_flagged(heap)

    roots = samples.random_roots(heap, edit rng)
    live = plain.reachable(heap, roots)
    before = live.map(object => contents(heap, object))
    object_count = heap.objects().size
    report = collect(edit heap, roots, 1 + rng.below(7), on_threads, random_tuning(edit rng))
    expect heap.objects() == live and live.map(object => contents(heap, object)) == before
    expect heap.free_lists() == plain.free_lists_around(heap, 1500, live)
    expect report.freed.objects == object_count - live.size
    expect_each_word_once(heap)
  }
}

test "an object that takes a freed leaf's address still has its fields scanned" {
  var heap = Heap.new(100)
  (root, leaf) = (heap.allocate(1), heap.allocate(0))
  _ = collect(edit heap, [root], workers: 2, on_threads)

  (parent, child) = (heap.allocate(each(1, 40)), heap.allocate(0))
  heap.set_field(root, 0, parent)
  heap.set_field(parent, 0, child)
  _ = collect(edit heap, [root], workers: 2, on_threads)
  expect parent == leaf and heap.objects() == [root, parent, child]
}
