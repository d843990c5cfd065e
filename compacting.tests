// A compacting collection, as its caller sees it.
import random
import ./demo/scheduler { on_threads }
import ./marker { Address, Compaction, Heap, Population, Tuning, collect, compact }
import ./plain { Contents }
import ./samples { runs }

const usual_roots: List<Address> = [19, 3, 19]

// Its objects are A at 0, B at 3, C at 8, D at 13, E at 17, F at 19, G at 22 and H at 28. The usual
// roots lead to B, D and F.
fn small_heap() -> Heap {
  var heap = Heap.new(40)
  for (fields, data_words) in [(0, 1), (2, 1), (1, 2), (0, 2), (0, 0), (1, 0), (0, 4), (0, 1)] {
    _ = heap.allocate(u32(fields), u32(data_words))
  }

  heap.set_field(3, 0, 19)
  heap.set_field(3, 1, 13)
  heap.set_data_word(3, 0, 13)
  heap.set_field(8, 0, 3)
  heap.set_data_word(13, 0, 7)
  heap.set_data_word(13, 1, 19)
  heap.set_field(19, 0, 3)
  heap
}

fn expect_packed(heap: Heap, roots: [Address]) {
  expect roots == [9, 0, 9] and runs(heap) == [(28, 12)]
  expect plain.all_contents(heap) == [
    (0, Contents { fields: [9, 5], data_words: [13] }),
    (5, Contents { fields: [], data_words: [7, 19] }),
    (9, Contents { fields: [0], data_words: [] }),
  ]
}

fn expect_all_moved(done: Compaction) {
  expect done.report.survivors == Population { objects: 3, words: 12 }
  expect done.report.freed == Population { objects: 5, words: 19 }
  expect done.moved == done.report.survivors
  for (before, after) in [(3, 0), (13, 5), (19, 9)] {
    expect done.lookup.new_address(Address(before)) == Address(after)
  }

  for other in [Address(0), 4, 8, 31, 1000, 0xffff_ffff] {
    expect done.lookup.new_address(other) is none
  }
}

test "with no pins, the survivors are packed at the start of the heap" {
  var heap = small_heap(), roots = copy usual_roots
  workers = each(1, 4, 256)
  first = compact(edit heap, edit roots, workers, on_threads)
  expect_packed(heap, roots)
  expect_all_moved(first)
  for stale in [Address(3), 13, 19] { expect heap.field_count(stale) fails :not_an_object(stale) }

  expect compact(edit heap, edit roots, workers, on_threads).moved == Population {}
  expect_packed(heap, roots)
  expect_all_moved(first)
}

test "a pinned object survives and stays, for that call only" {
  var heap = small_heap(), roots = copy usual_roots
  workers = each(1, 4, 256)
  done = compact(edit heap, edit roots, workers, on_threads, pins: [13, 28, 13])
  expect roots == [17, 0, 17] and heap.objects() == [0, 13, 17, 28]
  expect heap.field(0, 0) == 17 and heap.field(0, 1) == 13
  expect done.report.survivors == Population { objects: 4, words: 15 }
  expect done.moved == Population { objects: 2, words: 8 }
  expect runs(heap) == [(8, 5), (8, 20), (9, 31)]

  again = compact(edit heap, edit roots, workers, on_threads)
  expect again.report.freed == Population { objects: 1, words: 3 }
  expect_packed(heap, roots)
}

test "nothing moves if freeing the garbage meets the need, or if moving wouldn't" {
  var heap = small_heap(), roots = copy usual_roots
  need = each(18, 29, 1, 0, -1, 1 << 32, Int.max_value())
  done = compact(edit heap, edit roots, each(1, 4, 256), on_threads, need: need)
  expect roots == usual_roots and done.moved == Population {}
  expect runs(heap) == [(3, 0), (5, 8), (2, 17), (18, 22)]
  expect done.lookup.new_address(3) == 3 and done.lookup.new_address(8) is none
}

test "objects move if only that meets the need" {
  var heap = small_heap(), roots = copy usual_roots
  done = compact(edit heap, edit roots, each(1, 4, 256), on_threads, need: each(19, 28))
  expect_packed(heap, roots)
  expect_all_moved(done)
}

test "a pin limits the need that can be met" {
  var heap = small_heap(), roots = copy usual_roots
  need = each(20, 21)
  done = compact(edit heap, edit roots, each(1, 4, 256), on_threads, pins: [13], need: need)
  if need == 20 {
    expect roots == [17, 0, 17] and runs(heap) == [(8, 5), (20, 20)]
  } else {
    expect roots == usual_roots and done.moved == Population {} and heap.objects() == [3, 13, 19]
  }
}

// Its objects are A at 0, B at 3, C at 6, D at 10 and E at 14. D leads to B, and B to E.
fn heap_with_chain() -> Heap {
  var heap = Heap.new(30)
  for (fields, data_words) in [(0, 1), (1, 0), (0, 2), (1, 1), (0, 0)] {
    _ = heap.allocate(u32(fields), u32(data_words))
  }

  heap.set_field(10, 0, 3)
  heap.set_data_word(10, 0, 7)
  heap.set_field(3, 0, 14)
  heap
}

test "what only a pin keeps alive survives, and moves" {
  var heap = heap_with_chain(), roots = List<Address>()
  done = compact(edit heap, edit roots, each(1, 4, 256), on_threads, pins: [10])
  expect done.report.survivors == Population { objects: 3, words: 9 }
  expect done.moved == Population { objects: 1, words: 3 }
  expect heap.objects() == [0, 10, 14] and heap.field(10, 0) == 0 and heap.field(0, 0) == 14
  expect runs(heap) == [(7, 3), (14, 16)]
}

test "what only a pin keeps alive is no room for a need" {
  var heap = heap_with_chain(), roots = List<Address>()
  done = compact(edit heap, edit roots, each(1, 4, 256), on_threads, pins: [10], need: 15)
  expect done.moved == Population {} and heap.objects() == [3, 10, 14]
  expect runs(heap) == [(3, 0), (4, 6), (14, 16)]
  expect done.lookup.new_address(3) == 3 and done.lookup.new_address(0) is none
}

test "an old address means whatever starts there now" {
  var heap = heap_with_chain(), roots = [Address(10)]
  done = compact(edit heap, edit roots, each(1, 4, 256), on_threads, need: 15)
  expect heap.objects() == [0, 3, 7] and roots == [3] and runs(heap) == [(21, 9)]
  expect heap.data_word(3, 0) == 7 and done.lookup.new_address(3) == 0
  expect not heap.has(10)
}

test "the efforts go by where objects lay before they moved" {
  var heap = Heap.new(200)
  _ = heap.allocate(0, 128)
  var roots = [heap.allocate(0, 68)]
  done = compact(edit heap, edit roots, workers: 6, on_threads, Tuning { stripe_bits: 6 })
  expect roots == [0]
  expect done.report.efforts.map(effort => effort.words_swept) == [64, 64, 64, 8, 0, 0]
  expect done.report.efforts.map(effort => effort.objects_scanned) == [0, 0, 1, 0, 0, 0]
  expect done.report.efforts.map(effort => effort.words_kept) == [0, 0, 70, 0, 0, 0]
}

test "objects move for just the needs that a plain collection misses and compacting meets" (
  seed: u64,
) {
  var rng = random.new(seed), heap = Heap.new(u32(rng.below(900)))
  samples.add_objects(edit heap, edit rng, 120)
  (given, pins) = (samples.random_roots(heap, edit rng), samples.random_pins(heap, edit rng))
  var swept = copy heap, packed = copy heap, packed_roots = copy given
  _ = collect(edit swept, given + pins, workers: 1, on_threads)
  _ = compact(edit packed, edit packed_roots, workers: 1, on_threads, pins: pins)

  (before, after) = (longest_run(swept), longest_run(packed))
  for need in [before - 1, before, before + 1, after - 1, after, after + 1] {
    var subject = copy heap, roots = copy given
    done = compact(edit subject, edit roots, 1 + rng.below(7), on_threads, pins: pins, need: need)
    (expected, expected_roots) = if before < need <= after {
      (packed, packed_roots)
    } else {
      (swept, given)
    }

    expect plain.all_contents(subject) == plain.all_contents(expected) and roots == expected_roots
    expect subject.free_lists() == expected.free_lists()
    expect swept.objects().map(object => done.lookup.new_address(object))
      == expected.objects().map(object => some(object))
  }
}

fn longest_run(heap: Heap) -> Int { runs(heap).max()?.0 else 0 }

test "the first bad root is refused, or else the first bad pin, and nothing changes" {
  cases: List<(List<Address>, List<Address>, Address)> = [
    (usual_roots, [13, 14], 14),
    ([3, 4], [14], 4),
    ([3, 5, 4], [], 5),
    (usual_roots, [0xffff_ffff, 14], 0xffff_ffff),
  ]

  (given, pins, bad) = each(cases)
  var heap = small_heap(), roots = copy given
  expect compact(
    edit heap,
    edit roots,
    each(1, 4, 256),
    on_threads,
    pins: pins,
  ) fails :not_an_object(bad)
  expect roots == given and runs(heap) == [(9, 31)]
  expect plain.all_contents(heap) == plain.all_contents(small_heap())
}

test "with no roots and no pins, everything is freed" {
  var heap = small_heap(), roots = List<Address>()
  done = compact(edit heap, edit roots, each(1, 4, 256), on_threads)
  expect done.report.freed.objects == 8 and done.moved == Population {}
  expect heap.objects().is_empty() and runs(heap) == [(40, 0)]
}

// B moves to where A was, which had no fields.
test "an object that moves to a leaf's address still has its fields scanned" {
  var heap = small_heap(), roots = copy usual_roots
  workers = each(1, 4, 256)
  _ = compact(edit heap, edit roots, workers, on_threads)
  expect heap.allocate(1) == 12
  heap.set_field(12, 0, 0)
  report = collect(edit heap, [12], workers, on_threads)
  expect report.survivors == Population { objects: 4, words: 15 } and report.freed == Population {}
}

// Memory takes no room until it's written to, so the dead object is only given its extent.
test "objects move down from beyond address 2^31, and from the top of the largest heap" {
  set_time_limit(120s)
  (size, dead): (u32, u32) = each((0x8000_0064, 0x8000_0000), (0xffff_ffff, 0xffff_fffa))
  var heap = Heap.new(size)
  _ = heap.free.reserve(dead, _ => {})
  heap.extents.add(0, dead)
  heap.population = Population { objects: 1, words: dead }
  (x, y) = (heap.allocate(1), heap.allocate(0))
  heap.set_field(x, 0, y)

  var roots = [x]
  done = compact(edit heap, edit roots, workers: 4, on_threads)
  expect roots == [0] and heap.objects() == [0, 3] and heap.field(0, 0) == 3
  expect runs(heap) == [(size - 5, 5)]
  expect done.lookup.new_address(dead + 3) == 3 and done.lookup.new_address(3) is none
}

test "over many collections of both kinds, compacting does what the plain compactor does" (
  seed: u64,
) {
  var rng = random.new(seed)
  size = rng.below(1500)
  var heap = Heap.new(u32(size))
  for _ in 0..4 {
    samples.add_objects(edit heap, edit rng, 50)
    (given, pins) = (samples.random_roots(heap, edit rng), samples.random_pins(heap, edit rng))
    (workers, tuning) = (1 + rng.below(7), samples.random_tuning(edit rng))
    places = plain.new_addresses(heap, plain.reachable(heap, given + pins), pins)
    expected = plain.compacted(heap, places)
    var uncompacted = copy heap, roots = copy given
    usual = collect(edit uncompacted, given + pins, workers, on_threads, tuning)

    done = compact(edit heap, edit roots, workers, on_threads, tuning, pins)
    expect plain.all_contents(heap) == expected and roots == given.map(root => places[root])
    expect heap.free_lists() == plain.free_lists_around(heap, size, places.values())
    expect done.moved.objects == places.count((object, place) => object != place)
    expect done.report.survivors == usual.survivors and done.report.freed == usual.freed
    expect done.report.efforts.map(effort => effort.words_kept)
      == usual.efforts.map(effort => effort.words_kept)

    samples.expect_each_word_once(heap)
    samples.expect_only_leaves_flagged(heap)
    if rng.chance(0.5) { _ = collect(edit heap, roots, workers, on_threads, tuning) }
    for address in 0..u32(size + 70) {
      expect done.lookup.new_address(address) == places.get(address)
    }
  }
}
