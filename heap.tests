import random
import ./demo/scheduler { on_threads }
import ./marker
import ./plain { Contents, contents }
import ./samples { expect_each_word_once, random_tuning }

test "an object keeps what's stored in it" {
  var heap = Heap.new(100)
  pair = heap.allocate(2, 1)
  leaf = heap.allocate(0)
  expect heap.field_count(pair) == 2 and heap.data_size(pair) == 1
  expect heap.field(pair, 1) is none and heap.data_word(pair, 0) == 0

  heap.set_field(pair, 1, leaf)
  heap.set_data_word(pair, 0, 7)
  expect heap.field(pair, 0) is none and heap.field(pair, 1) == leaf
  expect heap.data_word(pair, 0) == 7

  heap.set_field(pair, 1, none)
  expect heap.field(pair, 1) is none
  expect heap.objects() == [pair, leaf]
  expect heap.in_use() == Population { objects: 2, words: 7 }
  expect heap.free_lists().flatten() == [Run { start: 7, size: 93 }]
}

test "a heap can be filled to its last word, and no further" {
  var heap = Heap.new(10)
  expect heap.allocate(9) fails OutOfRoom { words: 11 }
  expect heap.allocate(0xffff_ffff, 0xffff_ffff) fails OutOfRoom { words: 0x2_0000_0000 }
  expect heap.allocate(3, 5) == 0
  expect heap.allocate(0) fails OutOfRoom { words: 2 }

  var empty = Heap.new(0)
  expect empty.allocate(0) fails OutOfRoom { words: 2 }
}

test "an address that isn't the start of an object is refused" {
  var heap = Heap.new(10)
  object = heap.allocate(1, 1)
  bad: Address = each(1, 4, 10, 64, null)
  expect heap.set_field(object, 0, bad) fails :not_an_object(bad)
  expect heap.set_field(bad, 0, object) fails :not_an_object(bad)
  expect heap.set_data_word(bad, 0, 1) fails :not_an_object(bad)
  expect heap.field(object, 0) is none
}

test "an index can't reach outside an object's fields, or outside its data" {
  var heap = Heap.new(10)
  object = heap.allocate(1, 1)
  index = each(-1, 1, Int.max_value())
  expect heap.field(object, index) fails :index_out_of_range(index)
  expect heap.set_field(object, index, object) fails :index_out_of_range(index)
  expect heap.data_word(object, index) fails :index_out_of_range(index)
  expect heap.set_data_word(object, index, 1) fails :index_out_of_range(index)
}

expect "{OutOfRoom { words: 9 }}" == "the heap has no free run of 9 words"
expect "{TooLarge { words: 1 << 32 }}" == "a heap can't have 4294967296 words"
expect "{BadAccess.not_an_object(3)}" == "no object starts at address 3"
expect "{BadAccess.index_out_of_range(-1)}" == "the object has nothing at index -1"

test "a new object of any small size is blank, and leaves its neighbors alone" {
  (fields, data_words) = (each(0..small_size), each(0..small_size))
  var heap = Heap.new(40)
  heap.words.fill(7)
  _ = heap.free.reserve(3, _ => {})
  object = heap.allocate(u32(fields), u32(data_words))
  expect List.filled_by(fields, index => heap.field(object, index)).all(target => target is none)
  expect List.filled_by(data_words, index => heap.data_word(object, index)).all(word => word == 0)
  expect heap.field_count(object) == fields and heap.data_size(object) == data_words
  expect heap.words[..3] == [7, 7, 7]
    and heap.words[5 + fields + data_words..].all(word => word == 7)
}

test "objects go where the plain allocator puts them, and start out blank" (seed: u64) {
  var rng = random.new(seed), sample = samples.random_sample(edit rng)
  edit heap = sample.heap
  for _ in 0..3 {
    var model = plain.Allocator { lists: heap.free_lists().list() }
    limit = if rng.chance(0.5) { 9 } else { 45 }
    for _ in 0..60 {
      (fields, data_words) = (u32(rng.below(limit)), u32(rng.below(limit)))
      if model.reserve(2 + fields + data_words) is some(object) {
        expect heap.allocate(fields, data_words) == object
        expect contents(heap, object)
          == Contents { fields: List.filled(fields, none), data_words: List.filled(data_words, 0) }
        for index in 0..fields { heap.set_field(object, index, object) }
        for index in 0..data_words { heap.set_data_word(object, index, 7) }
      } else {
        expect heap.allocate(fields, data_words) fails OutOfRoom { .. }
      }
    }

    expect heap.free_lists() == model.lists
    roots = heap.objects().filter(_ => rng.chance(0.5))
    _ = marker.collect(edit heap, roots, 1 + rng.below(7), on_threads, random_tuning(edit rng))
  }
}

test "every run that a collection frees can be allocated again" (seed: u64) {
  var rng = random.new(seed), sample = samples.random_sample(edit rng)
  _ = marker.collect(
    edit sample.heap,
    sample.roots,
    1 + rng.below(7),
    on_threads,
    random_tuning(edit rng),
  )

  // A run of one word is too short for a header. Going from the longest, each request fits exactly.
  runs = sample.heap.free_lists().flatten().filter(run => run.size > 1).sorted_by(run => run.size)
  for run in reverse runs { expect sample.heap.allocate(0, run.size - 2) succeeds }
  expect sample.heap.free_lists().flatten().all(run => run.size == 1)
  expect_each_word_once(sample.heap)
}

test "small objects can use up the longer runs that a collection frees" (seed: u64) {
  var rng = random.new(seed), sample = samples.random_sample(edit rng)
  _ = marker.collect(
    edit sample.heap,
    sample.roots,
    1 + rng.below(7),
    on_threads,
    random_tuning(edit rng),
  )
  room = sample.heap.free_lists().flatten().sum(run => Int(run.size) / 5)
  for _ in 0..room { expect sample.heap.allocate(3) succeeds }
  expect sample.heap.allocate(3) fails OutOfRoom { words: 5 }
}

// Searching every run for each refusal would take minutes.
test "a caller can fill a fragmented heap by asking for more than fits, and then for less" {
  run_count = 400_000
  var heap = Heap.new(u32(34 * run_count))
  roots = List.filled_by(run_count, _ => {
    _ = heap.allocate(0, 30)
    heap.allocate(0)
  })

  _ = marker.collect(edit heap, roots, workers: 2, on_threads)
  for _ in 0..run_count {
    expect heap.allocate(0, 38) fails OutOfRoom { words: 40 }
    expect heap.allocate(0, 30) succeeds
  }
}

test "rearranging a heap changes nothing but addresses" (seed: u64) {
  var rng = random.new(seed), subject = samples.heap_with_gaps(edit rng)
  pins = samples.random_pins(subject, edit rng)
  places = plain.new_addresses(subject, subject.objects(), pins)
  expected = plain.compacted(subject, places)
  sizes = places.filter_map((object, place) => {
    if object == place { none } else { some(plain.object_size(subject, object)) }
  })

  moved = subject.rearrange(Layout.new(subject.extents, pins))
  expect plain.all_contents(subject) == expected
  expect moved == Population { objects: sizes.size, words: sizes.sum() }
  expect subject.free_lists()
    == plain.free_lists_around(subject, subject.words.size, places.values())
}
