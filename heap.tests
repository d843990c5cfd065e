import random
import ./plain
import ./samples

test "an object keeps what's stored in it" {
  var heap = Heap.new(100)
  pair = heap.allocate(2, 1)
  leaf = heap.allocate(0)
  expect heap.field_count(pair) == 2 and heap.data_size(pair) == 1
  expect heap.field(pair, 1) is none and heap.data_word(pair, 0) == 0

  heap.set_field(pair, 1, leaf)
  heap.set_data_word(pair, 0, 7)
  expect heap.field(pair, 0) is none and heap.field(pair, 1) == leaf
  expect heap.data_word(pair, 0) == 7

  heap.set_field(pair, 1, none)
  expect heap.field(pair, 1) is none
  expect heap.objects() == [pair, leaf]
  expect heap.in_use() == Population { objects: 2, words: 7 }
  expect heap.free_lists().flatten() == [Run { start: 7, size: 93 }]
}

test "a heap can be filled to its last word, and no further" {
  var heap = Heap.new(10)
  expect heap.allocate(9) fails OutOfRoom { words: 11 }
  expect heap.allocate(0xffff_ffff, 0xffff_ffff) fails OutOfRoom { words: 0x2_0000_0000 }
  expect heap.allocate(3, 5) == 0
  expect heap.allocate(0) fails OutOfRoom { words: 2 }

  var empty = Heap.new(0)
  expect empty.allocate(0) fails OutOfRoom { words: 2 }
}

test "an address that isn't the start of an object is refused" {
  var heap = Heap.new(10)
  object = heap.allocate(1, 1)
  bad: Address = each(1, 4, 10, 64, null)
  expect heap.set_field(object, 0, bad) fails :not_an_object(bad)
  expect heap.set_field(bad, 0, object) fails :not_an_object(bad)
  expect heap.set_data_word(bad, 0, 1) fails :not_an_object(bad)
  expect heap.field(object, 0) is none
}

test "an index can't reach outside an object's fields, or outside its data" {
  var heap = Heap.new(10)
  object = heap.allocate(1, 1)
  index = each(-1, 1, Int.max_value())
  expect heap.field(object, index) fails :index_out_of_range(index)
  expect heap.set_field(object, index, object) fails :index_out_of_range(index)
  expect heap.data_word(object, index) fails :index_out_of_range(index)
  expect heap.set_data_word(object, index, 1) fails :index_out_of_range(index)
}

expect "{OutOfRoom { words: 9 }}" == "the heap has no free run of 9 words"
expect "{TooLarge { words: 1 << 32 }}" == "a heap can't have 4294967296 words"
expect "{BadAccess.not_an_object(3)}" == "no object starts at address 3"
expect "{BadAccess.index_out_of_range(-1)}" == "the object has nothing at index -1"

test "a new object of any small size is blank, and leaves its neighbors alone" {
  (fields, data_words) = (each(0..small_size), each(0..small_size))
  var heap = Heap.new(40)
  heap.words.fill(7)
  _ = heap.free.reserve(3, _ => {})
  object = heap.allocate(u32(fields), u32(data_words))
  expect List.filled_by(fields, index => heap.field(object, index)).all(target => target is none)
  expect List.filled_by(data_words, index => heap.data_word(object, index)).all(word => word == 0)
  expect heap.field_count(object) == fields and heap.data_size(object) == data_words
  expect heap.words[..3] == [7, 7, 7]
    and heap.words[5 + fields + data_words..].all(word => word == 7)
}

test "rearranging a heap changes nothing but addresses" (seed: u64) {
  var rng = random.new(seed), subject = samples.heap_with_gaps(edit rng)
  pins = samples.random_pins(subject, edit rng)
  places = plain.new_addresses(subject, subject.objects(), pins)
  expected = plain.compacted(subject, places)
  sizes = places.filter_map((object, place) => {
    if object == place { none } else { some(plain.object_size(subject, object)) }
  })

  moved = subject.rearrange(Layout.new(subject.extents, pins))
  expect plain.all_contents(subject) == expected
  expect moved == Population { objects: sizes.size, words: sizes.sum() }
  expect subject.free_lists()
    == plain.free_lists_around(subject, subject.words.size, places.values())
}
