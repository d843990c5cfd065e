import random
import system { FakeLog, FakeStdout }

test "the demo grows its heap only when its live data nearly fills it" {
  var stdout = FakeStdout.new()
  code = with Console = edit stdout, Log = FakeLog.new() { main() }
  expect code == 0
  expect stdout.out.utf8_lossy() == "grew to 2000 words\ngrew to 4000 words\nkept 250 objects\n"
}

// Allocates as the demo does, and returns whether it collected. If it did, it either freed
// something or grew.
fn allocate_and_watch(
  edit heap: Heap,
  edit roots: List<Address>,
  data_words: u32,
) -> (Address, Bool) {
  (objects, size) = (heap.in_use().objects, heap.size())
  object = with Console = FakeStdout.new() { allocate(edit heap, edit roots, data_words) }
  (object, heap.in_use().objects != objects + 1 or heap.size() != size)
}

// Allocates 2,000 objects and keeps none.
fn expect_one_collection(edit heap: Heap, edit roots: List<Address>) {
  var collections = 0
  for _ in 0..2000 {
    collections += Int(allocate_and_watch(edit heap, edit roots, data_words: 8).1)
    expect collections <= 1
  }

  expect collections == 1
}

test "a heap that's almost all live is collected once, and grows" {
  var heap = Heap.new(10_240_000)
  var roots = List.filled_by(1_023_999, _ => heap.allocate(fields: 0, data_words: 8))
  expect_one_collection(edit heap, edit roots)
  expect heap.size() == 20_480_000
}

test "a heap that's half free in tiny runs is collected once, and doesn't grow" {
  var heap = Heap.new(10_240_000), roots = List<Address>()
  for i in 0..3_413_330 {
    object = heap.allocate(fields: 0, data_words: 1)
    if i % 2 == 1 { roots.push(object) }
  }

  expect_one_collection(edit heap, edit roots)
  expect heap.size() == 10_240_000
}

test "a full heap only grows if less than a quarter of it is garbage" {
  (root_count, size) = each((75, 1000), (76, 2000))
  var heap = Heap.new(1000)
  var roots = List.filled_by(100, _ => heap.allocate(fields: 0, data_words: 8))
  roots.truncate(root_count)
  expect allocate_and_watch(edit heap, edit roots, data_words: 8).0 == 10 * root_count
  expect heap.size() == size
}

test "a heap grows by the object's size, if that's more than its own" {
  var empty = Heap.new(0), no_roots = List<Address>()
  expect allocate_and_watch(edit empty, edit no_roots, data_words: 8).0 == 0
  expect empty.size() == 10

  var heap = Heap.new(1000), roots: List<Address> = [heap.allocate(fields: 0, data_words: 8)]
  expect allocate_and_watch(edit heap, edit roots, data_words: 4998).0 == 10
  expect heap.size() == 6000
}

// The program keeps any share of its objects, which come in any mix of sizes.
test "each collection makes room for a quarter of the heap, and only grows it if need be" (
  seed: u64,
) {
  var rng = random.new(seed), heap = Heap.new(u32(rng.below(1000))), roots = List<Address>()
  var words_since: Int? = none, live_words = 0
  (kept_share, size_limit) = (rng.float(), 2 << rng.below(10))
  for _ in 0..400 {
    (size, data_words) = (heap.size(), rng.below(if rng.chance(0.1) { size_limit } else { 4 }))
    (object, collected) = allocate_and_watch(edit heap, edit roots, u32(data_words))
    words = 2 + data_words
    if collected {
      // What it allocates between two collections pays for them.
      if words_since is some(earlier) { expect 4 * (earlier + words) > size }
      words_since = 0

      longest = heap.free_lists().flatten().map(run => Int(run.size)).max() else 0
      expect 4 * (longest + words) >= heap.size()

      room = size - live_words
      expect heap.size()
        == if 4 * room >= size and room >= words { size } else { size + max(size, words) }
    }

    words_since = words_since.map(earlier => earlier + words)
    if rng.chance(kept_share) {
      roots.push(object)
      live_words += words
    }
  }
}

test "an object that no heap could hold fails as too large, and the heap stays as it was" {
  var heap = Heap.new(1000), roots = List<Address>()
  expect allocate_and_watch(edit heap, edit roots, u32.max_value()) fails TooLarge { .. }
  expect heap.size() == 1000
}
