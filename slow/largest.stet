// Grows and compacts the largest heaps, with every word written. This takes about 19 GB, so the
// gate leaves it out.
//
//     stet build slow/largest.stet -o tmp/largest && tmp/largest
import marker { Address, Heap, Population, Run, TooLarge }
import ../demo/grow
import ../demo/scheduler { on_threads }

fn main() {
  move_past_dead_object()
  Console.print("2^31 + 100 words passed")
  move_giant_array()
  Console.print("2^32 - 1 words passed")
  grow_full_heap()
  Console.print("growing from 2^31 to 2^32 - 1 words passed")
  allocate_without_growing()
  Console.print("the demo's heap that can't double passed")
}

// The heap is full, and has two dead objects of ten words that lie apart.
fn allocate_without_growing() {
  var heap = Heap.new(1 << 31), roots = List<Address>()
  for data_words in [u32((1 << 31) - 24), 0] {
    roots.push(heap.allocate(fields: 0, data_words))
    _ = heap.allocate(fields: 0, data_words: 8)
  }

  roots.push(grow.allocate(edit heap, edit roots, data_words: 18))
  if roots != [0, (1 << 31) - 22, (1 << 31) - 20] { panic("the objects are wrong") }
  _ = grow.allocate(edit heap, edit roots, data_words: 0) catch TooLarge(_) { return }
  panic("a full heap had room")
}

fn move_past_dead_object() {
  var heap = Heap.new((1 << 31) + 100)
  _ = heap.allocate(fields: 0, data_words: (1 << 31) - 2)
  var roots = [heap.allocate(fields: 1)]
  heap.set_field(roots[0], 0, heap.allocate(fields: 0))

  lookup = marker.compact(edit heap, edit roots, workers: 4, on_threads).lookup
  if heap.objects() != [0, 3] or heap.field(roots[0], 0) != 3 { panic("the objects are wrong") }
  if heap.free_lists().flatten() != [Run { start: 5, size: (1 << 31) + 95 }] {
    panic("the free runs are wrong")
  }

  if lookup.new_address((1 << 31) + 3) != 3 or lookup.new_address(3) is not none {
    panic("the lookup is wrong")
  }
}

// The heap is full: a dead object, the array, another dead one, and a leaf in its last two words.
fn move_giant_array() {
  size = u32.max_value()
  var heap = Heap.new(size)
  _ = heap.allocate(fields: 0, data_words: 1)
  field_count = size - 11
  var roots = [heap.allocate(fields: field_count)]
  _ = heap.allocate(fields: 0, data_words: 2)
  leaf = heap.allocate(fields: 0)
  indexes = [0, 1 << 31, Int(field_count) - 1]
  for index in indexes { heap.set_field(roots[0], index, leaf) }

  done = marker.compact(edit heap, edit roots, workers: 4, on_threads, need: 7)
  if done.moved != (Population { objects: 2, words: size - 7 }) { panic("not everything moved") }
  if indexes.any(index => heap.field(roots[0], index) != leaf - 7) {
    panic("a field lost its target")
  }

  if heap.allocate(fields: 5) != size - 7 { panic("the free words aren't in one run") }
}

// The largest heap that has leaf flags is filled with pairs of a leaf and its parent. Its last word
// is added separately, to a heap that's too large to copy.
fn grow_full_heap() {
  var heap = Heap.new(1 << 31)
  for _ in 0..(1 << 31) / 8 {
    (leaf, parent) = (heap.allocate(fields: 0), heap.allocate(fields: 3, data_words: 1))
    heap.set_field(parent, 1, leaf)
    heap.set_data_word(parent, 0, parent + (1 << 31))
  }

  start = Clock.monotonic()
  heap.grow((1 << 31) - 2)
  heap.grow(1)
  Log.line("grew in {(Clock.monotonic() - start).ms()} ms")
  for leaf in 0..Address(1 << 31) by 8 {
    parent = leaf + 2
    if heap.field(parent, 0) is not none or heap.field(parent, 1) != leaf {
      panic("a field lost its target")
    }

    if heap.data_word(parent, 0) != parent + (1 << 31) { panic("data changed") }
  }

  var roots = [heap.allocate(fields: (1 << 31) - 3)]
  heap.set_field(roots[0], (1 << 31) - 4, (1 << 31) - 6)
  _ = marker.compact(edit heap, edit roots, workers: 4, on_threads)
  if heap.objects() != [0, 2, 8] or heap.field(8, (1 << 31) - 4) != 2 or heap.field(2, 1) != 0 {
    panic("the objects are wrong")
  }
}
