// Compacts the largest heaps, with every word written. This takes about 19 GB, so the gate leaves
// it out.
//
//     stet build slow/largest.stet -o tmp/largest && tmp/largest
import marker { Heap, Population, Run }
import ../bench/scheduler { on_threads }

fn main() {
  move_past_dead_object()
  Console.print("2^31 + 100 words passed")
  move_giant_array()
  Console.print("2^32 - 1 words passed")
}

fn move_past_dead_object() {
  var heap = Heap.new((1 << 31) + 100)
  _ = heap.allocate(fields: 0, data_words: (1 << 31) - 2)
  var roots = [heap.allocate(fields: 1)]
  heap.set_field(roots[0], 0, heap.allocate(fields: 0))

  lookup = marker.compact(edit heap, edit roots, workers: 4, on_threads).lookup
  if heap.objects() != [0, 3] or heap.field(roots[0], 0) != 3 { panic("the objects are wrong") }
  if heap.free_lists().flatten() != [Run { start: 5, size: (1 << 31) + 95 }] {
    panic("the free runs are wrong")
  }

  if lookup.new_address((1 << 31) + 3) != 3 or lookup.new_address(3) is not none {
    panic("the lookup is wrong")
  }
}

// The heap is full: a dead object, the array, another dead one, and a leaf in its last two words.
fn move_giant_array() {
  size = u32.max_value()
  var heap = Heap.new(size)
  _ = heap.allocate(fields: 0, data_words: 1)
  field_count = size - 11
  var roots = [heap.allocate(fields: field_count)]
  _ = heap.allocate(fields: 0, data_words: 2)
  leaf = heap.allocate(fields: 0)
  indexes = [0, 1 << 31, Int(field_count) - 1]
  for index in indexes { heap.set_field(roots[0], index, leaf) }

  done = marker.compact(edit heap, edit roots, workers: 4, on_threads, need: 7)
  if done.moved != (Population { objects: 2, words: size - 7 }) { panic("not everything moved") }
  if indexes.any(index => heap.field(roots[0], index) != leaf - 7) {
    panic("a field lost its target")
  }

  if heap.allocate(fields: 5) != size - 7 { panic("the free words aren't in one run") }
}
