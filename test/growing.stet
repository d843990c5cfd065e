// Grows large heaps, and collects them on real threads.
import marker { Address, Heap, OutOfRoom, Population, Run }
import ../bench/shapes { Shape }
import ../demo/scheduler { on_threads }

fn main() {
  double_for_a_list()
  Console.print("five million nodes passed")

  for shape in Shape.all {
    grow_past_flags(shape)
    Console.print("{shape.name} passed")
  }
}

fn double_for_a_list() {
  count: u32 = 5_000_000
  var heap = Heap.new(1000), last: Address? = none, doublings = 0
  for number in 0..count {
    node = heap.allocate(fields: 1, data_words: 1) catch OutOfRoom(_) {
      heap.grow(heap.size())
      doublings += 1
      heap.allocate(fields: 1, data_words: 1)
    }

    if node != 4 * number { panic("node {number} is out of place") }
    heap.set_field(node, 0, last)
    heap.set_data_word(node, 0, number)
    last = node
  }

  if doublings != 15 or heap.size() != 32_768_000 { panic("the heap is the wrong size") }

  report = marker.collect(edit heap, [4 * (count - 1)], workers: 4, on_threads)
  if report.survivors != (Population { objects: count, words: 20_000_000 }) {
    panic("not every node survived")
  }

  if heap.free_lists().flatten() != [Run { start: 20_000_000, size: 12_768_000 }] {
    panic("the free words aren't in one run")
  }

  for number in 0..count {
    previous: Address? = if number == 0 { none } else { 4 * (number - 1) }
    if heap.field(4 * number, 0) != previous or heap.data_word(4 * number, 0) != number {
      panic("node {number} has changed")
    }
  }
}

// A heap of more than 2^31 words has no leaf flags. This compares one with a copy that didn't grow.
fn grow_past_flags(shape: Shape) {
  var large = shapes.build(shape, 500_000), small = copy large
  large.heap.grow(1 << 31)
  check_same_objects(large.heap, small.heap)

  _ = marker.collect(edit large.heap, large.roots, workers: 4, on_threads)
  _ = marker.collect(edit small.heap, small.roots, workers: 1, on_threads)
  check_same_objects(large.heap, small.heap)

  _ = marker.compact(edit large.heap, edit large.roots, workers: 4, on_threads)
  _ = marker.compact(edit small.heap, edit small.roots, workers: 1, on_threads)
  check_same_objects(large.heap, small.heap)
  if large.roots != small.roots { panic("the roots are wrong") }
}

fn check_same_objects(heap: Heap, expected: Heap) {
  if heap.objects() != expected.objects() { panic("the objects are wrong") }
  for object in expected.objects() {
    for index in 0..expected.field_count(object) {
      if heap.field(object, index) != expected.field(object, index) {
        panic("a field lost its target")
      }
    }
  }
}
