// Compacts large heaps on real threads, and checks every object against where it was before.
import marker { Address, Heap, OutOfRoom, Population, Run }
import random
import ../bench/program { Program }
import ../bench/shapes { Shape, Workload }
import ../demo/scheduler { on_threads }

fn main() {
  for shape in Shape.all {
    for pin_count in [0, 30, 300_000] { check(shapes.build(shape, 500_000), pin_count) }
    Console.print("{shape.name} passed")
  }

  var running = Program.new(object_count: 600_000)
  for _ in 0..4 {
    running.fill()
    var roots = running.drop_a_third()
    check(Workload { heap: copy running.heap, roots }, pin_count: 100)
    running.follow_moves(marker.compact(edit running.heap, edit roots, 4, on_threads).lookup)
  }

  Console.print("a runtime's heap passed")

  make_room_for_an_array()
  Console.print("ten million objects passed")
}

fn check(workload: Workload, pin_count: Size) {
  var rng = random.new(1), swept = copy workload.heap
  objects = swept.objects()
  pins = List.filled_by(pin_count, _ => objects[rng.below(objects.size)])
  _ = marker.collect(edit swept, workload.roots + pins, workers: 1, on_threads)
  survivors = swept.objects()
  (places, runs) = place_plainly(swept, Set.of(pins))

  for workers in [1, 4, 256] {
    var heap = copy workload.heap, roots = copy workload.roots
    lookup = marker.compact(edit heap, edit roots, workers, on_threads, pins: pins).lookup
    if objects.any(object => lookup.new_address(object) != places[object]) {
      panic("the lookup is wrong")
    }

    if heap.objects() != survivors.filter_map(object => places[object]) {
      panic("the objects are wrong")
    }

    if roots != workload.roots.filter_map(root => places[root]) { panic("the roots are wrong") }
    if heap.free_lists().flatten().sorted_by(run => run.start) != runs {
      panic("the free runs are wrong")
    }

    for object in survivors { check_contents(object, swept, heap, places) }
  }
}

// Returns the new address of whatever starts at each word, and the free runs that are left.
fn place_plainly(swept: Heap, pins: Set<Address>) -> (List<Address?>, List<Run>) {
  size = swept.size()
  var places = List<Address?>.filled(size, none), runs = List<Run>(), end: u32 = 0
  for object in swept.objects() {
    place = if pins.has(object) { object } else { end }
    if place > end { runs.push(Run { start: end, size: place - end }) }
    places[object] = place
    end = place + u32(2 + swept.field_count(object) + swept.data_size(object))
  }

  if size > end { runs.push(Run { start: end, size: u32(size) - end }) }
  (places, runs)
}

fn check_contents(object: Address, before: Heap, after: Heap, places: [Address?]) {
  place = places[object] else panic("a survivor has a place")
  (fields, data_words) = (before.field_count(object), before.data_size(object))
  if after.field_count(place) != fields or after.data_size(place) != data_words {
    panic("an object changed its size")
  }

  for index in 0..fields {
    expected = if before.field(object, index) is some(target) { places[target] } else { none }
    if after.field(place, index) != expected { panic("a field lost its target") }
  }

  for index in 0..data_words {
    if after.data_word(place, index) != before.data_word(object, index) { panic("data changed") }
  }
}

// Every other object is garbage, so half of the heap is free, in runs of four words.
fn make_room_for_an_array() {
  count = 10_000_000
  var heap = Heap.new(u32(4 * count)), roots = [Address(4)]
  for number in 0..u32(count) {
    object = heap.allocate(fields: 1, data_words: 1)
    heap.set_data_word(object, 0, number)
    if number % 2 == 1 and number > 1 { heap.set_field(object - 8, 0, object) }
  }

  _ = marker.collect(edit heap, roots, workers: 4, on_threads)
  need = {
    _ = heap.allocate(fields: 0, data_words: 100_000)
    panic("the array fits without compacting")
  } catch OutOfRoom(full) {
    full.words
  }

  done = marker.compact(edit heap, edit roots, workers: 4, on_threads, need: need)
  if need != 100_002 or done.moved != (Population { objects: 5_000_000, words: 20_000_000 }) {
    panic("not every survivor moved")
  }

  var next: Address? = roots[0]
  for number in 1..count by 2 {
    place = Address(2 * (number - 1))
    if next != place
        or done.lookup.new_address(Address(4 * number)) != place
        or heap.data_word(place, 0) != number {
      panic("object {number} is out of place")
    }

    next = heap.field(place, 0)
  }

  if next is not none { panic("the list goes on") }
  if heap.free_lists().flatten() != [Run { start: 20_000_000, size: 20_000_000 }] {
    panic("the free words aren't in one run")
  }

  if heap.allocate(fields: 0, data_words: 100_000) != 20_000_000 {
    panic("the array is out of place")
  }
}
