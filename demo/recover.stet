// A program that runs out of room in a fragmented heap, and recovers by compacting it.
import marker { Address, Heap, OutOfRoom }
import ./scheduler { on_threads }

fn main() {
  var heap = Heap.new(words: 1000), roots = List<Address>()
  for i in 0..100 {
    object = heap.allocate(fields: 0, data_words: 8)
    if i % 2 == 1 { roots.push(object) }  // Half of the heap is garbage, in runs of ten words.
  }

  buffer = roots[0]  // Say that a device is writing to this one.
  var favorite = roots[49]

  array = heap.allocate(fields: 400) catch OutOfRoom(full) {
    done = marker.compact(
      edit heap,
      edit roots,
      workers: 4,
      on_threads,
      pins: [buffer],
      need: full.words,
    )

    // The roots are up to date. Any other address that you keep has to be looked up.
    favorite = done.lookup.new_address(favorite) else panic("it's a root, so it survives")
    Console.print("moved {done.moved.objects} objects")
    heap.allocate(fields: 400)  // This fails again if even compacting couldn't make room.
  }

  Console.print("buffer at {buffer}, favorite at {favorite}, array at {array}")
}
