// A program whose live data outgrows its heap. It compacts first, and grows if that made no room.
import marker { Address, Heap, OutOfRoom }
import ../bench/scheduler { on_threads }

// Any address that isn't in `roots` is out of date after this.
fn allocate(edit heap: Heap, edit roots: List<Address>, data_words: u32) -> Address {
  heap.allocate(fields: 0, data_words) catch OutOfRoom(full) {
    _ = marker.compact(edit heap, edit roots, workers: 4, on_threads, need: full.words)
    heap.allocate(fields: 0, data_words) catch OutOfRoom(_) {
      heap.grow(max(heap.size(), full.words))  // This fails if the heap would reach 2^32 words.
      Console.print("grew to {heap.size()} words")
      heap.allocate(fields: 0, data_words)
    }
  }
}

fn main() {
  var heap = Heap.new(words: 1000), roots = List<Address>()
  for i in 0..500 {
    object = allocate(edit heap, edit roots, data_words: 8)
    if i % 2 == 1 { roots.push(object) }
  }

  Console.print("kept {roots.size} objects")
}
