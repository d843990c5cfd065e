// A program whose live data outgrows its heap. It grows the heap if compacting can't free a quarter
// of it.
import marker { Address, Heap, OutOfRoom, TooLarge }
import ./scheduler { on_threads }

// Any address that isn't in `roots` is out of date after this.
pub fn allocate(edit heap: Heap, edit roots: List<Address>, data_words: u32) -> Address {
  heap.allocate(fields: 0, data_words) catch OutOfRoom(full) {
    // With room for only this object, the next one would need another collection.
    wanted = max(heap.size().ceil_div(4), full.words)
    _ = marker.compact(edit heap, edit roots, workers: 4, on_threads, need: wanted)
    if not heap.free_lists().any(runs => runs.any(run => run.size >= wanted)) {
      heap.grow(max(heap.size(), full.words)) catch TooLarge(refusal) {
        // The heap would reach 2^32 words, so make what room there is.
        _ = marker.compact(edit heap, edit roots, workers: 4, on_threads)
        return heap.allocate(fields: 0, data_words) catch OutOfRoom(_) { fail refusal }
      }

      Console.print("grew to {heap.size()} words")
    }

    heap.allocate(fields: 0, data_words)
  }
}

fn main() {
  var heap = Heap.new(words: 1000), roots = List<Address>()
  for i in 0..500 {
    object = allocate(edit heap, edit roots, data_words: 8)
    if i % 2 == 1 { roots.push(object) }
  }

  Console.print("kept {roots.size} objects")
}
