// A program that uses the package. It keeps a table of sessions, replaces them at random, and
// collects whenever the heap is full.
import marker { Address, Heap, Report }
import random
import ./scheduler { on_threads }

const session_count = 50_000

// A session refers to a buffer, which refers back to it. The two only stay alive through the table.
fn open_session(edit heap: Heap, table: Address, slot: Int, buffer_size: u32) {
  session = heap.allocate(fields: 1)
  buffer = heap.allocate(fields: 1, data_words: buffer_size)
  heap.set_field(session, 0, buffer)
  heap.set_field(buffer, 0, session)
  heap.set_field(table, slot, session)
}

fn print_report(heap: Heap, report: Report) {
  runs = heap.free_lists().sum(list => list.size)
  Console.print(
    "kept {report.survivors.objects} objects and freed {report.freed.objects}, leaving {runs} free runs"
  )
  for number, effort in report.efforts {
    Console.print(
      "  worker {number}: {effort.objects_scanned} objects, {effort.array_slices} array slices, {effort.batches_sent} batches sent"
    )
  }
}

fn main() {
  var heap = Heap.new(words: 2_000_000), rng = random.new(1)
  table = heap.allocate(fields: session_count)
  for _ in 0..250_000 {
    slot = rng.below(session_count)
    buffer_size = u32(rng.below(20))
    open_session(edit heap, table, slot, buffer_size) catch marker.OutOfRoom(_) {
      // A session that was half made isn't in the table, so it's freed, and we start it again.
      report = marker.collect(edit heap, [table], workers: 4, on_threads)
      print_report(heap, report)
      open_session(edit heap, table, slot, buffer_size)
    }
  }
}
