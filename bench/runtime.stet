// runtime [--compact] [THOUSANDS_OF_OBJECTS [WORKERS]]
//
// Plays a language's runtime, whose heap has a hash table, trees, a graph and a queue. Ten times
// over, it drops a third of them, collects, and fills the heap again. The times go to standard
// error. Standard output has only what every build should agree on, down to each address. With
// --compact, every collection compacts the heap.
import cores
import io
import marker { Address, Report, WorkerCount }
import ./program { Program }
import ../demo/scheduler { on_threads }

const usage = "usage: runtime [--compact] [THOUSANDS_OF_OBJECTS [WORKERS]]"
const rounds = 10

// More would overflow the heap's 32-bit addresses.
const max_thousands = 600_000

fn main() -> u8 {
  compacts = Env.args().first() is some(first) and first == "--compact"
  args = Env.args()[Int(compacts)..].list()
  numbers = args.filter_map(arg => arg.to_int())
  thousands = numbers.get(0) else 30_000
  workers = WorkerCount.of(numbers.get(1) else cores.count()) else return io.report(2, usage)
  if numbers.size < args.size or not 1 <= thousands <= max_thousands { return io.report(2, usage) }

  var running = Program.new(object_count: thousands * 1000), pausing = 0ms, filling = 0ms
  running.fill()
  for _ in 0..rounds {
    roots = running.drop_a_third()
    (report, pause) = if compacts {
      compact(edit running, roots, workers)
    } else {
      collect(edit running, roots, workers)
    }

    Console.print("kept {report.survivors}, freed {report.freed}, lists {running.checksum()}")

    refill_start = Clock.monotonic()
    running.fill()
    refill = Clock.monotonic() - refill_start
    Log.line("paused for {pause.ms()} ms, and filled again in {refill.ms()} ms")
    pausing += pause
    filling += refill
  }

  Log.line("in all, paused for {pausing.ms()} ms, and filled for {filling.ms()} ms")
  0
}

fn collect(edit running: Program, roots: [Address], workers: WorkerCount) -> (Report, Duration) {
  start = Clock.monotonic()
  report = marker.collect(edit running.heap, roots, workers, on_threads)
  (report, Clock.monotonic() - start)
}

fn compact(edit running: Program, roots: [Address], workers: WorkerCount) -> (Report, Duration) {
  var moved_roots = copy roots
  start = Clock.monotonic()
  done = marker.compact(edit running.heap, edit moved_roots, workers, on_threads)
  pause = Clock.monotonic() - start
  running.follow_moves(done.lookup)
  (done.report, pause)
}
