// bench MILLIONS [SHAPE...]
//
// Times collections of heaps that have that many million objects, with several numbers of workers.
import io
import marker
import ./shapes { Shape, Workload }
import ../demo/scheduler { on_threads }

const usage = "usage: bench MILLIONS [graph | tree | array | list | scattered_list]..."

// More would overflow the heap's 32-bit addresses.
const max_millions = 600

fn main() -> u8 {
  args = Env.args()
  millions = args.first()?.to_int() else return io.report(2, usage)
  named = args[1..].filter_map(name => Shape.from_name(name))
  if not 1 <= millions <= max_millions or named.size < args.size - 1 { return io.report(2, usage) }

  for shape in if named.is_empty() { Shape.all.list() } else { named } {
    workload = shapes.build(shape, millions * 1_000_000)
    Console.print("{shape.name}: {workload.heap.in_use().objects.with_commas()} objects")
    for workers in [1, 2, 4, 16] { time_collection(workload, workers) }
  }

  0
}

// Prints the best of three times, and the largest share of the scanning that one worker did.
fn time_collection(workload: Workload, workers: Int) {
  var times = List<Int>(), shares = List<Int>()
  for _ in 0..3 {
    var heap = copy workload.heap
    start = Clock.monotonic()
    report = marker.collect(edit heap, workload.roots, workers, on_threads)
    times.push((Clock.monotonic() - start).ms())
    shares = report.efforts.map(effort => effort.objects_scanned + effort.fields_scanned)
  }

  busiest = 100 * shares.sorted()[workers - 1] / shares.sum()
  Console.print(
    "  {workers.with_noun("worker", "workers")}: {times.sorted()[0]} ms, and the busiest did {busiest}%"
  )
}
