// Times a compacting collection beside a plain one, on heaps of several shapes, and then the plain
// collection that follows each. There are four workers.
import marker
import ./program { Program }
import ./shapes { Shape, Workload }
import ../demo/scheduler { on_threads }

const object_count = 30_000_000

data Pauses { first: Duration, next: Duration }

fn main() {
  var running = Program.new(object_count)
  running.fill()
  roots = running.drop_a_third()
  compare("runtime", Workload { heap: take running.heap, roots })
  for shape in Shape.all { compare(shape.name, shapes.build(shape, object_count)) }
  compare("list with no trail", shapes.build_list_among_garbage(node_count: 4_000_000))
}

fn compare(name: Str, workload: Workload) {
  Console.print(name)
  for compacts in [false, true] {
    runs = List.filled_by(5, _ => time_two(workload, compacts))
    (first, next) = (median(runs.map(run => run.first)), median(runs.map(run => run.next)))
    kind = if compacts { "compacting" } else { "plain" }
    Console.print("  {kind}: {first.ms()} ms, and then {next.ms()} ms")
  }
}

fn time_two(workload: Workload, compacts: Bool) -> Pauses {
  var heap = copy workload.heap, roots = copy workload.roots
  start = Clock.monotonic()
  if compacts {
    _ = marker.compact(edit heap, edit roots, workers: 4, on_threads)
  } else {
    _ = marker.collect(edit heap, roots, workers: 4, on_threads)
  }

  between = Clock.monotonic()
  _ = marker.collect(edit heap, roots, workers: 4, on_threads)
  Pauses { first: between - start, next: Clock.monotonic() - between }
}

fn median(pauses: [Duration]) -> Duration { pauses.sorted()[pauses.size / 2] }
