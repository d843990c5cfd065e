// Times collections of several kinds of list that have been slow with many workers, or that change
// between collections.
import marker
import ./shapes { Workload }
import ../demo/scheduler { on_threads }

fn main() {
  time("10,000 fields in each chunk", shapes.build_log(5000, fields: 10_000, item_count: 1000))
  time("8,192 fields in each chunk", shapes.build_log(5000, fields: 8192, item_count: 1000))
  time("8,193 fields and no items", shapes.build_log(5000, fields: 8193, item_count: 0))

  sizes = List.filled(2, 1_550_000) + List.filled(3000, 300)
  time("two long lists among short ones", shapes.build_lists_of(sizes))
  time("two lists in stretches", shapes.build_lists_of([2_000_000, 2_000_000], stretch_size: 200))

  queues = shapes.build_lists_of([2_000_000, 2_000_000])
  for steps in [0, 100, 10_000] {
    time("two queues, as {steps} nodes leave one", copy queues, steps)
  }

  var list = shapes.build_lists_of([4_000_000])
  list.roots.push(list.roots[0])
  advance_last_root(edit list, 1_000_000)
  for steps in [1000, 10_000] {
    time("a cursor that moves on by {steps} nodes", copy list, steps)
  }
}

// Prints the median of five pauses, after a first. The last root takes some steps before each.
fn time(name: Str, take workload: Workload, steps: Int = 0) {
  Console.print(name)
  for workers in [1, 2, 4, 8, 16, 64, 256] {
    pauses = List.filled_by(6, _ => {
      advance_last_root(edit workload, steps)
      start = Clock.monotonic()
      _ = marker.collect(edit workload.heap, workload.roots, workers, on_threads)
      Clock.monotonic() - start
    })

    Console.print("  {workers.with_noun("worker", "workers")}: {pauses[1..].sorted()[2].ms()} ms")
  }
}

fn advance_last_root(edit workload: Workload, steps: Int) {
  edit root = workload.roots[workload.roots.size - 1]
  for _ in 0..steps {
    root = workload.heap.field(root, 0) else panic("the list is long enough")
  }
}
