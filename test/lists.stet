// Collects 4 million nodes in any number of scattered lists, and lists of large nodes, on real
// threads.
//
// A pause's length depends on the machine, so bench/lists.stet times it. This counts what would
// make it long, which is the number of times that a thread checks a worker out.
import marker { Exchange, Heap, Population, Report, Run }
import parallel
import ../bench/shapes { Workload }

const node_count = 4_000_000

// A check-out takes about as long as following this many nodes.
const nodes_per_check_out = 100

fn main() {
  for list_count in [100, 1, 8, 64, 65, 200, 1000, 10_000] {
    workload = shapes.build_lists(node_count, list_count)
    for workers in [1, 2, 4, 16, 256] { _ = check_all_survive(workload, workers) }
    Console.print("{list_count.with_noun("list", "lists")} passed")
  }

  // When four workers have a thread each, three links in four go in a batch.
  many = check_all_survive(shapes.build_lists(node_count, 100_000), workers: 4)
  if many.efforts.sum(effort => effort.references_sent) < node_count * 7 / 10 {
    panic("100,000 lists weren't shared out")
  }

  Console.print("100,000 lists passed")

  check_half_survive()
  Console.print("half of 100 lists passed")

  check_log(fields: 10_000, item_count: 1000, words: 50_013_000)
  check_log(fields: 8192, item_count: 1000, words: 40_973_000)
  check_log(fields: 8193, item_count: 1000, words: 40_978_000)
  check_log(fields: 8193, item_count: 0, words: 40_975_000)
  Console.print("logs in 5,000 chunks passed")
}

// One worker takes up to two check-outs for each chunk. Four can't take many more than that, and
// whether they do depends on how their turns fall.
fn check_log(fields: u32, item_count: Size, words: Int) {
  workload = shapes.build_log(chunk_count: 5000, fields, item_count)
  for (workers, max_check_outs) in [
    (1, 10_001),
    (4, 30_000),
    (16, 10_000),
    (64, 10_000),
    (256, 10_000),
  ] {
    report = collect_briskly(workload, workers, max_check_outs).1
    if report.survivors != (Population { objects: 5000 + item_count, words }) {
      panic("the log didn't all survive")
    }

    if report.efforts.sum(effort => effort.fields_scanned) != 5000 * fields {
      panic("a field was skipped or scanned twice")
    }
  }
}

fn check_all_survive(workload: Workload, workers: Int) -> Report {
  (heap, report) = collect_briskly(workload, workers)
  if report.survivors != Population { objects: node_count, words: 16_000_000 }
      or report.freed != Population {}
      or heap.free_lists().flatten() != [Run { start: 16_000_000, size: 32_000_000 }] {
    panic("the lists didn't all survive")
  }

  report
}

fn check_half_survive() {
  var workload = shapes.build_lists(node_count, 100), first_lists = List<List<Run>>()
  workload.roots.truncate(50)
  half = Population { objects: 2_000_000, words: 8_000_000 }
  for workers in [1, 4, 256] {
    (heap, report) = collect_briskly(workload, workers)
    if report.survivors != half or report.freed != half { panic("the survivors are wrong") }
    if workers == 1 { first_lists = heap.free_lists().list() }
    if heap.free_lists() != first_lists { panic("the free lists depend on the number of workers") }
  }
}

type Counted { exchange: Exchange, check_outs: Int = 0 }

// Collects a copy of the heap, and panics if that takes too many check-outs.
fn collect_briskly(
  workload: Workload,
  workers: Int,
  max_check_outs: Int = node_count / nodes_per_check_out,
) -> (Heap, Report) {
  var heap = copy workload.heap
  report = marker.collect(edit heap, workload.roots, workers, (take exchange, marking) => {
    var end = parallel.work_through(
      Counted { exchange },
      at_once: marking.worker_count(),
      next: (edit counted) => counted.exchange.check_out(),
      run: (take worker) => marking.run_turn(worker),
      finish: (edit counted, take worker) => {
        counted.exchange.check_in(worker)
        counted.check_outs += 1
      },
    )

    if end.check_outs > max_check_outs { panic("the workers were checked out too often") }

    take end.exchange
  })

  (heap, report)
}
