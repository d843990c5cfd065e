// Collects large heaps on real threads, which the other tests never get, and compares each result
// with a plain collector's.
import marker { Address, Heap, Run, Tuning }
import ../bench/program { Program }
import ../bench/shapes { Shape, Workload }
import ../demo/scheduler { on_threads }

data Expected { survivors: List<Address>, fields: Int, runs: List<Run> }

fn main() {
  for shape in Shape.all {
    // Small stripes and short turns keep the threads racing to post and to run out of work.
    small = shapes.build(shape, 20_000)
    for turn_size in [1, 7, 100] {
      check(small, [2, 3, 4, 7, 256].repeat(4), Tuning { stripe_bits: 6, turn_size })
    }

    check(shapes.build(shape, 2_000_000), [1, 3, 16], Tuning {})
    Console.print("{shape.name} passed")
  }

  // Each collection after the first follows a trail, and refills lists that have been used.
  var running = Program.new(object_count: 600_000)
  for _ in 0..4 {
    running.fill()
    roots = running.drop_a_third()
    check(Workload { heap: copy running.heap, roots }, [1, 4, 9], Tuning {})
    _ = marker.collect(edit running.heap, roots, 4, on_threads)
  }

  Console.print("a runtime's heap passed")

  check(shapes.build(:graph, 20_000_000), [1, 4], Tuning {})
  Console.print("twenty million objects passed")
}

fn check(workload: Workload, worker_counts: [Int], tuning: Tuning) {
  expected = collect_plainly(workload.heap, workload.roots)
  var first_lists = List<List<Run>>()
  for i, workers in worker_counts {
    var heap = copy workload.heap
    report = marker.collect(edit heap, workload.roots, workers, on_threads, tuning)
    if heap.objects() != expected.survivors { panic("the survivors are wrong") }
    if report.efforts.sum(effort => effort.fields_scanned) != expected.fields {
      panic("a field was skipped or scanned twice")
    }

    if i == 0 {
      first_lists = heap.free_lists().list()
      if runs_in_order(heap) != expected.runs { panic("the free runs are wrong") }
    } else if heap.free_lists() != first_lists {
      panic("the free lists depend on the number of workers")
    }
  }
}

fn collect_plainly(heap: Heap, roots: [Address]) -> Expected {
  size = heap.size()
  var is_live = List.filled(size, false), to_visit = roots.list(), fields = 0
  while to_visit.pop() is some(object) {
    if is_live[object] { continue }
    is_live[object] = true
    fields += heap.field_count(object)
    for index in 0..heap.field_count(object) {
      if heap.field(object, index) is some(target) { to_visit.push(target) }
    }
  }

  survivors = heap.objects().filter(object => is_live[object])
  var runs = List<Run>(), end = 0
  for object in survivors {
    if object > end {
      runs.push(Run { start: u32(end), size: u32(Int(object) - end) })
    }

    end = Int(object) + 2 + heap.field_count(object) + heap.data_size(object)
  }

  if size > end { runs.push(Run { start: u32(end), size: u32(size - end) }) }
  Expected { survivors, fields, runs }
}

fn runs_in_order(heap: Heap) -> List<Run> {
  heap.free_lists().flatten().sorted_by(run => run.start)
}
