// Collects 199 million references to a few objects on real threads, which have to be held back
// again and again while one worker marks them.
import marker
import ../bench/shapes
import ../demo/scheduler { on_threads }

const field_count = 199_000_000

fn main() {
  for (root_count, target_count) in [(1, 1), (1, 1000), (199_000, 1)] {
    var workload = shapes.build_crowd(field_count, root_count, target_count)
    for workers in [4, 16, 256] {
      report = marker.collect(edit workload.heap, workload.roots, workers, on_threads)
      if report.survivors.objects != root_count + target_count { panic("the survivors are wrong") }
      if report.efforts.sum(effort => effort.fields_scanned) != field_count {
        panic("a field was skipped or scanned twice")
      }
    }

    Console.print(
      "{root_count.with_noun("root", "roots")} and {target_count.with_noun("target", "targets")} passed"
    )
  }
}
