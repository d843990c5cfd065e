// lists [NUMBER_OF_LISTS...]
//
// Times collections of 4 million nodes that are scattered through that many lists, with several
// numbers of workers.
import io
import marker
import ./shapes { Workload }
import ../demo/scheduler { on_threads }

const usage = "usage: lists [NUMBER_OF_LISTS...]"
const node_count = 4_000_000
const usual_counts: List<Int> = [1, 8, 64, 65, 100, 200, 1000, 10_000, 100_000]

fn main() -> u8 {
  args = Env.args()
  counts = args.filter_map(arg => arg.to_int()).filter(count => 1 <= count <= node_count)
  if counts.size < args.size { return io.report(2, usage) }

  for list_count in if counts.is_empty() { usual_counts } else { counts } {
    workload = shapes.build_lists(node_count, list_count)
    Console.print(list_count.with_noun("list", "lists"))
    alone = median_pause(workload, 1)
    Console.print("  1 worker: {alone.ms()} ms")
    for workers in [2, 4, 16, 256] {
      pause = median_pause(workload, workers)
      ratio = pause.float_seconds() / alone.float_seconds()
      Console.print("  {workers} workers: {pause.ms()} ms, or {ratio.to_fixed(1)} times as long")
    }
  }

  0
}

// On a shared machine, the best time would favor a collection that stays on one lucky core.
fn median_pause(workload: Workload, workers: Int) -> Duration {
  pauses = List.filled_by(9, _ => {
    var heap = copy workload.heap
    start = Clock.monotonic()
    _ = marker.collect(edit heap, workload.roots, workers, on_threads)
    Clock.monotonic() - start
  })

  pauses.sorted()[pauses.size / 2]
}
