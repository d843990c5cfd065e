# marker
A stop-the-world, mark-and-sweep collector for a simulated heap, which runs on several threads. You build objects in a `Heap`, and `collect` frees those that your roots don't lead to. It rebuilds the heap's free lists, and reports each worker's share of the effort. The survivors and the free lists are the same for any number of workers.

Add it to a program with `stet add PATH_TO_THIS_FOLDER local/marker`. It needs no grants.

```stet
import local/marker { Exchange, Heap, Marking }
import parallel

// A package can't start the marking threads itself, so copy this function to lend it some.
fn on_threads(take exchange: Exchange, marking: Marking) -> Exchange {
  parallel.work_through(
    exchange,
    at_once: marking.worker_count(),
    next: Exchange.check_out,
    run: (take worker) => marking.run_turn(worker),
    finish: Exchange.check_in,
  )
}

fn main() {
  var heap = Heap.new(words: 1000)
  root = heap.allocate(fields: 1)
  _ = heap.allocate(fields: 0, data_words: 8)  // Nothing refers to this one.
  heap.set_field(root, 0, heap.allocate(fields: 0))

  report = marker.collect(edit heap, [root], workers: 4, on_threads)
  Console.print("kept {report.survivors.objects}, freed {report.freed.objects}")  // kept 2, freed 1
  for run in heap.free_lists().flatten() { Console.print("{run.size} words at {run.start}") }
}
```

demo/main.stet is a longer program, which collects whenever its heap fills:

    stet build demo/main.stet -o tmp/demo && tmp/demo

| Call | What it does |
|-|-|
| `Heap.new(words)` | Makes a heap of fewer than 2^32 words, of 32 bits each. |
| `allocate(fields, data_words)` | Makes an object and returns its address, or fails with `OutOfRoom`. It takes two more words for a header. |
| `field`, `set_field`, `field_count` | Read and write an object's references. A bad address or index fails with `BadAccess`. |
| `data_word`, `set_data_word`, `data_size` | The same for its data, which keeps nothing alive. |
| `has(address)`, `objects()`, `in_use()` | Say which objects there are. |
| `free_lists()` | Returns the free runs. There's a list for each size up to 31 words, and then for each power of two. |
| `collect(edit heap, roots, workers, schedule, tuning)` | Collects with 1 to 256 workers, and returns a `Report`. The optional `Tuning` sets the size of stripes and turns. |

## How it works
- **Stripes** (stripes.stet). The heap is cut into stripes, which are dealt out to the workers. Each worker has the only copy of its stripes' mark bits, so marking needs no atomics.
- **Turns** (worker.stet). In a turn, a worker marks the references that it was sent, scans a few thousand objects and fields, and fills a batch for each owner of what it finds.
- **The exchange** (exchange.stet). Between turns, and under the scheduler's lock, it posts its batches and takes its mail. A long array is left there too, and workers with little to do take slices of it. Marking ends when every worker is back with nothing to do.
- **The sweep** (sweep.stet). Each worker finds the gaps in its own stripes. Those that cross stripes are joined, and the lists are put together in order of address.

## Speed
These are the times for a whole collection of 30 million objects, a fifth of them garbage, on four cores of a Xeon:

| Heap | 1 worker | 2 workers | 4 workers |
|-|-:|-:|-:|
| A random graph | 880 ms | 460 ms | 300 ms |
| A binary tree | 400 ms | 220 ms | 150 ms |
| One giant array | 570 ms | 290 ms | 170 ms |
| A linked list | 350 ms | 270 ms | 230 ms |
| A linked list in random order | 3.3 s | 4.8 s | 5.7 s |

Only one worker at a time can follow a list, so one that changes owner at nearly every step is slower with more workers. To time your own machine, which takes about two minutes and 2 GB:

    stet build bench/main.stet -o tmp/bench && tmp/bench 30

## What's proved
- The exchange counts marking as finished exactly when every worker is back, no batch is waiting or partly filled, and no marked object or part of an array is left to scan.
- When a worker comes back, each of its batches goes in the mailbox that it was filled for, once. A worker that goes out takes all of its own mail and nobody else's. Neither step changes its marks or the objects that it has yet to scan.
- Cutting a slice from a long array neither skips a field nor hands one out twice.
- The exchange turns a thread away only when no resting worker has anything to do. If nobody is out either, marking has finished.
- Stripes go to the workers in rotation, and no two addresses share a mark bit. Setting a bit says whether it was new, and changes no other.
- Each size's class is the one whose range holds it.

Those are about single calls that return. That the calls don't overlap is up to the scheduler's lock.

## What's checked on every collection
It panics if the scheduler returns before marking has finished, which is before anything is freed. It also panics if the number of objects that a worker scanned isn't the number that survive in its stripes.

## What's only tested
The scanning loops, the sweep and the allocator aren't proved. So it's only tested that exactly the reachable objects survive, unchanged, that each one's fields are scanned once, that the free lists are the same for any number of workers, and that no word is lost or used twice. The tests compare the collector with a plain one on generated heaps, with the workers' turns overlapped at random. test/threads.stet does so on real threads, with up to 20 million objects.
