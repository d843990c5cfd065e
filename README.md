# marker
This package is a stop-the-world garbage collector for a simulated heap. It's for programs such as a language's runtime, whose heap has so many objects that one thread takes too long to find the live ones.

You build objects in a `Heap`, and name the ones that you hold directly, which are your *roots*. The collector frees every object that they don't lead to, and shares that job among several *workers*. It can also slide the survivors together, and you can grow the heap. The survivors, their addresses and the free lists are the same for any number of workers.

Add it to a program with `stet add PATH_TO_THIS_FOLDER local/marker`. It needs no grants. Each example below is a whole program.

## Collecting
A heap is a row of 32-bit words. An object has two words of header, then its *fields*, and then its data. A field is null or refers to an object, and data keeps nothing alive. The words that no object uses are in *free runs*.

The package can't start threads for its workers, so you lend it a *scheduler*. Copy `on_threads` as it stands.

```stet
import local/marker { Exchange, Heap, Marking }
import parallel

// Lends the collector threads, and a lock for its exchange.
fn on_threads(take exchange: Exchange, marking: Marking) -> Exchange {
  parallel.work_through(
    exchange,
    at_once: marking.worker_count(),
    next: Exchange.check_out,
    run: (take worker) => marking.run_turn(worker),
    finish: Exchange.check_in,
  )
}

fn main() {
  var heap = Heap.new(words: 1000)
  root = heap.allocate(fields: 1)
  _ = heap.allocate(fields: 0, data_words: 8)  // Nothing refers to this one.
  heap.set_field(root, 0, heap.allocate(fields: 0))

  report = marker.collect(edit heap, [root], workers: 4, on_threads)
  Console.print("kept {report.survivors.objects}, freed {report.freed.objects}")
  for run in heap.free_lists().flatten() { Console.print("{run.size} words at {run.start}") }
}
```

It prints:

```text
kept 2, freed 1
10 words at 3
985 words at 15
```

`collect` never moves an object. It takes 1 to 256 workers, which may be more than you have cores. Its `Report` counts what survived and what was freed, and gives each worker's share of the effort.

Allocating never collects or moves anything, since only you know the roots. demo/main.stet is a longer program, which collects whenever its heap fills.

## Compacting
A heap can have plenty of room, but only in short runs. `compact` collects, and then moves each survivor to just after the one before it, or the first to address 0. Fields and roots follow their targets, and data is left as it is.

- **`pins`** are objects that survive this one call, as roots do, and don't move. A free run is only left just before a pin, or at the heap's end.
- **`need`** is the size of an object that you need room for, with its header, as `OutOfRoom` gives it. Objects then move only if freeing the garbage leaves no run that long, and compacting would. It's no failure if neither does.

**Afterward, an old address may mean another object.** It's only refused while no object starts there. So pass any address that you keep outside the roots to the result's `lookup`.

```stet
import local/marker { Address, Exchange, Heap, Marking, OutOfRoom }
import parallel

// Lends the collector threads, and a lock for its exchange.
fn on_threads(take exchange: Exchange, marking: Marking) -> Exchange {
  parallel.work_through(
    exchange,
    at_once: marking.worker_count(),
    next: Exchange.check_out,
    run: (take worker) => marking.run_turn(worker),
    finish: Exchange.check_in,
  )
}

fn main() {
  var heap = Heap.new(words: 1000), roots = List<Address>()
  for i in 0..100 {
    object = heap.allocate(fields: 0, data_words: 8)
    if i % 2 == 1 { roots.push(object) }  // Half of the heap is garbage, in runs of ten words.
  }

  buffer = roots[0]  // Say that a device is writing to this one.
  var favorite = roots[49]

  array = heap.allocate(fields: 400) catch OutOfRoom(full) {
    done = marker.compact(
      edit heap,
      edit roots,
      workers: 4,
      on_threads,
      pins: [buffer],
      need: full.words,
    )

    // The roots are up to date. Any other address that you keep has to be looked up.
    favorite = done.lookup.new_address(favorite) else panic("it's a root, so it survives")
    Console.print("moved {done.moved.objects} objects")
    heap.allocate(fields: 400)  // This fails again if even compacting couldn't make room.
  }

  Console.print("buffer at {buffer}, favorite at {favorite}, array at {array}")
}
```

It prints:

```text
moved 49 objects
buffer at 10, favorite at 500, array at 510
```

## Growing
Compacting can't help once the live data fills the heap. `grow` adds free words at the end, where they join any run that reaches it. It collects nothing and moves nothing, so addresses and lookups stay good. A heap never grows by itself.

Each of this program's collections leaves one free run that's at least a quarter of the heap, and has room for the object. It only grows the heap if compacting can't give that. If the heap can't grow, it compacts as far as it can, and only fails if the object still doesn't fit.

```stet
import local/marker { Address, Exchange, Heap, Marking, OutOfRoom, TooLarge }
import parallel

// Lends the collector threads, and a lock for its exchange.
fn on_threads(take exchange: Exchange, marking: Marking) -> Exchange {
  parallel.work_through(
    exchange,
    at_once: marking.worker_count(),
    next: Exchange.check_out,
    run: (take worker) => marking.run_turn(worker),
    finish: Exchange.check_in,
  )
}

// Any address that isn't in `roots` is out of date after this.
fn allocate(edit heap: Heap, edit roots: List<Address>, data_words: u32) -> Address {
  heap.allocate(fields: 0, data_words) catch OutOfRoom(full) {
    // With room for only this object, the next one would need another collection.
    wanted = max(heap.size().ceil_div(4), full.words)
    _ = marker.compact(edit heap, edit roots, workers: 4, on_threads, need: wanted)
    if not heap.free_lists().any(runs => runs.any(run => run.size >= wanted)) {
      heap.grow(max(heap.size(), full.words)) catch TooLarge(refusal) {
        // The heap would reach 2^32 words, so make what room there is.
        _ = marker.compact(edit heap, edit roots, workers: 4, on_threads)
        return heap.allocate(fields: 0, data_words) catch OutOfRoom(_) { fail refusal }
      }

      Console.print("grew to {heap.size()} words")
    }

    heap.allocate(fields: 0, data_words)
  }
}

fn main() {
  var heap = Heap.new(words: 1000), roots = List<Address>()
  for i in 0..500 {
    object = allocate(edit heap, edit roots, data_words: 8)
    if i % 2 == 1 { roots.push(object) }
  }

  Console.print("kept {roots.size} objects")
}
```

It prints:

```text
grew to 2000 words
grew to 4000 words
kept 250 objects
```

## The calls
| Call | What it does |
|-|-|
| `Heap.new(words)` | Makes an empty heap, of fewer than 2^32 words. |
| `size()` | Returns how many words the heap has. |
| `grow(words)` | Adds that many free words. If that would be too many, it fails with `TooLarge`, which has the size that the heap would have had. |
| `allocate(fields, data_words)` | Makes an object and returns its address. It fails with `OutOfRoom` if no free run is long enough. |
| `field`, `set_field`, `field_count` | Read and write an object's fields. A bad address or index fails with `BadAccess`. |
| `data_word`, `set_data_word`, `data_size` | Do the same for its data. |
| `has(address)`, `objects()`, `in_use()` | Say which objects there are. |
| `free_lists()` | Returns the free runs. There's a list for each size up to 31 words, and then for each power of two. |
| `collect(edit heap, roots, workers, schedule, tuning)` | Collects, and returns a `Report`. The optional `Tuning` changes how the work is divided, and never the result. |
| `compact(edit heap, edit roots, workers, schedule, tuning, pins, need)` | Collects and compacts, and updates the roots. Its `Compaction` has the `report`, the objects and words that `moved`, and the `lookup`. |
| `lookup.new_address(old_address)` | Returns where a survivor went, even if it stayed, and none for any other address. Its answers never change. |

If a root or a pin isn't an object's address, the collection fails with `BadAccess`, and changes nothing.

## Time and memory
On four cores, a runtime's heap of 30 million objects in 200 million words pauses for about 140 ms to collect, or 510 ms to compact. Times on that shared machine vary by a third or more. Trees, graphs and arrays usually gain from more workers, up to the number of cores. [DESIGN.md](DESIGN.md) has the times for other heaps, and says how to measure your own machine.

Only one thread at a time can follow a linked list, so more workers can make lists slower. For any number of lists that aren't changing, whatever the size of their nodes, these are the limits:

| Workers | The longest pause, against one worker's |
|-|-|
| Up to 16 | About twice as long |
| Up to 16, for the two kinds below | About three times as long |
| Up to 256 | About five times as long |

One kind is a few lists of small nodes that lie in stretches of neighbors. The other is one list of small nodes in order of address, whose nodes refer to shared objects. The limits don't cover graphs. And several queues in use, or a list with a moving cursor, can be slower than lists at rest, with any number of workers.

Beside its words, a heap keeps one bit for each word, 8 to 16 bytes for each free run, and about 5 bytes for each node of a scattered list. A collection adds half a bit for each word, and room for the work that's waiting. However many references crowd onto a few objects, more workers add at most about a tenth to the peak memory of a heap of 200 million words. Compacting takes at most about four more bits for each word, of which the lookup keeps two and a half until you drop it.

## What's proved
Every claim is about calls that return. None says that a collection ends, or that it doesn't panic.

**Collecting** (proved.stet), for any number of workers, any tuning and any order of their turns:
- Exactly the objects that the roots lead to survive, whole, and no word of the heap changes.
- Each live object's fields are scanned exactly once, and a dead object's never are. This goes by logs that the marking code keeps for the proofs, so it can't see a scan that isn't logged.
- The survivors and the free lists don't depend on the workers, the tuning or the turns.

**Compacting** (proved_compacting.stet), on the same terms, with any pins and any need:
- Exactly the objects that the roots or the pins lead to survive. The lookup gives the address that each is now at, and none for any other address.
- Each has the same header and data, and each field and root still leads to the same object, or is still null. Each pinned object is where it was.
- The survivors are in the same order, and none overlaps another. If you give no `need`, one that isn't pinned is directly after the one before it, or at address 0.
- The roots, the lookup, the objects' addresses and the free lists don't depend on the workers, the tuning or the turns.
- It doesn't fail if the roots and pins are objects. A call that does fail changes neither the heap nor the roots.

**Growing** (`Heap.grow` and proved_growing.stet), by any number of words:
- It fails exactly when the heap would be too large, and gives that size. Otherwise the heap then has that size. A failure changes nothing, and nor does growing by zero.
- The same objects are at the same addresses, with the same header and data. Each field still leads to the same object, or is still null.
- It adds each new word to the free lists once, and neither adds nor drops an old one. So if every word was in exactly one object or one free run, every word still is.

**Sharing the work** (exchange.stet):
- Marking counts as finished exactly when every worker is back from its turn, no batch of references is waiting or partly filled, no pin is still to come, and nothing is left to scan.
- Nobody is checked out when there's nothing to do. While a resting worker has something to do, a thread is only turned away if another worker is out, and there's either too much mail or too little to share. There's never too little while part of a long array is waiting. If a thread is turned away while nobody is out, marking has finished.
- A worker that's checked out takes all of its own mail and nobody else's, and keeps its marks. The pins only join the mail once the rest of the work is done.

The claims about whole heaps suppose two things:
- **The heap is well formed.** That means that its objects lie inside it, its record of where they start and end covers it and agrees with their headers, and each field is null or leads to an object, with a true note of any that has no fields. Compacting and growing are proved to keep a heap that way.
- **The scheduler keeps to its own collection.** It may check workers out, run them and check them in, in any order and with any number out at once. But its lock has to keep its calls on the `Exchange` from overlapping, as that of `on_threads` does.

The package's parts have claims of their own, which `stet prove --list-claims` lists.

## What's checked on every collection
A collection panics before anything is freed, and says why, if the scheduler returns before marking has finished, checks a worker in without the turn that it needed, or mixes up two collections. Collections are told apart by a 64-bit hash, which catches a mistake but not a forgery. It also panics if a worker didn't scan as many objects as survive in its part of the heap.

## What's only tested
- A new heap is well formed, and stays so as you allocate, store and `collect`. No word is lost or handed out twice.
- `field` and `data_word` return what was stored, and a store changes nothing else.
- The rebuilt free lists are exactly the gaps between the survivors, in order. Growing joins its words to the right run, and leaves the others as they were.
- Objects move for just the needs that call for it.
- A bad root or pin fails the call, the failure names the right one, and a failed `collect` frees nothing.
- The counts in a `Report`, a `Compaction` and `in_use()` are right, and so is the list from `objects()`.
- Marking comes to an end, and different collections get different hashes.
- The batches stay within the bound that NOTES.md gives, and the package judges well when there's too little to share. A scattered list gets the prefetching that makes it quick, even after compacting. Refused requests don't make a fragmented heap slow to fill.
- The program for growing frees a quarter of the heap at each collection, and only grows it when it has to.

The tests compare the collector, the compactor and the allocator with plain ones on generated heaps, with the workers' turns overlapped at random. The scripts in test/ run up to 20 million objects on real threads, and run the examples above. The times and the peaks of memory are only measured.
