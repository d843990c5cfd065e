# marker
A stop-the-world, mark-and-sweep collector for a simulated heap, which runs on several threads. You build objects in a `Heap`, and `collect` frees those that your roots don't lead to. It rebuilds the heap's free lists, and reports each worker's share of the effort. `compact` does the same, and then slides the survivors together. The survivors, their addresses and the free lists are the same for any number of workers.

Add it to a program with `stet add PATH_TO_THIS_FOLDER local/marker`. It needs no grants.

```stet
import local/marker { Exchange, Heap, Marking }
import parallel

// A package can't start the marking threads itself, so copy this function to lend it some.
fn on_threads(take exchange: Exchange, marking: Marking) -> Exchange {
  parallel.work_through(
    exchange,
    at_once: marking.worker_count(),
    next: Exchange.check_out,
    run: (take worker) => marking.run_turn(worker),
    finish: Exchange.check_in,
  )
}

fn main() {
  var heap = Heap.new(words: 1000)
  root = heap.allocate(fields: 1)
  _ = heap.allocate(fields: 0, data_words: 8)  // Nothing refers to this one.
  heap.set_field(root, 0, heap.allocate(fields: 0))

  report = marker.collect(edit heap, [root], workers: 4, on_threads)
  Console.print("kept {report.survivors.objects}, freed {report.freed.objects}")  // kept 2, freed 1
  for run in heap.free_lists().flatten() { Console.print("{run.size} words at {run.start}") }
}
```

demo/main.stet is a longer program, which collects whenever its heap fills:

    stet build demo/main.stet -o tmp/demo && tmp/demo

| Call | What it does |
|-|-|
| `Heap.new(words)` | Makes a heap of fewer than 2^32 words, of 32 bits each. |
| `size()` | Returns how many words the heap has. |
| `grow(words)` | Adds that many free words at the end. If the heap would have 2^32 words or more, it fails with `TooLarge`, which has that size, and changes nothing. |
| `allocate(fields, data_words)` | Makes an object and returns its address, or fails with `OutOfRoom`. It takes two more words for a header. |
| `field`, `set_field`, `field_count` | Read and write an object's references. A bad address or index fails with `BadAccess`. |
| `data_word`, `set_data_word`, `data_size` | The same for its data, which keeps nothing alive. |
| `has(address)`, `objects()`, `in_use()` | Say which objects there are. |
| `free_lists()` | Returns the free runs. There's a list for each size up to 31 words, and then for each power of two. |
| `collect(edit heap, roots, workers, schedule, tuning)` | Collects with 1 to 256 workers, and returns a `Report`. The optional `Tuning` sets the size of stripes and turns. Nothing moves. |
| `compact(edit heap, edit roots, workers, schedule, tuning, pins, need)` | Collects and compacts, and updates the roots. It returns a `Compaction`, which has the `report`, the objects and words that `moved`, and a `lookup`. |
| `lookup.new_address(old_address)` | Returns where a survivor went, even if it stayed, and none for any other address. Its answers never change. |

## Compacting
A heap can have plenty of room, but only in short runs. `compact` moves each survivor to just after the one before it, or the first to address 0. Fields and roots follow their targets, and data is left as it is.

- **`pins`** are objects that survive this call and don't move. A free run is only left just before a pin, or at the heap's end.
- **`need`** is the size of an object that you need room for, with its header, as `OutOfRoom` gives it. Objects then move only if freeing the garbage leaves no run that long, and compacting would. It's no failure if neither does.

An old address may now mean another object, so look up any that you keep outside the roots. This is demo/recover.stet, with `Address` and `OutOfRoom` imported too:

```stet
fn main() {
  var heap = Heap.new(words: 1000), roots = List<Address>()
  for i in 0..100 {
    object = heap.allocate(fields: 0, data_words: 8)
    if i % 2 == 1 { roots.push(object) }  // Half of the heap is garbage, in runs of ten words.
  }

  buffer = roots[0]  // Say that a device is writing to this one.
  var favorite = roots[49]

  array = heap.allocate(fields: 400) catch OutOfRoom(full) {
    done = marker.compact(
      edit heap,
      edit roots,
      workers: 4,
      on_threads,
      pins: [buffer],
      need: full.words,
    )

    // The roots are up to date. Any other address that you keep has to be looked up.
    favorite = done.lookup.new_address(favorite) else panic("it's a root, so it survives")
    Console.print("moved {done.moved.objects} objects")
    heap.allocate(fields: 400)  // This fails again if even compacting couldn't make room.
  }

  Console.print("buffer at {buffer}, favorite at {favorite}, array at {array}")
}
```

It prints `moved 49 objects`, and then `buffer at 10, favorite at 500, array at 510`.

## Growing
Compacting can't help once the live data fills the heap. `grow` adds free words at the end, where they join any run that reaches it. It collects nothing and moves nothing, so addresses and lookups stay good. A heap never grows by itself.

This is demo/grow.stet, with `TooLarge` imported too. Each of its collections leaves a quarter of the heap or more free in one run, and room for the object. It only grows the heap if compacting can't give that. If the heap can't grow, it only fails if the object doesn't fit.

```stet
// Any address that isn't in `roots` is out of date after this.
fn allocate(edit heap: Heap, edit roots: List<Address>, data_words: u32) -> Address {
  heap.allocate(fields: 0, data_words) catch OutOfRoom(full) {
    // With room for only this object, the next one would need another collection.
    wanted = max(heap.size().ceil_div(4), full.words)
    _ = marker.compact(edit heap, edit roots, workers: 4, on_threads, need: wanted)
    if not heap.free_lists().any(runs => runs.any(run => run.size >= wanted)) {
      heap.grow(max(heap.size(), full.words)) catch TooLarge(refusal) {
        // The heap would reach 2^32 words, so make what room there is.
        _ = marker.compact(edit heap, edit roots, workers: 4, on_threads)
        return heap.allocate(fields: 0, data_words) catch OutOfRoom(_) { fail refusal }
      }

      Console.print("grew to {heap.size()} words")
    }

    heap.allocate(fields: 0, data_words)
  }
}

fn main() {
  var heap = Heap.new(words: 1000), roots = List<Address>()
  for i in 0..500 {
    object = allocate(edit heap, edit roots, data_words: 8)
    if i % 2 == 1 { roots.push(object) }
  }

  Console.print("kept {roots.size} objects")
}
```

It prints `grew to 2000 words`, `grew to 4000 words`, and then `kept 250 objects`.

## How it works
- **Stripes** (stripes.stet). The heap is cut into stripes, which are dealt out to the workers. Each worker has the only copy of its stripes' mark bits, so marking needs no atomics.
- **Turns** (worker.stet). In a turn, a worker marks the references that it was sent, scans a few thousand objects and fields, and fills a batch for each owner of what it finds. It works on a group of objects at a time, so that their cache misses overlap.
- **The exchange** (exchange.stet). Between turns, and under the scheduler's lock, it posts its batches and takes its mail. A long array is left there too, and workers with little to do take slices of it. If references crowd onto a few objects, they are sent faster than their owner can mark them. So a worker with two turns' worth of mail goes out first, and takes no slice. Once there are 768 turns' worth in all, no other worker goes out. Marking ends when every worker is back with nothing to do.
- **Lists** (crew.stet, trail.stet). A scattered list changes owner at nearly every step, so when no more than 64 objects are waiting and no worker is out, one thread takes all the workers and follows it. The heap keeps a trail of the lists that it has followed or seen growing, and the thread prefetches along that. If several lists are out of step with the last collection, it keeps up with the foremost. Pins wait until all that the roots lead to is marked, so they don't change that part of the trail.
- **Takeovers** (pace.stet, groups.stet). With a few hundred scattered lists, a turn only takes a step or two in each, and checking out costs more than that. So the exchange notes what turns get done. After a run of short ones, with little waiting, it turns threads away until every worker is back. One thread then takes them all, and scans a group of objects at a time. Now and then, sharing gets another try. A list of large nodes gives one long turn at a time, and then a short one for each worker that it refers to. So a long turn does little to make up for short ones unless other work went on beside it, and a takeover scans a long array itself unless that has more slices than there are workers, or more than 64.
- **Leaves** (references.stet). A stored reference has a flag if its target is known to have no fields. Marking counts such an object as scanned without fetching it. A heap of more than 2^31 words has no bit to spare, and goes without, so one that grows past that size has the flags taken off its fields (unflagging.stet).
- **The sweep** (sweep.stet, gaps.stet). The heap keeps a bitmap of the objects' extents, so the sweep works on 64 words at a time and hardly reads the heap. It clears the extents of unmarked objects, and then lists the gaps in order of address. It uses every core, whatever the number of workers.
- **Compacting** (layout.stet, redirecting.stet, sliding.stet) follows a plain collection. For each 64 words it notes how far the first will slide, so counting a few bits of the extents gives any new address. That table is also the lookup. Every core redirects fields, and then one thread slides the words down. The trail moves with its objects.

## Speed
All of these times are on four cores of a Xeon that others share, and they vary by a third from hour to hour.

bench/runtime.stet plays a language's runtime, with 30 million objects in 200 million words: a hash table, trees, a graph and a queue. Ten times over, it drops a third of them, collects with four workers, and fills the heap again. A pause takes about 190 ms, and a refill about 1.5 s, most of which is the caller's own work and cache misses. The program peaks at 870 MB, and the heap's words would fill 800 MB by themselves.

    stet build bench/runtime.stet -o tmp/runtime && tmp/runtime

These are the times for one collection of 30 million objects of a single shape, a fifth of them garbage:

| Heap | 1 worker | 2 workers | 4 workers |
|-|-:|-:|-:|
| A random graph | 1080 ms | 530 ms | 320 ms |
| A binary tree | 240 ms | 160 ms | 110 ms |
| One giant array | 650 ms | 320 ms | 180 ms |
| A linked list | 220 ms | 260 ms | 270 ms |
| A linked list in random order | 1.1 s | 1.1 s | 1.2 s |

Only one thread at a time can follow a list, so more workers don't help with one. The list in random order was linked from front to back, which gave it a trail. One that was linked some other way takes about three times as long in its first collection. To time your own machine, which takes about a minute and 2 GB:

    stet build bench/main.stet -o tmp/bench && tmp/bench 30

Scattered lists only gain from more workers if there are thousands of them. With fewer, one thread follows them all, and a pause takes at most about twice as long as with one worker, or three times with 256. These are the times for 4 million nodes, from a quieter hour than those above:

| Lists | 1 worker | 2 workers | 4 workers | 16 workers | 256 workers |
|-:|-:|-:|-:|-:|-:|
| 1 | 125 ms | 120 ms | 120 ms | 125 ms | 150 ms |
| 8 | 155 ms | 150 ms | 155 ms | 155 ms | 185 ms |
| 64 | 150 ms | 150 ms | 145 ms | 145 ms | 195 ms |
| 65 | 60 ms | 70 ms | 100 ms | 95 ms | 125 ms |
| 100 | 50 ms | 85 ms | 95 ms | 90 ms | 120 ms |
| 200 | 47 ms | 85 ms | 90 ms | 90 ms | 120 ms |
| 1,000 | 47 ms | 55 ms | 65 ms | 85 ms | 115 ms |
| 10,000 | 47 ms | 35 ms | 29 ms | 53 ms | 120 ms |
| 100,000 | 45 ms | 31 ms | 22 ms | 30 ms | 130 ms |

    stet build bench/lists.stet -o tmp/lists && tmp/lists

Whatever the size of its nodes, a list at rest takes at most about twice as long with up to 16 workers as with one, and five times with up to 256. There's one exception. **A few lists of small nodes that lie in stretches of neighbors can take up to about three times as long with 2 to 16 workers,** since one worker by itself follows those so quickly. Each log below has 5,000 chunks, and the other heaps have 4 million nodes.

| Heap | 1 worker | 4 workers | 16 workers | 256 workers |
|-|-:|-:|-:|-:|
| A log with 10,000 fields in each chunk, and 1,000 shared items | 65 ms | 85 ms | 85 ms | 75 ms |
| The same with 8,192 fields | 55 ms | 75 ms | 80 ms | 65 ms |
| With 8,193 fields and no items | 35 ms | 35 ms | 50 ms | 35 ms |
| Two long scattered lists among 3,000 short ones | 110 ms | 115 ms | 130 ms | 150 ms |
| Two lists in shuffled stretches of 200 neighbors | 37 ms | 70 ms | 75 ms | 70 ms |
| Two scattered queues at rest | 120 ms | 115 ms | 115 ms | 125 ms |
| The same, as 100 nodes leave one between collections | 120 ms | 125 ms | 120 ms | 130 ms |
| The same, as 10,000 leave | 270 ms | 250 ms | 240 ms | 245 ms |
| One list, with a second root that moves on by 1,000 nodes each time | 120 ms | 120 ms | 130 ms | 130 ms |
| The same, by 10,000 | 200 ms | 205 ms | 215 ms | 235 ms |

    stet build bench/kinds.stet -o tmp/kinds && tmp/kinds

So several queues in use, or a list with a moving cursor, can be slower than lists at rest, with any number of workers. That's once they've shifted by more than a few thousand nodes since the last collection.

The bounds only cover lists, and not graphs. Take 4 million shuffled nodes, each of which refers to the one before it and to three of the 1,000 before it. One worker takes 115 ms, four take 55 ms, and 16 take 260 ms.

With `--compact`, bench/runtime.stet compacts at every pause. Side by side, that took about 510 ms where a plain pause took 140 ms, and the program peaks at 935 MB. These are the times for one collection with four workers, and for a plain one straight after it:

| Heap | Plain | Compacting | Next, after plain | Next, after compacting |
|-|-:|-:|-:|-:|
| The runtime's | 120 ms | 500 ms | 130 ms | 115 ms |
| A random graph | 200 ms | 840 ms | 200 ms | 200 ms |
| A binary tree | 110 ms | 510 ms | 110 ms | 100 ms |
| One giant array | 145 ms | 560 ms | 140 ms | 130 ms |
| A linked list | 330 ms | 670 ms | 340 ms | 230 ms |
| A linked list in random order | 890 ms | 1.5 s | 970 ms | 820 ms |
| 4 million nodes in random order, with no trail yet | 680 ms | 770 ms | 180 ms | 120 ms |

    stet build bench/compacting.stet -o tmp/compacting && tmp/compacting

The last row is about the same with 1 to 1,000 of its nodes pinned.

Growing the runtime's heap by half took 75 ms, and more than doubling it took 230 ms. Neither held more words at once than the grown heap has. Taking a full heap of 2^31 words to the limit took 3 to 5 s.

Beside its words, a heap keeps one bit for each word, 8 to 16 bytes for each free run, and about 5 for each node on its trail. A collection adds half a bit for each word, the batches, the objects that are waiting to be scanned, and a new trail. Compacting adds the lookup, which has two and a half bits for each word until you drop it, or one if a need kept everything in place. While it slides, it takes one more.

Beyond the roots and the pins, the batches hold at most 1,280 times `turn_size` references, however many crowd onto a few objects, so long as that's 4,096 or more. With the default tuning it's 42 MB, and their lists can have as much again to spare. A program with 199 million references to one object peaks at 820 MB with one worker, and at 850 to 885 MB with 4 to 256. A scheduler that gives a worker several turns before it checks it in adds what those send.

## What's proved
Every claim is about calls that return. None says that a collection ends, or that it doesn't panic. The claims about scanning go by logs that the marking code keeps for the proofs (ledger.stet), so they can't see a scan that isn't logged.

**Of a whole collection** (proved.stet), for any number of workers, any tuning and any order of turns:
- Exactly the objects that the roots lead to survive, whole, and no word of the heap changes.
- Each live object's fields are scanned exactly once, and a dead object's never are.
- The survivors and the free lists don't depend on the workers, the tuning or the turns.

Those three suppose that:
- **The heap is well formed.** Its objects lie inside it. Its extents, the bitmap of where objects start and end, cover every word and agree with the objects' headers. Each field is null or leads to an object, and is only flagged as a leaf if that has no fields. Compacting and growing are proved to keep a heap that way. That a new heap is well formed, and stays so as you allocate, store and `collect`, is only tested.
- **The scheduler keeps to its own collection.** The proofs run the real collector with a scheduler that checks workers out, runs them and checks them in, in any order and with any number out at once. That calls on the exchange don't overlap on real threads is up to the scheduler's lock.

**Of a compacting collection** (proved_compacting.stet), with any pins and any need, and otherwise on the same terms:
- Exactly the objects that the roots or the pins lead to survive. The lookup gives the address that each is now at, and none for any other address.
- Each has the same header and data as before, and each of its fields is still null or leads to the same object.
- Each root leads to the same object, and each pinned object is where it was.
- The survivors are in the same order, and none overlaps another. If you give no `need`, one that isn't pinned is directly after the one before it, or at address 0 if it's the first.
- The roots, the lookup, the objects' addresses and the free lists don't depend on the workers, the tuning or the turns.
- The heap is still well formed.
- It doesn't fail if the roots and pins are objects. A call that does fail changes neither the heap nor the roots.

**Of growing** (`Heap.grow` and proved_growing.stet), by any number of words:
- It fails exactly when the heap would have 2^32 words or more, and gives that size. Otherwise the heap then has that size. A failure changes nothing, and nor does growing by zero.
- It adds each new word to the free lists once, and neither adds nor drops an old one.

The rest suppose that the heap is well formed:
- The same objects are at the same addresses. Each has the same header and data, and each of its fields is still null or leads to the same object, even if the heap passes 2^31 words.
- If every word was in exactly one object or one free run, every word still is, old or new.
- The heap is still well formed, so the claims about collecting and compacting hold for it too.

**Of its parts:**
- The exchange counts marking as finished exactly when every worker is back, no batch is waiting or partly filled, no pin is still to come, and no marked object or part of an array is left to scan.
- It turns a thread away only when no resting worker has anything to do, or when another worker is out and there's too little to share or too much mail. If it turns one away while nobody is out, marking has finished.
- Too little means that no part of a long array is waiting, that the exchange holds at most 512 references and objects for each worker, and that it judges recent turns to have been short. How it judges that is only tested.
- Too much means that its count of the mail comes to 768 turns' worth. Then nobody goes out without taking two turns' worth. The count is exact for a resting worker. What it adds for those that are out, and so the bound on the batches, is only tested.
- The pins aren't posted until every worker is back with nothing to do.
- A worker that goes out takes all of its own mail and nobody else's. Neither going out nor coming back changes its marks or the objects that it has yet to scan.
- When any crew of workers comes back, each of their batches goes in the mailbox that it was filled for, once, and each of their long arrays is posted once. The other workers' places are left as they were.
- Cutting a slice from a long array neither skips a field nor hands one out twice.
- A turn passes on each reference that it scans once, and to its owner, at any address. An object is queued only when it's first marked.
- Stripes go to the workers in rotation, any two objects start at least two words apart, and so no two share a mark bit. The vector forms for a reference's owner and mark bit give the same answers as the plain ones.
- As a reference is stored, it's flagged only if the latest object that was made at that address has no fields. Moving objects forgets which those were.
- If the extents agree with the headers and only objects are marked, the sweep keeps just the marked ones. The workers and their stripes play no part in rebuilding the free lists.
- When one of `Heap`'s own methods fails, it changes none of the heap's words, and leaves no trace in the hash that's described below.
- When the allocator has to search a list, it's right about whether the list has a run that fits. That it picks the right list, and then takes such a run, is only tested.
- Setting a bit says whether it was new, and changes no other.
- Each size's class is the one whose range holds it.

## What's checked on every collection
It panics, before anything is freed, and says why, if the scheduler returns before marking has finished, checks in a worker that has mail or a slice of an array without giving it a turn, or mixes up two collections: by running a worker with the other's `Marking`, checking it in to the other's `Exchange`, or returning that exchange. Collections are told apart by a 64-bit hash of their heap's past, their roots, their settings and their turns so far (fingerprint.stet). That catches a mistake, but not a forgery. Keeping the hash adds a few percent to the time that it takes to allocate and store.

It also panics if the number of objects that a worker scanned isn't the number that survive in its stripes.

## What's only tested
- That the rebuilt free lists are exactly the gaps between the survivors, in order. The proofs only say that they're the same for any number of workers.
- The allocator: that no word is lost or handed out twice, and so that a heap stays well formed and a stored flag stays true.
- That `field` and `data_word` return what was stored, and that a store changes nothing else. The proofs are about the heap's words, and not the calls that read them.
- That growing joins the new words to a run that reaches the old end, puts that in the right list, and leaves the other runs as they were.
- That objects move for just the needs that call for it.
- That a bad root or pin fails the call, which one the failure names, and that a failed `collect` frees nothing.
- The counts in a `Report`, a `Compaction` and `in_use()`, and that `objects()` lists the objects that `has` knows of.
- That marking comes to an end, and that different collections get different hashes.
- That lists don't take a check-out for every few nodes, or one for every worker at each large node, and that those which give long turns stay shared. The tests count check-outs, and the times above are only measured.
- That a scattered list has a trail to follow in each collection after its first, and in the first too if it was linked from front to back. It keeps its trail when it's compacted, wherever the pins are, and several lists keep theirs when they're a little out of step.
- That the program for growing frees a quarter of the heap at each collection, and only grows when it has to.
- That refusing requests doesn't make a fragmented heap slow to fill.

The tests compare the collector and the allocator with plain ones on generated heaps, with the workers' turns overlapped at random. One collects at the top of heaps of 2^31 words and more. test/threads.stet checks the collector on real threads, with up to 20 million objects, test/lists.stet does so with 1 to 100,000 lists and with large nodes, and test/crowding.stet with 199 million references to a few objects. Compacting is compared with a plain compactor on generated heaps, and test/compacting.stet checks it on real threads, with up to 10 million objects. Growing is tested on generated heaps between collections of both kinds, and test/growing.stet doubles a heap for 5 million objects and takes others past 2^31 words. slow/largest.stet grows and compacts the largest heaps, and has to be run by hand.
