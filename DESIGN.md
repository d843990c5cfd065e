# Design
This page is for whoever maintains the package. README.md says how to use it, what its limits are and what's proved, and NOTES.md has its other rules.

## How it works
- **Stripes** (stripes.stet). The heap is cut into stripes, which are dealt out to the workers. Each worker has the only copy of its stripes' mark bits, so marking needs no atomics.
- **Turns** (worker.stet). In a turn, a worker marks the references that it was sent, scans a few thousand objects and fields, and fills a batch for each owner of what it finds. It works on a group of objects at a time, so that their cache misses overlap.
- **The exchange** (exchange.stet). Between turns, and under the scheduler's lock, a worker posts its batches and takes its mail (mail.stet). A long array is left there too, and workers with little to do take slices of it (slicing.stet). Pins wait until all that the roots lead to is marked. Marking ends when every worker is back with nothing to do.
- **Who goes out** (choosing.stet). If references crowd onto a few objects, they are sent faster than their owner can mark them. So a worker with two turns' worth of mail goes out first, and takes no slice. Once there are 768 turns' worth in all, no other worker goes out.
- **Narrow turns** (crew.stet, trail.stet). A scattered list changes owner at nearly every step. So when no more than 64 objects are waiting and no worker is out, one thread takes all the workers and follows it. The heap keeps a trail of the lists that it has followed or seen growing, and the thread prefetches along that. If several lists are out of step with the last collection, it keeps up with the foremost.
- **Takeovers** (pace.stet, groups.stet). With a few hundred scattered lists, a turn only takes a step or two in each, and checking out costs more than that. So the pace keeps an account of what turns cost and gain. After a run of losses, with at most 512 objects waiting for each worker, threads are turned away until every worker is back. One thread then takes them all, and scans a group of objects at a time. Now and then, sharing gets another try.
- **Leaves** (references.stet). A stored reference has a flag if its target is known to have no fields. Marking counts such an object as scanned without fetching it. A heap of more than 2^31 words has no bit to spare, and goes without, so one that grows past that size has the flags taken off its fields (unflagging.stet).
- **The sweep** (sweep.stet, gaps.stet). The heap keeps a bitmap of the objects' extents, so the sweep works on 64 words at a time and hardly reads the heap. It clears the extents of unmarked objects, and then lists the gaps in order of address. It uses every core, whatever the number of workers.
- **Compacting** (layout.stet, redirecting.stet, sliding.stet) follows a plain collection. For each 64 words it notes how far the first will slide, so counting a few bits of the extents gives any new address. That table is also the lookup. Every core redirects fields, and then one thread slides the words down. The trail moves with its objects.
- **A scheduler's mistakes** (fingerprint.stet, tickets.stet). A collection is known by a hash of its heap's past, its roots and its settings, and each crew's ticket adds the turns so far. So a worker can't be run with another collection's `Marking` or checked in to its `Exchange`, and nor can that exchange be returned. Keeping the hash adds a few percent to the time that it takes to allocate and store.

## Times
These are from four cores of a Xeon that others share. The tables were measured at different hours, so only compare times within one. To time your own machine, build the program that's named and run it:

    stet build bench/runtime.stet -o tmp/runtime && tmp/runtime

### A runtime's heap
bench/runtime.stet has a hash table, trees, a graph and a queue. Ten times over, it drops a third of them, collects with four workers, and fills the heap again. With `--compact` it compacts at every pause. README.md gives its pauses. A refill takes about 1.5 s, most of which is the caller's own work and cache misses. The heap's words fill 800 MB, and the program peaks at 870 MB, or 935 MB if it compacts.

### Single shapes
bench/main.stet, given `30`, collects 30 million objects of each shape, a fifth of them garbage. It takes about a minute and 2 GB.

| Heap | 1 worker | 2 workers | 4 workers |
|-|-:|-:|-:|
| A random graph | 1080 ms | 530 ms | 320 ms |
| A binary tree | 240 ms | 160 ms | 110 ms |
| One giant array | 650 ms | 320 ms | 180 ms |
| A linked list | 220 ms | 260 ms | 270 ms |
| A linked list in random order | 1.1 s | 1.1 s | 1.2 s |

The list in random order was linked from front to back, which gave it a trail. One that was linked some other way takes about three times as long in its first collection.

A graph can be slower with many workers. Take 4 million shuffled nodes, each of which refers to the one before it and to three of the 1,000 before it. One worker takes 115 ms, four take 55 ms, and 16 take 260 ms.

### Lists
bench/lists.stet scatters 4 million nodes through a number of lists. They only gain from more workers if there are thousands of them.

| Lists | 1 worker | 2 workers | 4 workers | 16 workers | 256 workers |
|-:|-:|-:|-:|-:|-:|
| 1 | 125 ms | 120 ms | 120 ms | 125 ms | 150 ms |
| 8 | 155 ms | 150 ms | 155 ms | 155 ms | 185 ms |
| 64 | 150 ms | 150 ms | 145 ms | 145 ms | 195 ms |
| 65 | 60 ms | 70 ms | 100 ms | 95 ms | 125 ms |
| 100 | 50 ms | 85 ms | 95 ms | 90 ms | 120 ms |
| 200 | 47 ms | 85 ms | 90 ms | 90 ms | 120 ms |
| 1,000 | 47 ms | 55 ms | 65 ms | 85 ms | 115 ms |
| 10,000 | 47 ms | 35 ms | 29 ms | 53 ms | 120 ms |
| 100,000 | 45 ms | 31 ms | 22 ms | 30 ms | 130 ms |

bench/kinds.stet has other kinds of list. Each log has 5,000 chunks, and the other heaps have 4 million nodes.

| Heap | 1 worker | 4 workers | 16 workers | 256 workers |
|-|-:|-:|-:|-:|
| A log with 10,000 fields in each chunk, and 1,000 shared items | 65 ms | 85 ms | 85 ms | 75 ms |
| The same with 8,192 fields | 55 ms | 75 ms | 80 ms | 65 ms |
| With 8,193 fields and no items | 35 ms | 35 ms | 50 ms | 35 ms |
| Two long scattered lists among 3,000 short ones | 110 ms | 115 ms | 130 ms | 150 ms |
| Two lists in shuffled stretches of 200 neighbors | 37 ms | 70 ms | 75 ms | 70 ms |
| Two scattered queues at rest | 120 ms | 115 ms | 115 ms | 125 ms |
| The same, as 100 nodes leave one between collections | 120 ms | 125 ms | 120 ms | 130 ms |
| The same, as 10,000 leave | 270 ms | 250 ms | 240 ms | 245 ms |
| One list, with a second root that moves on by 1,000 nodes each time | 120 ms | 120 ms | 130 ms | 130 ms |
| The same, by 10,000 | 200 ms | 205 ms | 215 ms | 235 ms |

Queues and cursors slow down once they've shifted by more than a few thousand nodes since the last collection. Lists in stretches have the wider limit in README.md because one worker by itself follows them so quickly. So does one list in order of address whose nodes refer to shared objects, which took 40 ms with one worker and 85 ms with four.

### Compacting and growing
bench/compacting.stet times one collection with four workers, and a plain one straight after it.

| Heap | Plain | Compacting | Next, after plain | Next, after compacting |
|-|-:|-:|-:|-:|
| A random graph | 200 ms | 840 ms | 200 ms | 200 ms |
| A binary tree | 110 ms | 510 ms | 110 ms | 100 ms |
| One giant array | 145 ms | 560 ms | 140 ms | 130 ms |
| A linked list | 330 ms | 670 ms | 340 ms | 230 ms |
| A linked list in random order | 890 ms | 1.5 s | 970 ms | 820 ms |
| 4 million nodes in random order, with no trail yet | 680 ms | 770 ms | 180 ms | 120 ms |

The last row is about the same with 1 to 1,000 of its nodes pinned.

Growing the runtime's heap by half took 75 ms, and more than doubling it took 230 ms. Neither held more words at once than the grown heap has. Taking a full heap of 2^31 words to the limit took 3 to 5 s.

## Memory
The work that's waiting in a collection is the batches, the objects that are still to be scanned, and a new trail. With the default tuning, NOTES.md's bound on the batches comes to 42 MB, and their lists can have as much again to spare. A program with 199 million references to one object peaks at 820 MB with one worker, and at 850 to 885 MB with 4 to 256.

While compacting slides the words, it holds a second copy of the extents. If a need kept everything in place, the lookup only has one bit for each word.
