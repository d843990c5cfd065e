# Reviews
The ticket "Five faults in the time and memory that collecting takes" dealt with the bugs and the
questions in both of these. README.md has today's times and limits.

## 2027-01-07, after "Let a heap grow"
One bug, in the length of a pause. I saw no wrong answer, lost data or unexpected panic.

### What I tried
All of it was from a separate program that adds the package, on real threads and four cores.
- About 12,000 generated heaps against a model of my own, each through twelve rounds of allocating,
  storing, growing, and collecting or compacting. They had 1 to 256 workers, the extremes of
  `Tuning`, repeated pins, and needs at and just past each limit. Contents, free lists, lookups and
  the counts in the reports all agreed. Twenty of the heaps grew to 2^31 words or more on the way.
- A heap grown in steps from just under 2^31 words to 2^32 - 1, with a graph across both ends and
  the middle, collected in six ways and compacted around a pin at its last word.
- Schedulers that overlap and repeat turns at random, stop early, lose a worker or skip a turn.
- The times of a grown heap against a new one, of allocating among 5 million runs, of compacting
  around 2 million pins, and of the collection after compacting. None was out of line.
- The pause for about 60 kinds of list, with 1 to 256 workers, which found the bug.

### Bug: more workers make a list of large nodes up to 50 times slower
**Input.** One list whose nodes have 10,000 fields each, as in a queue or a log that's kept in
chunks. Field 0 leads to the next chunk, and the next 1,000 refer to 1,000 objects that the chunks
share. The tuning is the default, and the scheduler is README.md's.

```stet
count = 5000
var heap = Heap.new(u32(count * 10_002 + 3000)), items = List<Address>(), chunks = List<Address>()
for i in 0..count {
  chunks.push(heap.allocate(fields: 10_000))
  if i % (count / 1000) == 0 { items.push(heap.allocate(fields: 0, data_words: 1)) }
}

for i, chunk in chunks {
  if i + 1 < count { heap.set_field(chunk, 0, chunks[i + 1]) }
  for k in 1..=1000 { heap.set_field(chunk, k, items[(i + k) % 1000]) }
}

_ = marker.collect(edit heap, [chunks[0]], workers, on_threads)  // Time this.
```

**The right answer.** NOTES.md says: "For any number of lists, a pause with up to 16 workers takes
at most about twice as long as with one, and with up to 256 at most about five times."

**What it did.** With 256 workers the pause is 4 s, where 0.4 s is allowed, and with 16 it's three
to four times as long as with one. Each time is the median of five collections. A second run of the
rows with 5,000 chunks gave about the same ratios.

| Chunks | Fields in each | Items in each | 1 worker | 4 | 16 | 64 | 256 |
|-:|-:|-:|-:|-:|-:|-:|-:|
| 5,000 | 10,000 | 1,000 | 79 ms | 138 ms | 247 ms | 748 ms | 4,056 ms |
| 20,000 | 10,000 | 1,000 | 335 ms | 706 ms | 1,173 ms | 3,757 ms | 19,089 ms |
| 5,000 | 10,000 | 9,999 | 229 ms | 225 ms | 525 ms | 1,250 ms | 3,863 ms |
| 5,000 | 8,193 | 0 | 43 ms | 91 ms | 67 ms | 145 ms | 437 ms |
| 5,000 | 8,193 | 1,000 | 66 ms | 146 ms | 250 ms | 578 ms | 2,897 ms |
| 5,000 | 8,192 | 1,000 | 74 ms | 138 ms | 206 ms | 101 ms | 198 ms |

The last two rows differ by one field. Even the last is over the bound with 16 workers, at about
three times. The items needn't be shared: 4,000 chunks in random order, each with 1,000 scattered
items of its own, took 111 ms with one worker and 2,991 ms with 256.

### For the owner to decide
These are as the ticket or the notes ask, but could hurt a user.
- **README.md's program for growing can compact at every allocation.** It only grows when compacting
  makes no room at all. With its `allocate`, a heap of 10,240,000 words and 1,023,999 live objects
  of ten words, 2,000 short-lived objects took 23 s, and the heap never grew. With one more live
  object it grew at once, and they took 24 ms. Callers copy the example. Should it also grow when
  compacting leaves little room?
- **An address from before compacting can silently mean another object.** Make three objects with
  one data word each, and compact with the last two as roots. The second's old address, 3, now reads
  the third's data, with no failure. README.md warns of this.

## 2027-01-07, a second look at the same code
Two more bugs, both in the length of a pause. I saw no wrong answer, lost data or unexpected panic.

### What I tried
All of it was from a separate program that adds the package, with README.md's scheduler, on four
cores.
- 2,500 generated heaps against a model of my own, through five rounds of allocating, growing, and
  collecting or compacting. They ran several at once under `cores.map`, in tasks, in
  `tasks.isolated`, and with `STET_CORES` from 1 to 256. Contents, roots, lookups and free runs all
  agreed.
- The pauses of 39 heaps before and after compacting, with 1 to 256 workers. Most weren't lists:
  B-trees, grids, skip lists, hash tables, shared class objects and 8 million roots.
- Lists that change between collections, lists of unequal lengths, and pins or roots inside a list.
- The peak memory of collecting, compacting and growing 200 million words. Compacting and growing
  kept to what README.md says.
- Filling 120,000 runs of one class with sizes that few of them fit, asking for objects of 2^32
  words or more, and the three demos. Nothing was amiss.

### Bug: one pin in a scattered list makes the next collection six times slower
**Input.** The heap of case 8 in the ticket for compacting, with the list's middle node pinned.

```stet
count = 4_000_000
var heap = Heap.new(48_000_000), rng = random.new(1)
var nodes = List.filled_by(count, _ => {
  _ = heap.allocate(fields: 1, data_words: 1)
  heap.allocate(fields: 1, data_words: 1)
})

rng.shuffle(edit nodes)
for i in reverse 1..count { heap.set_field(nodes[i - 1], 0, nodes[i]) }
var roots: List<Address> = [nodes[0]]

_ = marker.compact(edit heap, edit roots, 4, on_threads, pins: [nodes[count / 2]])
_ = marker.collect(edit heap, roots, 4, on_threads)  // Time this.
```

**The right answer.** About 85 ms, as after a plain collection with the same roots. NOTES.md says of
compacting: "The next collection is no slower for it, even for a scattered list." README.md says
that such a list "keeps its trail when it's compacted". Neither makes an exception for pins.

**What it did.** It took about 490 ms. Each time is the median of five heaps, and a second run was
within about 15% of these.

| The call before | The next collection |
|-|-:|
| None | 687 ms |
| `collect` | 83 ms |
| `compact`, with no pins | 68 ms |
| `compact`, with the head pinned | 68 ms |
| `compact`, with 1,000 pins outside the list | 66 ms |
| `compact`, with the middle node pinned | 486 ms |
| The same, with a need of 10, so that nothing moves | 516 ms |
| `compact`, with ten evenly spaced nodes pinned | 604 ms |

The collection after that is fast again. It happens with one worker too, and to a list that was fast
before it was compacted. With 20 million nodes, one pin makes it 2.9 s where it would be 0.5 s. A
plain collection with the middle node as a second root slows the next one just as much.

### Bug: two long lists among short ones take three times as long with 16 workers
**Input.** 4 million scattered nodes, in two lists of 1,550,000 and 3,000 lists of 300.

```stet
var heap = Heap.new(48_000_000), rng = random.new(1), roots = List<Address>(), at = 0
var nodes = List.filled_by(4_000_000, _ => heap.allocate(fields: 1, data_words: 1))
rng.shuffle(edit nodes)
for size in List.filled(2, 1_550_000) + List.filled(3000, 300) {
  roots.push(nodes[at])
  for i in at + 1..at + size { heap.set_field(nodes[i - 1], 0, nodes[i]) }
  at += size
}

for _ in 0..9 { _ = marker.collect(edit heap, roots, workers, on_threads) }  // Take the median.
```

**The right answer.** At most about 135 ms. NOTES.md says: "For any number of lists, a pause with up
to 16 workers takes at most about twice as long as with one". Unlike the last review's bug, this
has only small nodes.

**What it did.** In four runs, one worker took 66 to 68 ms, and 16 took 209 to 230 ms. Eight took
anywhere from 71 to 209 ms, and 256 took about 85 ms.

### For the owner to decide
No rule forbids these, but they could hurt a user.
- **Two queues that are in use miss README.md's times for lists.** Two scattered lists of 2 million
  nodes take 70 ms. If 100 nodes leave the front of one between collections, every pause takes about
  250 ms, for any number of workers. A single list isn't slowed by that, but it takes 280 ms if a
  second root is a cursor that moves on by 1,000 nodes each time.
- **The batches can take half as much memory as the heap.** README.md lists them with no bound. For
  one array of 199 million fields that all refer to the same object, such as a runtime's `nil`, the
  program peaks at 824 MB with one worker and 1,220 MB with four.
- **A graph can be five times slower with 16 workers than with four.** The bounds only cover lists.
  Take 4 million shuffled nodes, each of which refers to the one before it and to three of the 1,000
  before it. One worker takes 62 ms, four take 26 ms, and 16 take 140 ms. It was no better before
  the ticket on queues.
