# Reviews

## 2027-01-07, after "Let a heap grow"
One bug, in the length of a pause. I saw no wrong answer, lost data or unexpected panic.

### What I tried
All of it was from a separate program that adds the package, on real threads and four cores.
- About 12,000 generated heaps against a model of my own, each through twelve rounds of allocating,
  storing, growing, and collecting or compacting. They had 1 to 256 workers, the extremes of
  `Tuning`, repeated pins, and needs at and just past each limit. Contents, free lists, lookups and
  the counts in the reports all agreed. Twenty of the heaps grew to 2^31 words or more on the way.
- A heap grown in steps from just under 2^31 words to 2^32 - 1, with a graph across both ends and
  the middle, collected in six ways and compacted around a pin at its last word.
- Schedulers that overlap and repeat turns at random, stop early, lose a worker or skip a turn.
- The times of a grown heap against a new one, of allocating among 5 million runs, of compacting
  around 2 million pins, and of the collection after compacting. None was out of line.
- The pause for about 60 kinds of list, with 1 to 256 workers, which found the bug.

### Bug: more workers make a list of large nodes up to 50 times slower
**Input.** One list whose nodes have 10,000 fields each, as in a queue or a log that's kept in
chunks. Field 0 leads to the next chunk, and the next 1,000 refer to 1,000 objects that the chunks
share. The tuning is the default, and the scheduler is README.md's.

```stet
count = 5000
var heap = Heap.new(u32(count * 10_002 + 3000)), items = List<Address>(), chunks = List<Address>()
for i in 0..count {
  chunks.push(heap.allocate(fields: 10_000))
  if i % (count / 1000) == 0 { items.push(heap.allocate(fields: 0, data_words: 1)) }
}

for i, chunk in chunks {
  if i + 1 < count { heap.set_field(chunk, 0, chunks[i + 1]) }
  for k in 1..=1000 { heap.set_field(chunk, k, items[(i + k) % 1000]) }
}

_ = marker.collect(edit heap, [chunks[0]], workers, on_threads)  // Time this.
```

**The right answer.** NOTES.md says: "For any number of lists, a pause with up to 16 workers takes
at most about twice as long as with one, and with up to 256 at most about five times."

**What it did.** With 256 workers the pause is 4 s, where 0.4 s is allowed, and with 16 it's three
to four times as long as with one. Each time is the median of five collections. A second run of the
rows with 5,000 chunks gave about the same ratios.

| Chunks | Fields in each | Items in each | 1 worker | 4 | 16 | 64 | 256 |
|-:|-:|-:|-:|-:|-:|-:|-:|
| 5,000 | 10,000 | 1,000 | 79 ms | 138 ms | 247 ms | 748 ms | 4,056 ms |
| 20,000 | 10,000 | 1,000 | 335 ms | 706 ms | 1,173 ms | 3,757 ms | 19,089 ms |
| 5,000 | 10,000 | 9,999 | 229 ms | 225 ms | 525 ms | 1,250 ms | 3,863 ms |
| 5,000 | 8,193 | 0 | 43 ms | 91 ms | 67 ms | 145 ms | 437 ms |
| 5,000 | 8,193 | 1,000 | 66 ms | 146 ms | 250 ms | 578 ms | 2,897 ms |
| 5,000 | 8,192 | 1,000 | 74 ms | 138 ms | 206 ms | 101 ms | 198 ms |

The last two rows differ by one field. Even the last is over the bound with 16 workers, at about
three times. The items needn't be shared: 4,000 chunks in random order, each with 1,000 scattered
items of its own, took 111 ms with one worker and 2,991 ms with 256.

### For the owner to decide
These are as the ticket or the notes ask, but could hurt a user.
- **README.md's program for growing can compact at every allocation.** It only grows when compacting
  makes no room at all. With its `allocate`, a heap of 10,240,000 words and 1,023,999 live objects
  of ten words, 2,000 short-lived objects took 23 s, and the heap never grew. With one more live
  object it grew at once, and they took 24 ms. Callers copy the example. Should it also grow when
  compacting leaves little room?
- **An address from before compacting can silently mean another object.** Make three objects with
  one data word each, and compact with the last two as roots. The second's old address, 3, now reads
  the third's data, with no failure. README.md warns of this.
