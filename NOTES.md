# Notes

## Open questions
None.

## Rules that must always hold
1. An object survives exactly when a root or a pin leads to it. A plain collection never moves a
   survivor or changes its contents.
2. The survivors, their new addresses, the lookup and the free lists are the same for any number of
   workers, however their turns fall.
3. Each live object's fields are scanned exactly once, and a dead object's never are.
4. Marking is never declared finished while a batch is waiting or still being filled.
5. Every word of the heap, old or new, is in exactly one object or one free run, so no memory is
   lost or handed out twice.
6. Only a stripe's owner sets its mark bits.
7. A reference is flagged as a leaf only if its target has no fields. Callers never see the flag.
8. A trail only leads to prefetches, so it never changes what's marked.
9. A scheduler that mixes up two collections causes a panic before anything is freed, unless they
   are so alike that either can stand in for the other.
10. Holding a thread back never stalls marking, and never ends it while there's work left. Only
    too much mail turns a thread away while part of a long array is waiting and a worker is resting.
11. Compacting changes nothing but addresses. Every root and field leads to the same object as
    before, with the same data, and a pinned object never moves.
12. Growing loses nothing. Every object stays at its address with the same data, and each field
    leads to the same object as before, even if the heap passes 2^31 words.

## Other rules
- A thread may sit idle when there's too little work to be worth sharing, though SPEC.md says that
  none does. One thread then takes all the workers, and a reference goes straight to its owner and
  not in a batch. What a scheduler checks out is called a `Worker`, even then.
- A worker runs on one thread at a time, but needn't keep to one thread. The limit on workers is the
  most cores that a program can use.
- A scheduler may give a worker several turns before it checks it in. Checking one in with no turn
  is harmless unless it went out with mail or a slice of an array, and then it panics.
- Beyond the roots and the pins, the batches hold at most 1,280 times `turn_size` references, so
  long as that's 4,096 or more. Extra turns before a check-in add what they send.
- An object is shared out as a long array if it has more fields than `turn_size`. But a thread that
  has taken over all the workers keeps one that has no more slices than there are workers, up to 64.
- A worker's effort may differ from run to run, and goes by where objects lay before any moved.
  Workers beyond the number of stripes own none, and only help with long arrays. `words_swept` is
  the size of its stripes, whichever core swept them.
- Callers fill a heap through the package's methods. There's no way to load one that was laid out
  elsewhere.
- After a collection, each free list is in order of address, and allocating doesn't keep that order.
  A run of one word stays in the lists, though no object fits in it.
- Roots and pins may repeat, and with none everything is freed. A failure names the first bad root,
  or else the first bad pin.
- Marking only starts from the pins once it has finished with the roots. So pins in a list don't
  speed up its first collection, and a list that only pins keep alive has those as its roots.
- A need of zero or less moves nothing. What only a pin keeps alive is no room for a need.
- On bench/runtime.stet's load with four workers, compacting pauses at most about six times as long
  as a plain collection. The next collection is no slower for it, even for a scattered list,
  wherever the pins are and whether or not anything moved. A lookup answers without a search.
- Growing may take time in proportion to the heap's size, and a negative number of words panics.
  The run that has the new words goes last in the list for its size, and the others keep their
  order.
