# Notes

## Open questions
None.

## Rules that must always hold
1. An object survives exactly when a root or a pin leads to it. A plain collection never moves a
   survivor or changes its contents.
2. The survivors, their new addresses, the lookup and the free lists are the same for any number of
   workers, however their turns fall.
3. Each live object's fields are scanned exactly once, and a dead object's never are.
4. Marking is never declared finished while a batch is waiting or still being filled.
5. Every word of the heap, old or new, is in exactly one object or one free run, so no memory is
   lost or handed out twice.
6. Only a stripe's owner sets its mark bits.
7. A reference is flagged as a leaf only if its target has no fields. Callers never see the flag.
8. A trail only leads to prefetches, so it never changes what's marked.
9. A scheduler that mixes up two collections causes a panic before anything is freed, unless they
   are so alike that either can stand in for the other.
10. Holding a thread back never stalls marking, and never ends it while there's work left. Only
    too much mail turns a thread away while part of a long array is waiting and a worker is resting.
11. Compacting changes nothing but addresses. Every root and field leads to the same object as
    before, with the same data, and a pinned object never moves.
12. Growing loses nothing. Every object stays at its address with the same data, and each field
    leads to the same object as before, even if the heap passes 2^31 words.

## Other rules
- A thread may sit idle when there's too little work to be worth sharing, though SPEC.md says that
  none does. One thread then takes all the workers, and a reference goes straight to its owner and
  not in a batch.
- For any number of lists at rest, whatever the size of their nodes, a pause with up to 16 workers
  takes at most about twice as long as with one, and with up to 256 at most about five times. Two
  kinds may take about three times as long with up to 16: a few lists of small nodes that lie in
  stretches of neighbors, and one list of small nodes in order of address whose nodes refer to
  shared objects. Graphs, queues in use and lists with a moving cursor have no such limit.
- However many references crowd onto a few objects, more workers add at most about a tenth to the
  peak memory of a heap of 200 million words. Threads are held back for that.
- A worker owns stripes and their mark bits, and runs on one thread at a time, in turns, but needn't
  keep to one thread. So a caller can ask for more workers than the machine has cores.
- The package needs no grant, so the caller lends it the scheduler, which supplies the marking
  threads and the lock.
- A scheduler is guarded against mistakes and not forgery. A caller who sets out to match another
  collection's hash can have live objects freed, as it could by leaving out a root.
- Callers fill a heap through the package's methods. There's no way to load one that was laid out
  elsewhere.
- After a collection, each free run reaches from one survivor to the next, or to an end of the heap,
  and each list is in order of address. Allocating doesn't keep that order.
- A run of one word stays in the free lists, though no object fits in it.
- `allocate` fails only if no run is long enough. It never collects, moves anything or grows the heap.
- Growing collects nothing, and may take time in proportion to the heap's size. The new words join a
  run that reaches the old end, or else make their own. That run goes last in the list for its size,
  and the others keep their order. Growing by zero changes nothing. Nor does growing to 2^32 words
  or more, which fails with that size, and a negative number of words panics. README.md's program
  counts the object's room as part of the quarter that it frees. If the heap can't grow, it compacts
  as far as it can, and fails with `TooLarge` if that's too little.
- A root or pin that isn't an object's address fails the collection, which then changes nothing, not
  even the caller's roots. The failure names the first bad root, or else the first bad pin. Roots
  and pins may repeat, and with none everything is freed.
- The old address of an object that was freed or moved is refused until an object starts there, and
  then it means that one.
- Compacting keeps the survivors in order. One that isn't pinned goes directly after the one before
  it, or to address 0. A pin lasts for one call.
- Given a need, objects move only if freeing the garbage leaves no run that long, and compacting
  would leave one. A need that can't be met is no failure, and one of zero or less moves nothing.
  An object that only a pin keeps alive counts as surviving, since its words are no room that the
  caller could use.
- A compacting collection's efforts go by where objects lay before they moved.
- A lookup gives a survivor's new address, and none for any other address, without a search. Its
  answers never change, even if the heap grows.
- Compacting takes at most about four more bits for each word than a plain collection, the lookup
  included. On bench/runtime.stet's load with four workers, its pause is at most about six times a
  plain one. The next collection is no slower for it, even for a scattered list, wherever the pins
  are and whether or not anything moved.
- Marking only starts from the pins once it has finished with the roots. So pins in a list don't
  speed up its first collection, and a list that only pins keep alive has those as its roots.
- An object is shared out as a long array if it has more fields than `turn_size`. But a thread that
  has taken over all the workers keeps one that has no more slices than there are workers, up to 64.
- A worker's effort may differ from run to run. Workers beyond the number of stripes own none, and
  only help with long arrays. `words_swept` is the size of its stripes, whichever core swept them.
- What a scheduler checks out is called a `Worker`, though it's sometimes all of them.
- A scheduler may give a worker several turns before it checks it in. Checking one in with no turn
  is harmless unless it went out with mail or a slice of an array, and then it panics.
- When a scheduler's mistake causes a panic, the message says what the mistake was.
- The limit of 256 workers is the most cores that a program can use.
