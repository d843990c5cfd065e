# Notes

## Open questions
- **Is a worker a thread?** SPEC.md uses both words. Here a worker owns stripes and their mark bits,
  and runs on one thread at a time, in turns, but not always on the same thread. So a caller can ask
  for more workers than the machine has cores. When there's too little work to share, one thread
  takes all the workers, and a reference then goes straight to its owner and not in a batch. The
  sweep runs on every core, even with one worker.
- **Who starts the threads?** A package can only run threads that share locked state if its users
  trust it with all of their rights. So the caller passes `collect` a short scheduler, which supplies
  the marking threads and the lock, and the package needs no grant.
- **What does the heap look like?** SPEC.md doesn't say. It's an array of 32-bit words, which callers
  fill through the package's methods. There's no way to load a heap that was laid out elsewhere.
- **How far is a scheduler trusted?** Without a grant, the package can't make a unique id, so it tells
  collections apart by a 64-bit hash. A caller who sets out to forge a match can, with a few
  hundred stores and a chosen `turn_size`, and can then have live objects freed. That gives it no
  new power, since it could leave out a root. A random id would stop it, but every user would have
  to grant `Random`.
- **May a thread sit idle so that lists go faster?** SPEC.md wants none idle, so a thread is never
  turned away while a resting worker has something to do. With several long, scattered lists and
  many workers, they then trade a reference or two in each turn, and a pause can be 300 times as long
  as with one worker (README.md has times). The alternative is to hold threads back when there's
  little to do, until one can take all the workers, and to raise that limit of 64 objects with the
  number of workers. The exchange could then no longer promise that no thread is turned away.

## Rules that must always hold
1. An object survives exactly when a root leads to it, and a survivor's contents never change.
2. The survivors and the free lists are the same for any number of workers, however their turns
   fall.
3. Each live object's fields are scanned exactly once, and a dead object's never are.
4. Marking is never declared finished while a batch is waiting or still being filled.
5. Every word of the heap is in exactly one object or one free run, so no memory is lost or handed
   out twice.
6. Only a stripe's owner sets its mark bits.
7. A reference is flagged as a leaf only if its target has no fields. Callers never see the flag.
8. A trail only leads to prefetches, so it never changes what's marked.
9. A scheduler that mixes up two collections causes a panic before anything is freed, unless they
   are so alike that either can stand in for the other.

## Other rules
- After a collection, each free run reaches from one survivor to the next, or to an end of the heap,
  and each list is in order of address. Allocating doesn't keep that order.
- A run of one word stays in the free lists, though no object fits in it.
- `allocate` fails only if no run is long enough. It never collects, and objects never move.
- A root that isn't an object's address fails the collection, which then changes nothing. Roots may
  repeat, and with none everything is freed.
- A freed object's address is refused until a new object starts there, and then it means that one.
- An object is shared out as a long array if it has more fields than `turn_size`.
- A worker's effort may differ from run to run. Workers beyond the number of stripes own none, and
  only help with long arrays. `words_swept` is the size of its stripes, whichever core swept them.
- What a scheduler checks out is called a `Worker`, though it's sometimes all of them.
- A scheduler may give a worker several turns before it checks it in. Checking one in with no turn
  panics, if it went out with mail or a slice of an array.
- The limit of 256 workers is the most cores that a program can use.
