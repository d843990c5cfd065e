# Notes

## Open questions
- **Is a worker a thread?** SPEC.md uses both words. Here a worker owns stripes and their mark bits,
  and runs on one thread at a time, in turns, but not always on the same thread. So a caller can ask
  for more workers than the machine has cores.
- **Who starts the threads?** A package can only run threads that share locked state if its users
  trust it with all of their rights. So the caller passes `collect` a short scheduler, which supplies
  the marking threads and the lock, and the package needs no grant.
- **What does the heap look like?** SPEC.md doesn't say. It's an array of 32-bit words, which callers
  fill through the package's methods. There's no way to load a heap that was laid out elsewhere.

## Rules that must always hold
1. An object survives exactly when a root leads to it, and a survivor's contents never change.
2. The survivors and the free lists are the same for any number of workers, however their turns
   fall.
3. Each live object's fields are scanned exactly once, and a dead object's never are.
4. Marking is never declared finished while a batch is waiting or still being filled.
5. Every word of the heap is in exactly one object or one free run, so no memory is lost or handed
   out twice.
6. Only a stripe's owner sets its mark bits.
