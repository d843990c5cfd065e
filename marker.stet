// A stop-the-world, mark-and-sweep collector for a simulated heap, which runs on several threads.

pub module

import ./free_lists
import ./heap

pub type Address = free_lists.Address
pub type Run = free_lists.Run
pub type Heap = heap.Heap
pub type Population = heap.Population
pub type OutOfRoom = heap.OutOfRoom
pub type BadAccess = heap.BadAccess
