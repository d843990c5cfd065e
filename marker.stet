// A stop-the-world, mark-and-sweep collector for a simulated heap, which runs on several threads.
//
//     var heap = marker.Heap.new(1000)
//     root = heap.allocate(fields: 1)
//     heap.set_field(root, 0, heap.allocate(fields: 0, data_words: 8))
//     report = marker.collect(edit heap, [root], workers: 4, on_threads)

pub module

import parallel
import ./crew
import ./exchange
import ./free_lists
import ./gaps
import ./heap as heaps
import ./lookup as lookups
import ./marking
import ./redirecting
import ./stripes { Stripes }
import ./sweep
import ./worker

pub type Address = free_lists.Address
pub type Run = free_lists.Run
pub type Heap = heaps.Heap
pub type Population = heaps.Population
pub type OutOfRoom = heaps.OutOfRoom
pub type TooLarge = heaps.TooLarge
pub type BadAccess = heaps.BadAccess
pub type WorkerCount = stripes.WorkerCount
pub type StripeBits = stripes.StripeBits
pub type Effort = worker.Effort
pub type Worker = crew.Crew  // What a thread checks out, which is sometimes all the workers.
pub type Exchange = exchange.Exchange
pub type Marking = marking.Marking
pub type Scheduler = marking.Scheduler
pub type Lookup = lookups.Lookup

// These change how the work is divided, and never what survives or what the free lists hold.
pub data Tuning {
  // A stripe has 2^stripe_bits words. Smaller ones spread the work more evenly, and larger ones
  // keep more references with the worker that found them.
  stripe_bits: StripeBits = 16,

  // About how many objects and fields a worker scans before it posts its batches. An object with
  // more fields than this is shared out, in slices of this size, for as long as sharing pays.
  turn_size: Size where it > 0 = 8192,
}

// There's an effort for each worker, in order.
pub data Report { survivors: Population, freed: Population, efforts: List<Effort> }

// The report's efforts go by where objects lay before they moved. `moved` counts those whose
// address changed.
pub data Compaction { report: Report, moved: Population, lookup: Lookup }

// Frees every object that the roots don't lead to, and rebuilds the heap's free lists. Objects
// never move. `schedule` lends the workers threads for marking, and is usually this:
//
//     fn on_threads(take exchange: Exchange, marking: Marking) -> Exchange {
//       parallel.work_through(
//         exchange,
//         at_once: marking.worker_count(),
//         next: Exchange.check_out,
//         run: (take worker) => marking.run_turn(worker),
//         finish: Exchange.check_in,
//       )
//     }
//
// It fails, and changes nothing, if a root isn't the address of an object. If `schedule` returns
// before marking has finished, skips a turn in which a worker has mail or part of an array, or
// mixes up two collections, it panics before anything is freed.
pub fn collect(
  edit heap: Heap,
  roots: [Address],
  workers: WorkerCount,
  schedule: Scheduler,
  tuning: Tuning = Tuning {},
) -> Report fails BadAccess uses parallel.AgendaSlots {
  free_garbage(edit heap, roots, pins: [], workers, schedule, tuning)
}

// Pins count as roots here. They're kept apart, since a joint list could be as large as the heap.
fn free_garbage(
  edit heap: Heap,
  roots: [Address],
  pins: [Address],
  workers: WorkerCount,
  schedule: Scheduler,
  tuning: Tuning,
) -> Report fails BadAccess uses parallel.AgendaSlots {
  for root in roots { heap.check_object(root) }
  for pin in pins { heap.check_object(pin) }

  before = heap.in_use()
  stripes = Stripes.new(heap_size: u32(heap.words.size), bits: tuning.stripe_bits, workers)
  marked = marking.mark(edit heap, roots, stripes, tuning.turn_size, schedule, pins)
  shares = sweep.sweep(edit heap, stripes, marked)

  efforts = List.filled_by(workers, number => {
    effort = marked[number].effort
    if effort.objects_scanned != shares[number].objects { panic("each survivor is scanned once") }
    Effort { ..effort, words_swept: stripes.words_owned(number), words_kept: shares[number].words }
  })

  survivors = heap.in_use()
  freed = Population {
    objects: before.objects - survivors.objects,
    words: before.words - survivors.words,
  }

  Report { survivors, freed, efforts }
}

// Collects, and then slides the survivors down, in order, so that the free runs join up. Fields and
// `roots` follow their targets, and the result's lookup is for any other address that you keep.
//
// `pins` are objects that survive this call as roots do, and stay where they are. A free run is
// only left just before one of them, or at the heap's end.
//
// `need` is the size in words, header included, of an object that you need room for, as in an
// `OutOfRoom`. Objects then move only if freeing the garbage leaves no run that long, and moving
// them would. It's no failure if neither does.
//
// It fails, and changes nothing, if a root or a pin isn't the address of an object. A scheduler's
// mistakes panic as in `collect`, before anything is freed or moved.
pub fn compact(
  edit heap: Heap,
  edit roots: [Address],
  workers: WorkerCount,
  schedule: Scheduler,
  tuning: Tuning = Tuning {},
  pins: [Address] = [],
  need: Int? = none,
) -> Compaction fails BadAccess uses parallel.AgendaSlots {
  claim if fails { identical(heap, old heap) and roots == old roots }

  report = free_garbage(edit heap, roots, pins, workers, schedule, tuning)
  lookup = lookups.plan_moves(heap.extents, heap.free, u32(heap.words.size), pins, need)
  moved = move_survivors(edit heap, edit roots, lookup)
  Compaction { report, moved, lookup }
}

fn move_survivors(edit heap: Heap, edit roots: [Address], moves: Lookup) -> Population {
  claim every i, root in roots { root == moves.place((old roots)[i]) }
  claim match moves.survivors {
    :stayed(_) => identical(heap, old heap)
    :moved(layout) => heap.words.size <= u32.max_value()
      and heap.words.size == (old heap).words.size
      and identical(
        some(heap.free),
        gaps.rebuilt((old heap).free, heap.extents, u32(heap.words.size)),
      )
      and if heaps.is_layout_of(layout, (old heap).words) {
        heaps.is_rearranged(layout, (old heap).words, heap.words, heap.extents.blocks)
          and heaps.has_extents_of(layout, heap.extents.blocks, heap.words.size)
      }
  }

  :moved(layout) = moves.survivors else return Population {}
  redirecting.redirect_addresses(edit roots, layout)
  heap.rearrange(layout)
}
