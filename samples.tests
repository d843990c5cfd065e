// Heaps for the tests to collect, and a scheduler to collect them with.
import parallel
import random { Rng }
import ./exchange { Exchange }
import ./free_lists { Address }
import ./heap { Heap }
import ./marker
import ./marking { Marking }
import ./plain
import ./stripes { Stripes }
import ./worker { Worker }

pub data Sample { heap: Heap, roots: List<Address> }

// Returns a heap of up to 120 objects, which covers many of the smallest stripes.
pub fn random_sample(edit rng: Rng) -> Sample {
  var made = Heap.new(u32(rng.below(2000)))
  add_objects(edit made, edit rng, rng.below(120))
  Sample { roots: random_roots(made, edit rng), heap: made }
}

// Adds objects that fit, and then sets some fields of the old and new ones. Most objects are small,
// but some have more fields or more data than a stripe holds.
pub fn add_objects(edit made: Heap, edit rng: Rng, count: Int) {
  for _ in 0..count {
    fields = rng.below(if rng.chance(0.05) { 150 } else { 4 })
    data_words = rng.below(if rng.chance(0.05) { 200 } else { 3 })
    _ = made.allocate(u32(fields), u32(data_words)) catch heap.OutOfRoom(_) { continue }
  }

  objects = made.objects()
  density = rng.float()
  for object in objects {
    for index in 0..made.field_count(object) {
      if rng.chance(density) { made.set_field(object, index, rng.choice(objects)) }
    }

    // Each data word looks like a reference.
    for index in 0..made.data_size(object) {
      made.set_data_word(object, index, objects[rng.below(objects.size)])
    }
  }
}

// The roots are in no order, and may repeat.
pub fn random_roots(made: Heap, edit rng: Rng) -> List<Address> {
  objects = made.objects()
  List.filled_by(rng.below(8), _ => rng.choice(objects)).filter_map(root => root)
}

// There may be none, a few or several to a block. They're in no order, and may repeat.
pub fn random_pins(made: Heap, edit rng: Rng) -> List<Address> {
  objects = made.objects()
  limit = if rng.chance(0.2) { 100 } else { 4 }
  List.filled_by(rng.below(limit), _ => rng.choice(objects)).filter_map(pin => pin)
}

// Returns a heap that has just been collected.
pub fn heap_with_gaps(edit rng: Rng) -> Heap {
  var made = random_sample(edit rng).heap
  share = rng.float()
  roots = made.objects().filter(_ => rng.chance(share))
  _ = marker.collect(edit made, roots, workers: 1, on_threads)
  made
}

pub fn expect_marked_once(sample: Sample, stripes: Stripes, workers: [Worker]) {
  live = plain.reachable(sample.heap, sample.roots)
  for each_worker in workers {
    own = live.filter(object => stripes.owner_of(object) == each_worker.number)
    expect own.all(object => each_worker.marks.has(stripes.mark_bit(object)))
    expect each_worker.marks.blocks.sum(block => block.count_ones()) == own.size
    expect each_worker.effort.objects_scanned == own.size
  }

  expect workers.sum(each_worker => each_worker.effort.fields_scanned)
    == live.sum(object => sample.heap.field_count(object))
}

// The scheduler that README.md gives. It only gets real threads in the scripts in test/.
pub fn on_threads(take shared: Exchange, job: Marking) -> Exchange {
  parallel.work_through(
    shared,
    at_once: job.worker_count(),
    next: Exchange.check_out,
    run: (take worker) => job.run_turn(worker),
    finish: Exchange.check_in,
  )
}
