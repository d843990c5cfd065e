// Heaps for the tests to collect, and what should hold of them afterward.
import random { Rng }
import ./demo/scheduler { on_threads }
import ./free_lists { Address, Run }
import ./heap { Heap, Population }
import ./marker { Tuning }
import ./plain
import ./references { address_of, is_leaf, null }
import ./stripes { Stripes }
import ./worker { Worker }

pub data Sample { heap: Heap, roots: List<Address> }

// Returns a heap of up to 120 objects, which covers many of the smallest stripes.
pub fn random_sample(edit rng: Rng) -> Sample {
  var made = Heap.new(u32(rng.below(2000)))
  add_objects(edit made, edit rng, rng.below(120))
  Sample { roots: random_roots(made, edit rng), heap: made }
}

// Adds objects that fit, and then sets some fields of the old and new ones. Most objects are small,
// but some have more fields or more data than a stripe holds.
pub fn add_objects(edit made: Heap, edit rng: Rng, count: Int) {
  for _ in 0..count {
    fields = rng.below(if rng.chance(0.05) { 150 } else { 4 })
    data_words = rng.below(if rng.chance(0.05) { 200 } else { 3 })
    _ = made.allocate(u32(fields), u32(data_words)) catch heap.OutOfRoom(_) { continue }
  }

  objects = made.objects()
  density = rng.float()
  for object in objects {
    for index in 0..made.field_count(object) {
      if rng.chance(density) { made.set_field(object, index, rng.choice(objects)) }
    }

    // Each data word looks like a reference.
    for index in 0..made.data_size(object) {
      made.set_data_word(object, index, objects[rng.below(objects.size)])
    }
  }
}

// The roots are in no order, and may repeat.
pub fn random_roots(made: Heap, edit rng: Rng) -> List<Address> {
  objects = made.objects()
  List.filled_by(rng.below(8), _ => rng.choice(objects)).filter_map(root => root)
}

// There may be none, a few or several to a block. They're in no order, and may repeat.
pub fn random_pins(made: Heap, edit rng: Rng) -> List<Address> {
  objects = made.objects()
  limit = if rng.chance(0.2) { 100 } else { 4 }
  List.filled_by(rng.below(limit), _ => rng.choice(objects)).filter_map(pin => pin)
}

// Returns a heap that has just been collected.
pub fn heap_with_gaps(edit rng: Rng) -> Heap {
  var made = random_sample(edit rng).heap
  share = rng.float()
  roots = made.objects().filter(_ => rng.chance(share))
  _ = marker.collect(edit made, roots, workers: 1, on_threads)
  made
}

pub fn random_tuning(edit rng: Rng) -> Tuning {
  Tuning { stripe_bits: 6 + rng.below(4), turn_size: 1 + rng.below(60) }
}

// Returns the size and the start of each free run, in order of address.
pub fn runs(subject: Heap) -> List<(u32, Address)> {
  subject.free_lists().flatten().sorted_by(run => run.start).map(run => (run.size, run.start))
}

pub fn expect_only_leaves_flagged(subject: Heap) {
  for object in subject.objects() {
    for stored in subject.words[Int(object) + 2..][..subject.field_count(object)] {
      if stored == null or not is_leaf(stored, subject.words.size) { continue }
      expect subject.field_count(address_of(stored, subject.words.size)) == 0
    }
  }
}

pub fn expect_each_word_once(subject: Heap) {
  used = subject.objects().map(start => Run { start, size: u32(plain.object_size(subject, start)) })
  expect subject.in_use()
    == Population { objects: used.size, words: used.sum(run => Int(run.size)) }
  var end = 0
  for run in (used + subject.free_lists().flatten()).sorted_by(run => run.start) {
    expect run.start == end
    end += run.size
  }

  expect end == subject.words.size
}

pub fn expect_marked_once(sample: Sample, stripes: Stripes, workers: [Worker]) {
  live = plain.reachable(sample.heap, sample.roots)
  for each_worker in workers {
    own = live.filter(object => stripes.owner_of(object) == each_worker.number)
    expect own.all(object => each_worker.marks.has(stripes.mark_bit(object)))
    expect each_worker.marks.blocks.sum(block => block.count_ones()) == own.size
    expect each_worker.effort.objects_scanned == own.size
  }

  expect workers.sum(each_worker => each_worker.effort.fields_scanned)
    == live.sum(object => sample.heap.field_count(object))
}
