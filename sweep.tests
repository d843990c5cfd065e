import random
import ./demo/scheduler { on_threads }
import ./free_lists { Run }
import ./marking
import ./plain
import ./samples

// Fills a heap with objects of these sizes, keeps some, and returns the free runs.
fn runs_after(sizes: [Int], kept: [Address], workers: Int) -> List<Run> {
  stripes = Stripes.new(heap_size: u32(sizes.sum()), bits: 6, workers)
  var filled = Heap.new(stripes.heap_size)
  for size in sizes { _ = filled.allocate(0, u32(size - 2)) }
  marked = marking.mark(edit filled, kept, stripes, 100, on_threads)
  _ = sweep(edit filled, stripes, marked)
  expect filled.objects() == kept
  filled.free_lists().flatten()
}

test "dead neighbors become one run, across any number of stripes" {
  expect runs_after([10, 60, 200, 30, 5], [0, 300], each(1..5)) == [Run { start: 10, size: 290 }]
}

test "the stripes that a survivor covers aren't freed" {
  expect runs_after([3, 300, 4], [3], each(1..5))
    == [Run { start: 0, size: 3 }, Run { start: 303, size: 4 }]
}

test "a full heap has no runs, and a dead one has one" {
  workers = each(1..5)
  expect runs_after([64, 64, 64], [0, 64, 128], workers).is_empty()
  expect runs_after([64, 64, 64], [], workers) == [Run { start: 0, size: 192 }]
  expect runs_after([], [], workers).is_empty()
}

test "the free lists are the plain collector's" (seed: u64) {
  var rng = random.new(seed), sample = samples.random_sample(edit rng)
  size = sample.heap.words.size
  live = plain.reachable(sample.heap, sample.roots)
  expected = plain.free_lists_around(sample.heap, size, live)

  stripes = Stripes.new(heap_size: u32(size), bits: 6 + rng.below(3), workers: 1 + rng.below(7))
  marked = marking.mark(edit sample.heap, sample.roots, stripes, 100, on_threads)
  shares = sweep(edit sample.heap, stripes, marked)
  expect sample.heap.objects() == live
  expect sample.heap.free_lists() == expected
  for number, share in shares {
    own = live.filter(object => stripes.owner_of(object) == number)
    expect share == Population {
      objects: own.size,
      words: own.sum(object => plain.object_size(sample.heap, object)),
    }
  }
}
