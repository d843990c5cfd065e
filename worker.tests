import ./heap { Heap }

const two_workers = Stripes.new(heap_size: 128, bits: 6, workers: 2)

// The objects at 0 and 4 refer to each other. The one at 0 also refers to the one at 64, which is
// in worker 1's stripe.
fn small_heap() -> Heap {
  var made = Heap.new(128)
  first = made.allocate(2)
  second = made.allocate(2, 56)
  foreign = made.allocate(0)
  made.set_field(first, 0, second)
  made.set_field(first, 1, foreign)
  made.set_field(second, 0, first)
  made
}

test "a worker marks its own objects, and passes on the rest" {
  var worker = Worker.new(0, two_workers)
  worker.inbox = [[0]]
  worker.run_turn(small_heap().words, two_workers, 100)
  expect worker.marks.blocks == [0b101]
  expect worker.outboxes == [[], [64 | references.leaf_flag(128)]]
  expect worker.unscanned.is_empty() and worker.inbox.is_empty()
  expect worker.effort == Effort {
    objects_scanned: 2,
    fields_scanned: 4,
    batches_sent: 1,
    references_sent: 1,
    turns: 1,
  }
}

test "an object that arrives again isn't scanned again" {
  var worker = Worker.new(1, two_workers)
  for _ in 0..2 {
    worker.inbox = [[64, 64], [64]]
    worker.run_turn(small_heap().words, two_workers, 100)
  }

  expect worker.marks.blocks == [1] and worker.effort.objects_scanned == 1
}

test "what doesn't fit in a turn is kept for the next" {
  var worker = Worker.new(0, two_workers)
  worker.inbox = [[0]]
  worker.run_turn(small_heap().words, two_workers, 2)
  expect worker.unscanned == [4]
  worker.run_turn(small_heap().words, two_workers, 2)
  expect worker.unscanned.is_empty() and worker.effort.objects_scanned == 2
}

test "a turn doesn't take on all the wide objects in a group" {
  var wide = Heap.new(128), worker = Worker.new(0, two_workers)
  worker.inbox = [List.filled_by(5, _ => wide.allocate(10))]
  worker.run_turn(wide.words, two_workers, 15)
  expect worker.effort.fields_scanned == 20 and worker.unscanned.size == 3
}

test "a flagged leaf is counted once, and never queued" {
  var made = Heap.new(128), worker = Worker.new(0, two_workers)
  (holder, leaf) = (made.allocate(2), made.allocate(0))
  for index in 0..2 { made.set_field(holder, index, leaf) }
  worker.inbox = [[holder]]
  worker.run_turn(made.words, two_workers, 3)
  expect worker.unscanned.is_empty() and worker.effort.objects_scanned == 2
}
