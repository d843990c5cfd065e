import random
import ./bench/linking { link }
import ./heap { Heap }
import ./references
import ./samples
import ./turns

const two_workers = Stripes.new(heap_size: 128, bits: 6, workers: 2)

fn Exchange.must_check_out(edit self) -> Crew { @check_out() else panic("nobody is ready") }

fn after_turn(take ready: Crew, marked: Heap, stripes: Stripes, turn_size: Size) -> Crew {
  var busy = ready
  busy.run_turn(marked.words, stripes, turn_size)
  busy
}

test "marking isn't finished while a batch is waiting or being filled" {
  var pair = Heap.new(128)
  pair.set_field(pair.allocate(1, 61), 0, pair.allocate(0))
  leaf = 64 | references.leaf_flag(128)

  // The root is waiting.
  var exchange = Exchange.new(two_workers, [0], 7)
  expect not exchange.is_finished()

  // Every mailbox is empty, and worker 0 has scanned all that it had. But it holds a batch.
  var first = exchange.must_check_out()
  first.run_turn(pair.words, two_workers, 7)
  expect first.workers[0].outboxes == [[], [leaf]]
  expect exchange.check_out() is none and not exchange.is_finished()

  // Both workers are resting, but the batch is waiting.
  exchange.check_in(first)
  expect not exchange.is_finished()

  var second = exchange.must_check_out()
  expect second.workers[0].number == 1 and second.workers[0].inbox == [[leaf]]
  second.run_turn(pair.words, two_workers, 7)
  exchange.check_in(second)
  expect exchange.check_out() is none and exchange.is_finished()
}

test "with little to do, one thread takes every worker, but only if none is out" {
  var three = Heap.new(128)
  (first, second, foreign) = (three.allocate(0), three.allocate(0, 60), three.allocate(0))
  var narrow = Exchange.new(two_workers, [first, foreign], 16)
  expect narrow.must_check_out().workers.map(each => each.inbox) == [[[first]], [[foreign]]]
  expect narrow.check_out() is none and not narrow.is_finished()

  var wide = Exchange.new(two_workers, [first, second, foreign], 16)
  expect wide.must_check_out().workers.map(each => each.number) == [0]
  expect wide.must_check_out().workers.map(each => each.number) == [1]
}

test "lists that are in order of address go back to their own workers" {
  var made = Heap.new(128), crew_sizes = List<Int>()
  nodes = List.filled_by(32, _ => made.allocate(1, 1))
  for list in nodes.chunks(16) { link(edit made, list) }

  end = turns.one_by_one(Exchange.new(two_workers, [nodes[0], nodes[16]], 16), (take ready) => {
    crew_sizes.push(ready.workers.size)
    after_turn(ready, made, two_workers, 16)
  })

  expect crew_sizes == [2, 1, 1, 1, 1] and end.is_finished()
}

test "a thread that follows several lists in order of address lays no trail for them" {
  var made = Heap.new(128)
  nodes = List.filled_by(32, _ => made.allocate(1, 1))
  for list in nodes.chunks(8) { link(edit made, list) }

  var exchange = Exchange.new(two_workers, [0, 32, 64, 96], 32)
  var all = exchange.must_check_out()
  are_in_order = each(false, true)
  if edit all.kind is :narrow(pursuit) { pursuit.tracker.lists_are_in_order = are_in_order }
  all.run_turn(made.words, two_workers, 32)
  :narrow(done) = all.kind else panic("one thread has all the workers")
  expect done.work == 32 and (done.tracker.finish() == Trail.new()) == are_in_order
}

test "with no roots, marking is finished at once" {
  exchange = Exchange.new(two_workers, [], 100)
  expect exchange.is_finished()
  expect exchange.finish().0.map(each => each.number) == [0, 1]
}

test "the pins wait for all that the roots lead to, and marking isn't finished until they've gone" {
  var three = Heap.new(128)
  (root, _, pin) = (three.allocate(0), three.allocate(0, 60), three.allocate(0))
  var exchange = Exchange.new(two_workers, [root], 1, pins: [pin])
  for target in [root, pin] {
    expect not exchange.is_finished()
    var busy = exchange.must_check_out()
    expect busy.workers[0].inbox == [[target]] and exchange.check_out() is none
    busy.run_turn(three.words, two_workers, 1)
    exchange.check_in(busy)
  }

  expect exchange.is_finished()
}

test "a worker that always has more to do doesn't keep another waiting" {
  var pair = Heap.new(128)
  roots = [pair.allocate(0), pair.allocate(0, 60), pair.allocate(0)]
  var order = List<Int>()
  _ = turns.one_by_one(Exchange.new(two_workers, roots, 1), (take ready) => {
    order.push(ready.workers[0].number)
    after_turn(ready, pair, two_workers, 1)
  })

  expect order == [0, 1, 0]
}

test "every worker can be out at once with a slice of a long array" {
  var single = Heap.new(1_000_002)
  array = single.allocate(1_000_000)
  stripes = Stripes.new(heap_size: 1_000_002, bits: 16, workers: 4)
  var exchange = Exchange.new(stripes, [array], 8192)
  exchange.check_in(after_turn(exchange.must_check_out(), single, stripes, 8192))
  for _ in 0..4 {
    expect exchange.must_check_out().workers.map(each => each.slice?.size()) == [8192]
  }
}

test "a long array is cut into slices, for workers that own none of it too" {
  var single = Heap.new(128)
  array = single.allocate(25)
  var exchange = Exchange.new(two_workers, [array], 10), slices = List<(Int, Span?)>()
  while exchange.check_out() is some(ready) {
    slices.push((ready.workers[0].number, ready.workers[0].slice))
    exchange.check_in(after_turn(ready, single, two_workers, 10))
    expect exchange.is_finished() == (slices.size == 4)
  }

  expect slices == [
    (0, none),
    (1, Span { start: 2, end: 12 }),
    (0, Span { start: 12, end: 22 }),
    (1, Span { start: 22, end: 27 }),
  ]
}

// Has the pace judge that turns are too short to be worth sharing.
fn Exchange.note_short_turns(edit self) {
  for _ in 0..100 { @pace.note_turn(@pace.start_turn()) }
}

const four_workers = Stripes.new(heap_size: 100_000, bits: 8, workers: 4)

test "after short turns, threads are held back until one can take over or there's more to do" {
  fan_size: u32 = each(0, 4000, 9000)
  var made = Heap.new(100_000), rng = random.new(1)
  fan = made.allocate(fan_size)
  var nodes = List.filled_by(20_000, _ => made.allocate(1))
  rng.shuffle(edit nodes)
  link(edit made, nodes, list_count: 100)
  for index in 0..fan_size { made.set_field(fan, index, nodes[index]) }

  // Worker 0 is out with the fan, which leads to nothing, to many nodes, or is a long array.
  var exchange = Exchange.new(four_workers, [fan] + nodes[..100], 8192)
  var first = exchange.must_check_out()
  exchange.note_short_turns()

  expect exchange.check_out() is none and exchange.waiting() > 0 and not exchange.is_finished()

  first.run_turn(made.words, four_workers, 8192)
  exchange.check_in(first)
  expect exchange.must_check_out().workers.size == if fan_size == 0 { 4 } else { 1 }
}

test "a takeover at any moment marks what's live, and counts it for its owner" (seed: u64) {
  var rng = random.new(seed)
  sample = samples.random_sample(edit rng)
  stripes = Stripes.new(u32(sample.heap.words.size), bits: 6, workers: 1 + rng.below(40))
  turn_size = 8 + rng.below(40)
  end = turns.at_random(
    Exchange.new(stripes, sample.roots, turn_size),
    edit rng,
    meddle: (edit exchange, edit dice) => if dice.chance(0.3) { exchange.note_short_turns() },
    run: (take ready) => after_turn(ready, sample.heap, stripes, turn_size),
  )

  samples.expect_marked_once(sample, stripes, end.finish().0)
}

test "a takeover scans a long array itself, unless it has more slices than there are workers" {
  (fields, others) = (each(4 * 8192, 4 * 8192 + 1), each(0, 100))
  var made = Heap.new(100_000)
  roots = List.filled_by(others, _ => made.allocate(1)) + [made.allocate(u32(fields))]
  var exchange = Exchange.new(four_workers, roots, 8192)
  exchange.note_short_turns()

  exchange.check_in(after_turn(exchange.must_check_out(), made, four_workers, 8192))
  expect exchange.is_finished() == (fields == 4 * 8192)
}

test "after a takeover, sharing gets another try" {
  var made = Heap.new(300_000), crew_sizes = List<Int>()
  nodes = List.filled_by(100_000, _ => made.allocate(1))
  link(edit made, nodes, list_count: 200)
  stripes = Stripes.new(heap_size: 300_000, bits: 6, workers: 4)
  var exchange = Exchange.new(stripes, nodes[..200], 8192)
  exchange.note_short_turns()

  for _ in 0..2 {
    var busy = exchange.must_check_out()
    crew_sizes.push(busy.workers.size)
    busy.run_turn(made.words, stripes, 8192)
    exchange.check_in(busy)
  }

  expect crew_sizes == [4, 1]
}
