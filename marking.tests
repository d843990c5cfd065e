import random { Rng }
import ./bench/linking { link_shuffled }
import ./bench/shapes
import ./demo/scheduler { on_threads }
import ./heap { Heap }
import ./references { address_of }
import ./samples { Sample, expect_marked_once }
import ./turns
import ./worker { Effort }

// Marks a copy of the heap, with the turns overlapped at random.
fn mark_interleaved(
  sample: Sample,
  stripes: Stripes,
  turn_size: Int,
  edit rng: Rng,
) -> List<Worker> {
  mark_and_watch(sample, stripes, turn_size, edit rng, _ => {})
}

// Does the same, and shows `watch` each crew as it's about to have its turn.
fn mark_and_watch(
  sample: Sample,
  stripes: Stripes,
  turn_size: Int,
  edit rng: Rng,
  watch: fn(Crew),
) -> List<Worker> {
  var marked = copy sample.heap
  mark(edit marked, sample.roots, stripes, turn_size, (take start, job) => {
    turns.at_random(start, edit rng, meddle: (_, _) => {}, run: (take ready) => {
      for member in ready.workers {
        expect member.inbox.flatten()
          .all(target => stripes.owner_of(address_of(target, stripes.heap_size)) == member.number)
      }

      watch(ready)
      job.run_turn(ready)
    })
  })
}

fn random_stripes(sample: Sample, edit rng: Rng) -> Stripes {
  Stripes.new(
    heap_size: u32(sample.heap.words.size),
    bits: 6 + rng.below(3),
    workers: 1 + rng.below(7),
  )
}

test "marking finds what the plain collector finds, and scans it once" (seed: u64) {
  var rng = random.new(seed)
  var sample = samples.random_sample(edit rng)
  stripes = random_stripes(sample, edit rng)
  workers = mark(edit sample.heap, sample.roots, stripes, 1 + rng.below(100), on_threads)
  expect_marked_once(sample, stripes, workers)
}

test "it does so however the workers' turns overlap" (seed: u64) {
  var rng = random.new(seed)
  sample = samples.random_sample(edit rng)
  for _ in 0..5 {
    stripes = random_stripes(sample, edit rng)
    workers = mark_interleaved(sample, stripes, 1 + rng.below(20), edit rng)
    expect_marked_once(sample, stripes, workers)
  }
}

test "the workers' efforts add up to what changed hands, however many turns each has" (seed: u64) {
  var rng = random.new(seed), sample = samples.random_sample(edit rng)
  stripes = random_stripes(sample, edit rng)

  // The roots arrive too, but no worker sent them.
  root_batches = Set.of(sample.roots.map(root => stripes.owner_of(root))).size
  var seen = Effort { batches_sent: -root_batches, references_sent: -sample.roots.size }
  workers = mark(edit sample.heap, sample.roots, stripes, 1 + rng.below(40), (take start, job) => {
    turns.one_by_one(start, (take ready) => {
      var busy = ready
      for member in busy.workers {
        seen.batches_sent += member.inbox.size
        seen.references_sent += member.inbox.flatten().size
        seen.array_slices += Int(member.slice is not none)
      }

      for _ in 0..=rng.below(3) {
        seen.turns += busy.workers.size
        busy = job.run_turn(busy)
      }

      busy
    })
  })

  expect_marked_once(sample, stripes, workers)
  expect seen == Effort {
    array_slices: workers.sum(member => member.effort.array_slices),
    batches_sent: workers.sum(member => member.effort.batches_sent),
    references_sent: workers.sum(member => member.effort.references_sent),
    turns: workers.sum(member => member.effort.turns),
  }
}

// Each field is the only way to its leaf, so every one has to be scanned. The total then leaves no
// room for one to be scanned twice.
test "each field of an array is scanned once, wherever the slices end" {
  field_count = each(7, 8, 9, 15, 16, 17, 100)
  var made = Heap.new(500), rng = random.new(field_count)
  array = made.allocate(u32(field_count))
  for index in 0..field_count { made.set_field(array, index, made.allocate(0)) }
  sample = Sample { heap: made, roots: [array, array] }
  stripes = Stripes.new(heap_size: 500, bits: 6, workers: each(1, 2, 5, 20))
  workers = mark_interleaved(sample, stripes, 8, edit rng)
  expect_marked_once(sample, stripes, workers)
  expect workers.sum(each_worker => each_worker.effort.array_slices)
    == if field_count > 8 { field_count.ceil_div(8) } else { 0 }
}

test "a scattered list is followed in a few turns, and what it leads to is shared out" (seed: u64) {
  var rng = random.new(seed), made = Heap.new(2000)
  var nodes = List.filled_by(200, _ => made.allocate(1, u32(rng.below(4))))
  roots = link_shuffled(edit made, edit nodes, [200], edit rng)
  fan = made.allocate(100)
  for index in 0..100 { made.set_field(fan, index, made.allocate(1)) }
  made.set_field(nodes[199], 0, fan)

  sample = Sample { heap: made, roots }
  stripes = Stripes.new(heap_size: 2000, bits: 6, workers: 4)
  workers = mark_interleaved(sample, stripes, 100, edit rng)
  expect_marked_once(sample, stripes, workers)
  expect workers.all(each_worker => each_worker.effort.turns < 10)
}

// Returns up to 2,000 lists, which run for a few nodes at a time in order of address. Some of the
// nodes have more fields, which lead to leaves, to other nodes or nowhere.
fn random_lists(node_count: Int, edit rng: Rng) -> Sample {
  (list_count, run_size) = (1 + rng.below(2 << rng.below(11)), 1 << rng.below(3))
  wide_share = if rng.chance(0.5) { 0.0 } else { 0.1 * rng.float() }
  var made = Heap.new(u32(6 * node_count))
  var nodes = List.filled_by(node_count, _ => {
    made.allocate(u32(if rng.chance(wide_share) { 2 + rng.below(7) } else { 1 }))
  })

  list_size = node_count.ceil_div(list_count)
  sizes = nodes.chunks(list_size).map(list => list.size)
  roots = link_shuffled(edit made, edit nodes, sizes, edit rng, run_size)
  for list in nodes.chunks(list_size) {
    for i, node in list {
      for index in 1..made.field_count(node) {
        if rng.chance(0.3) { made.set_field(node, index, made.allocate(0)) }
        if rng.chance(0.3) { made.set_field(node, index, rng.choice(list[..i])) }
      }
    }
  }

  Sample { heap: made, roots }
}

fn work_of(workers: [Worker]) -> Int { workers.sum(member => member.effort.work()) }

// A check-out takes about as long as scanning 200 objects and fields. Each worker may need a few of
// them before it's clear that there's little to share.
test "check-outs cost less than the scanning, for any lists and any number of workers" (seed: u64) {
  set_time_limit(120s)
  var rng = random.new(seed), check_outs = 0
  sample = random_lists(40_000, edit rng)
  stripes =
    Stripes.new(u32(sample.heap.words.size), bits: 8, workers: 1 + rng.below(2 << rng.below(8)))
  workers = mark_and_watch(sample, stripes, 2048 << rng.below(3), edit rng, _ => check_outs += 1)
  expect_marked_once(sample, stripes, workers)
  expect check_outs <= work_of(workers) / 200 + 3 * stripes.workers + 100
}

// Returns a list of about 4 million words, whose nodes have from 16 fields to half a million. The
// link is in any of them, and some of the others lead to items that the nodes share.
fn random_log(edit rng: Rng) -> Sample {
  least = 16 << rng.below(15)
  fields = least + rng.below(least)
  (node_count, link) = (4_000_000 / fields, rng.below(fields))
  var made = Heap.new(4_600_000), items = List<Address>()
  nodes = List.filled_by(node_count, i => {
    while items.size * node_count < 1000 * (i + 1) { items.push(made.allocate(0)) }
    made.allocate(u32(fields))
  })

  items_each = rng.below(min(fields / 8, 2 << rng.below(10)))
  for i, node in nodes {
    for _ in 0..items_each { made.set_field(node, rng.below(fields), rng.choice(items)) }
    made.set_field(node, link, nodes.get(i + 1))
  }

  Sample { heap: made, roots: [nodes[0]] }
}

// Marks as `work_through` does, which checks out every worker that's ready before it runs any.
// Returns about how long that would take if no turns overlapped, in the time that a null field
// takes. The costs were measured, and checking in all the workers looks at each pair of them.
fn time_marking(edit sample: Sample, worker_count: Int) -> Int {
  stripes = Stripes.new(u32(sample.heap.words.size), bits: 13, workers: worker_count)
  var overhead = 0
  workers = mark(edit sample.heap, sample.roots, stripes, 8192, (take start, job) => {
    turns.all_out(start, pick: _ => 0, run: (take ready) => {
      overhead += 3000 + 2 * ready.workers.size.pow(2)
      job.run_turn(ready)
    })
  })

  if worker_count > 1 { expect_marked_once(sample, stripes, workers) }
  overhead + work_of(workers)
}

// As above, it takes a few check-outs to find that there's little to share.
test "more workers don't make a list much slower, whatever the size of its nodes" (seed: u64) {
  set_time_limit(120s)
  var rng = random.new(seed), sample = random_log(edit rng)
  workers = 2 + rng.below(min(2 << rng.below(9), 255))
  allowed = time_marking(edit sample, 1) * if workers <= 16 { 2 } else { 5 }
  expect time_marking(edit sample, workers) <= allowed + 3000 * (3 * workers + 100)
}

// The other way to be slow is to leave to one thread what several could do. Either each list stays
// with an owner for long enough to make a turn, or there are so many that a step in each does.
test "lists that give the workers long turns are shared out" {
  (list_count, run_size) = each((8, 1000), (100, 200), (8000, 1))
  var rng = random.new(1), made = Heap.new(300_000), left_to_one_thread = 0
  var nodes = List.filled_by(80_000, _ => made.allocate(1))
  sizes = List.filled(list_count, nodes.size / list_count)
  roots = link_shuffled(edit made, edit nodes, sizes, edit rng, run_size)

  var sample = Sample { heap: made, roots }
  stripes = Stripes.new(heap_size: 300_000, bits: 12, workers: each(2, 4, 16))
  workers = mark(edit sample.heap, sample.roots, stripes, 8192, (take start, job) => {
    turns.all_out(start, pick: _ => 0, run: (take ready) => {
      before = work_of(ready.workers)
      busy = job.run_turn(ready)
      if busy.workers.size > 1 { left_to_one_thread += work_of(busy.workers) - before }
      busy
    })
  })

  expect_marked_once(sample, stripes, workers)
  expect left_to_one_thread < work_of(workers) / 4
}

test "a thread that has hundreds of workers checks them in less often" {
  var made = Heap.new(150_000), rng = random.new(1), check_outs = 0
  var nodes = List.filled_by(50_000, _ => made.allocate(1))
  roots = link_shuffled(edit made, edit nodes, [nodes.size], edit rng)

  stripes = Stripes.new(heap_size: 150_000, bits: 8, workers: 256)
  _ = mark_and_watch(Sample { heap: made, roots }, stripes, 8192, edit rng, _ => check_outs += 1)
  expect check_outs == 2
}

// Returns the position of any crew, but only of a slow worker's if there's no other.
fn pick_quick(out: [Crew], slow: [Int], edit rng: Rng) -> Int {
  quick = List.filled_by(out.size, i => i).filter(i => not slow.has(out[i].workers[0].number))
  rng.choice(quick) else rng.below(out.size)
}

// Marks with a scheduler that keeps the slow workers out for as long as any other can go on.
// Returns the most references that had been sent and weren't marked yet.
fn most_mail(
  edit sample: Sample,
  stripes: Stripes,
  turn_size: Size,
  slow: [Int],
  edit rng: Rng,
) -> Int {
  var mail = sample.roots.size, most = mail
  workers = mark(edit sample.heap, sample.roots, stripes, turn_size, (take start, job) => {
    turns.all_out(start, pick: out => pick_quick(out, slow, edit rng), run: (take ready) => {
      mail -= ready.workers.sum(member => member.inbox.sum(batch => batch.size))
      busy = job.run_turn(ready)
      mail += busy.workers.sum(member => member.outboxes.sum(batch => batch.size))
      most = max(most, mail)
      busy
    })
  })

  expect_marked_once(sample, stripes, workers)
  most
}

// The heaps are a hundredth of the size at which this took 600 MB, and so are the turns.
test "references that crowd onto a few objects don't pile up while their owner is busy" {
  (root_count, target_count) = each((1, 1), (1, 1000), (199_000, 1))
  workload = shapes.build_crowd(field_count: 1_990_000, root_count, target_count)
  var sample = Sample { heap: workload.heap, roots: workload.roots }, rng = random.new(1)
  stripes = Stripes.new(u32(sample.heap.size()), bits: 11, workers: each(4, 16, 256))
  expect most_mail(edit sample, stripes, 82, slow: [0], edit rng) < root_count + 1_990_000 / 10
}

// Returns a heap of 100,000 fields, in objects of any size. Nearly all of them refer to a few
// objects, and the rest to each other, so that every worker keeps getting a little mail.
fn random_crowd(edit rng: Rng) -> Sample {
  fields = 5 + rng.below(2 << rng.below(16))
  var made = Heap.new(300_000)
  holders = List.filled_by(100_000 / fields, _ => made.allocate(u32(fields)))
  targets = List.filled_by(1 + rng.below(2 << rng.below(8)), _ => made.allocate(0))
  for holder in holders {
    for index in 0..fields {
      made.set_field(holder, index, rng.choice(if rng.chance(0.02) { holders } else { targets }))
    }
  }

  Sample { heap: made, roots: holders }
}

// This is NOTES.md's bound. It has to be reached without a stall, and without ending too soon.
test "batches never hold more than 1,280 turns' worth, however slow some workers are" (seed: u64) {
  set_time_limit(120s)
  var rng = random.new(seed), sample = random_crowd(edit rng)
  stripes = Stripes.new(300_000, bits: 6 + rng.below(6), workers: 1 + rng.below(2 << rng.below(8)))
  objects = sample.heap.objects()
  slow = List.filled_by(
    1 + rng.below(3),
    i => stripes.owner_of(objects[objects.size - 1] - u32(i << stripes.bits)),
  )
  turn_size = 5 + rng.below(20)
  expect most_mail(edit sample, stripes, turn_size, slow, edit rng)
    <= sample.roots.size + 1280 * turn_size
}
