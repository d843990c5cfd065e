import random { Rng }
import ./bench/linking { Linking }
import ./bench/shapes { Workload }
import ./demo/scheduler { on_threads }
import ./extents { Extents }
import ./marker
import ./turns

// Visits the objects, and returns the new trail and how many of them were foreseen.
fn follow(take known: Trail, objects: [Address]) -> (Trail, Int) {
  var tracker = Tracker.new(known), foreseen = Set<Address>(), hits = 0
  for object in objects {
    hits += Int(foreseen.has(object))
    if tracker.visit(object) is some(later) { foreseen.add(later) }
  }

  (tracker.finish(), hits)
}

fn scattered(count: Int) -> List<Address> {
  var objects = List.filled_by(count, i => Address(100 * (i + 1))), rng = random.new(1)
  rng.shuffle(edit objects)
  objects
}

test "most of a list is foreseen, though it has lost its start and some of its nodes" {
  objects = scattered(3000)
  (trail, first_hits) = follow(Trail.new(), objects)
  expect first_hits == 0 and trail.objects == objects

  left = objects[1000..].filter(object => object % 2000 != 0)
  (next_trail, hits) = follow(trail, left)
  expect hits > left.size * 8 / 10 and next_trail.objects == left
}

test "a list in order of address takes next to no memory" {
  (trail, _) = follow(Trail.new(), List.filled_by(1000, i => Address(5 * i)))
  expect trail.objects.size == short_run
}

test "a list is added as it grows, among other stores" {
  objects = scattered(3000)
  others = each(0, 1, 5)
  var trail = Trail.new()
  for i in 1..objects.size {
    for other in 0..others { trail.note_store(objects[i], other + 1, 7, max_size: 3000) }
    trail.note_store(objects[i - 1], 0, objects[i], max_size: 3000)
  }

  (_, hits) = follow(trail, objects)
  expect hits > 2000
}

test "linking the same objects again and again doesn't make a trail grow for ever" {
  var trail = Trail.new()
  for i in 0..1000 {
    trail.note_store(Address(i % 2 * 100), 0, Address(100 - i % 2 * 100), 2)
  }

  expect trail.objects.size == 2
}

// The second half of the list is in order of address, so its steps become short.
test "a trail that follows its objects' moves is the one that they'd have laid there" {
  objects = scattered(1500) + List.filled_by(1500, i => Address(100 * (i + 1501)))
  var survivors = Extents.new(400_000)
  for object in objects { survivors.add(object, Int(object) + 4) }
  layout = Layout.new(survivors, pins: [70_000, 200_000])

  var trail = follow(Trail.new(), objects).0
  trail.follow_moves(layout)
  expect trail == follow(Trail.new(), objects.map(object => layout.destination(object))).0
  expect trail.objects.size < 1600
}

// Collects with the turns in random order, as they are on threads, and returns the new trail.
fn collect_at_random(edit workload: Workload, workers: Int, edit rng: Rng) -> Trail {
  _ = marker.collect(edit workload.heap, workload.roots, workers, (take start, job) => {
    turns.all_out(start, pick: out => rng.below(out.size), run: (take ready) => job.run_turn(ready))
  })

  workload.heap.trail
}

test "two long lists among short ones are both foreseen, however the workers' turns fall" {
  set_time_limit(120s)
  var workload = shapes.build_lists_of(List.filled(2, 1_550_000) + List.filled(3000, 300))
  var rng = random.new(1)
  workers = each(8, 16, 32)
  known = collect_at_random(edit workload, workers, edit rng)
  followed = collect_at_random(edit workload, workers, edit rng).objects
  expect followed.size > 3_000_000 and follow(known, followed).1 > followed.size * 95 / 100
  expect workload.heap.in_use().objects == 4_000_000
}

test "two lists in stretches lay next to no trail" {
  var workload = shapes.build_lists_of([2_000_000, 2_000_000], stretch_size: 200)
  var rng = random.new(1)
  expect collect_at_random(edit workload, workers: each(2, 4, 8), edit rng).objects.size < 200_000
  expect workload.heap.in_use().objects == 4_000_000
}

// Returns the order in which one thread visits lists, if each is that many nodes further on.
fn side_by_side(lists: [List<Address>], head_starts: [Int]) -> List<Address> {
  var visits = List<Address>()
  for step in 0..lists[0].size {
    for i, list in lists {
      if list.get(head_starts[i] + step) is some(node) { visits.push(node) }
    }
  }

  visits
}

// No list can be foreseen where it wasn't followed last time, or where the foremost has jumped to.
test "lists are foreseen, though they aren't in step as they were last time" (seed: u64) {
  var rng = random.new(seed)
  count = 2 + rng.below(3)
  lists = scattered(count * 10_000).chunks(10_000).map(list => list.list())
  before = side_by_side(lists, List.filled_by(count, _ => rng.below(500)))
  after = side_by_side(lists, List.filled_by(count, _ => rng.below(500)))
  expect follow(follow(Trail.new(), before).0, after).1 > after.size * 85 / 100
}

// A single list's trail has the start of each stretch, and lists get a turn before they're judged.
test "any lists that are nearly in order of address lay little trail" (seed: u64) {
  var rng = random.new(seed)
  (count, stretch_size) = (1 + rng.below(8), 100 + rng.below(2 << rng.below(10)))
  var workload = shapes.build_lists_of(List.filled(count, 100_000 / count), stretch_size)
  trail = collect_at_random(edit workload, workers: 1 + rng.below(2 << rng.below(6)), edit rng)
  expect trail.objects.size < 30_000
}

// Returns the nodes of the list that the first root leads to, in order.
fn nodes_of(workload: Workload) -> List<Address> {
  var nodes: List<Address> = [workload.roots[0]]
  while workload.heap.field(nodes[nodes.size - 1], 0) is some(next) { nodes.push(next) }
  nodes
}

// Collects a heap that has one list, and returns how many of its nodes the trail led marking to
// prefetch. To find that out, it follows the list with a copy of the tracker that marking sets out
// with.
fn count_foreseen(edit workload: Workload) -> Int {
  nodes = nodes_of(workload)
  var is_asked_for = List.filled(workload.heap.words.size, false), foreseen = 0
  _ = marker.collect(edit workload.heap, workload.roots, workers: 4, (take start, job) => {
    var shared = start
    first = shared.check_out() else panic("the head is waiting")
    :narrow(pursuit) = first.kind else panic("one thread follows a list")
    var tracker = copy pursuit.tracker
    for node in nodes {
      foreseen += Int(is_asked_for[node])
      if tracker.visit(node) is some(later) { is_asked_for[later] = true }
    }

    shared.check_in(job.run_turn(first))
    on_threads(shared, job)
  })

  foreseen
}

test "a scattered list has a trail once it's been collected, or if it grew from front to back" {
  set_time_limit(120s)
  linking = each(Linking.all)
  var workload = shapes.build_lists(node_count: 4_000_000, list_count: 1, linking)
  for collection in 1..=3 {
    foreseen = count_foreseen(edit workload)
    if collection > 1 or linking is :front_to_back { expect foreseen > 3_990_000 }
  }
}

test "a scattered list keeps its trail when it's compacted" {
  set_time_limit(120s)
  var workload = shapes.build_list_among_garbage(node_count: 4_000_000)
  done = marker.compact(edit workload.heap, edit workload.roots, workers: 4, on_threads)
  expect done.moved.objects == 4_000_000
  expect count_foreseen(edit workload) > 3_990_000
  expect workload.heap.in_use().objects == 4_000_000
}

test "pins in a scattered list don't cost it its trail, whether or not anything moves" {
  set_time_limit(120s)
  (pin_count, need) = each((1, none), (1, some(10)), (10, none))
  var workload = shapes.build_list_among_garbage(node_count: 4_000_000)
  nodes = nodes_of(workload)
  pins = List.filled_by(pin_count, i => nodes[(i + 1) * nodes.size / (pin_count + 1)])
  done = marker.compact(
    edit workload.heap,
    edit workload.roots,
    workers: 4,
    on_threads,
    pins: pins,
    need: need,
  )
  expect (done.moved.objects == 0) == (need is not none)
  expect count_foreseen(edit workload) > 3_990_000
  expect workload.heap.in_use().objects == 4_000_000
}

// There may be hundreds of pins, in the list or among dead objects that lead into it or to each
// other. The second count is of a collection that follows a plain one.
test "wherever the pins are, compacting leaves as good a trail as a plain collection" (seed: u64) {
  var rng = random.new(seed), workload = shapes.build_list_among_garbage(1 + rng.below(5000))
  objects = workload.heap.objects()
  for object in objects {
    if object % 8 == 0 and rng.chance(0.7) {
      workload.heap.set_field(object, 0, rng.choice(objects))
    }
  }

  pins = List.filled_by(rng.below(2 << rng.below(10)), _ => objects[rng.below(objects.size)])
  need: Int? = if rng.chance(0.5) { 0 } else { none }
  workers = 1 + rng.below(2 << rng.below(8))
  _ = marker.compact(
    edit workload.heap,
    edit workload.roots,
    workers,
    on_threads,
    pins: pins,
    need: need,
  )
  after_compacting = count_foreseen(edit workload)
  expect after_compacting >= count_foreseen(edit workload)
}
