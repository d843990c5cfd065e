// A made-up program's use of its heap. It builds its structures a little of each at a time, so they
// end up mixed together, and it makes the same calls on every run.
import marker { Address, Heap, Lookup }
import random { Rng }

const tree_count = 12
const graph_root_count = 3000

// `fill` goes round the structures this many times.
const fill_steps = 100_000

pub type Program {
  pub heap: Heap,
  rng: Rng,
  table: Address,
  empty_buckets: List<u32>,
  trees: List<Tree>,
  tree_size: Int,
  graph: List<Address> = [],
  graph_size: Int,
  queue: Address,  // Its fields are the first node and the last.
  queued: Int = 0,
  queue_size: Int,
}

// A binary tree, which is built from the top. `to_build` has each missing subtree's place and size.
type Tree { holder: Address, to_build: List<(Address, Int, Int)> }

// With 30 million objects, the heap has 200 million words and the table 4 million buckets.
pub fn Program.new(object_count: Int) -> Program {
  var heap = Heap.new(u32(object_count * 20 / 3 + 1000))
  bucket_count = object_count * 2 / 15
  tree_size = object_count / 5 / tree_count
  table = heap.allocate(u32(bucket_count))
  queue = heap.allocate(2)
  trees = List.filled_by(tree_count, _ => {
    holder = heap.allocate(1)
    Tree { holder, to_build: [(holder, 0, tree_size)] }
  })

  var rng = random.new(1), empty_buckets = List.filled_by(bucket_count, bucket => u32(bucket))
  rng.shuffle(edit empty_buckets)
  Program {
    heap,
    rng,
    table,
    empty_buckets,
    trees,
    tree_size,
    graph_size: object_count * 9 / 50,
    queue,
    queue_size: object_count / 30,
  }
}

// Brings each structure up to its full size.
pub fn Program.fill(edit self) {
  @graph.retain(node => @heap.has(node))
  old_nodes = @graph.size
  new_nodes = @graph_size - old_nodes
  buckets = @empty_buckets.take()
  tree_nodes = @trees.sum(tree => tree.to_build.sum(part => part.2))
  queue_nodes = @queue_size - @queued
  var tree = 0
  for step in 0..fill_steps {
    for i in share(buckets.size, step)..share(buckets.size, step + 1) { @add_chain(buckets[i]) }
    for _ in share(new_nodes, step)..share(new_nodes, step + 1) { @add_graph_node() }
    for _ in share(queue_nodes, step)..share(queue_nodes, step + 1) { @enqueue() }
    for _ in share(tree_nodes, step)..share(tree_nodes, step + 1) {
      while @trees[tree].to_build.is_empty() { tree += 1 }
      @add_tree_node(tree)
    }
  }

  // Every new node's fields are set, and half of the old ones'. Chance leaves the rest to die.
  for i, node in @graph {
    if i < old_nodes and i % 2 == 0 { continue }
    for index in 0..@heap.field_count(node) {
      @heap.set_field(node, index, @graph[@rng.below(@graph.size)])
    }
  }
}

// Lets go of a third of the buckets, the trees and the queue, and returns the roots.
pub fn Program.drop_a_third(edit self) -> List<Address> {
  for bucket in 0..@heap.field_count(@table) {
    if @rng.below(3) > 0 { continue }
    @heap.set_field(@table, bucket, none)
    @empty_buckets.push(u32(bucket))
  }

  @rng.shuffle(edit @empty_buckets)
  @rng.shuffle(edit @trees)
  for edit tree in @trees[..tree_count / 3] {
    @heap.set_field(tree.holder, 0, none)
    tree.to_build = [(tree.holder, 0, @tree_size)]
  }

  for _ in 0..@queue_size / 3 { @dequeue() }
  graph_roots = List.filled_by(graph_root_count, _ => @graph[@rng.below(@graph.size)])
  @trees.map(tree => tree.holder) + [@table, @queue] + graph_roots
}

// Brings the addresses that it keeps up to date, after a compacting collection.
pub fn Program.follow_moves(edit self, lookup: Lookup) {
  @graph = @graph.filter_map(node => lookup.new_address(node))
  @table = follow_root(@table, lookup)
  @queue = follow_root(@queue, lookup)
  for edit tree in @trees {
    tree.holder = follow_root(tree.holder, lookup)
    for edit part in tree.to_build { part.0 = follow_root(part.0, lookup) }
  }
}

fn follow_root(root: Address, lookup: Lookup) -> Address {
  lookup.new_address(root) else panic("a root survives")
}

// A hash of the free lists, which depends on the address of every survivor.
pub fn Program.checksum(self) -> u64 {
  var hash: u64 = 0
  for runs in @heap.free_lists() {
    for run in runs {
      hash = hash *% 0x100_0000_01b3 +% (u64(run.start) << 32 | u64(run.size))
    }
  }

  hash
}

// Returns how much of `total` is done before a step of `fill`.
fn share(total: Int, step: Int) -> Int { total * step / fill_steps }

// Returns a number below `limit`, which is more often small than large.
fn Program.smallish(edit self, limit: Int) -> u32 { u32(min(@rng.below(limit), @rng.below(limit))) }

fn Program.add_chain(edit self, bucket: u32) {
  var next: Address? = none
  for _ in 0..=@smallish(5) {
    entry = @heap.allocate(fields: 2, data_words: 1)
    value = @heap.allocate(fields: 0, data_words: @smallish(13))
    @heap.set_data_word(entry, 0, bucket)
    @heap.set_field(entry, 0, next)
    @heap.set_field(entry, 1, value)
    next = entry
  }

  @heap.set_field(@table, bucket, next)
}

fn Program.add_graph_node(edit self) {
  @graph.push(@heap.allocate(fields: u32(@rng.below(5)), data_words: @smallish(13)))
}

fn Program.add_tree_node(edit self, tree: Int) {
  (parent, index, size) = @trees[tree].to_build.pop() else panic("the tree isn't finished")
  node = @heap.allocate(fields: 2, data_words: @smallish(5))
  @heap.set_field(parent, index, node)
  for side, part in [size / 2, size - 1 - size / 2] {
    if part > 0 { @trees[tree].to_build.push((node, side, part)) }
  }
}

fn Program.enqueue(edit self) {
  node = @heap.allocate(fields: 1, data_words: @smallish(13))
  @heap.set_field(@heap.field(@queue, 1) else @queue, 0, node)
  @heap.set_field(@queue, 1, node)
  @queued += 1
}

fn Program.dequeue(edit self) {
  first = @heap.field(@queue, 0) else panic("the queue is never emptied")
  @heap.set_field(@queue, 0, @heap.field(first, 0))
  @queued -= 1
}
