// Large heaps of several shapes, each of which is hard for a parallel marker in its own way.
import marker { Address, Heap }
import random { Rng }
import ./linking { Linking, link, link_shuffled }

pub type Shape =
  | graph  // Objects refer to others at random, so most references change owner.
  | tree  // A binary tree in the order that it was built, so most references stay in a stripe.
  | array  // One array refers to all the others, in random order.
  | list  // A linked list in order of address, which only one worker can follow at a time.
  | scattered_list  // The same in random order, so nearly every step changes owner.

pub data Workload { heap: Heap, roots: List<Address> }

// Returns a heap of about that many objects, of which about a fifth are garbage. The same arguments
// always give the same heap.
pub fn build(shape: Shape, object_count: Size) -> Workload {
  require object_count > 0

  var heap = Heap.new(u32(7 * object_count + 64)), rng = random.new(1)
  live_count = object_count - object_count / 5
  roots: List<Address> = match shape {
    :graph => build_graph(edit heap, edit rng, object_count)
    :tree => [build_tree(edit heap, edit rng, live_count)]
    :array => {
      var leaves = List.filled_by(live_count, _ => allocate_among_garbage(edit heap, edit rng, 0))
      rng.shuffle(edit leaves)
      array = heap.allocate(u32(live_count))
      for index, leaf in leaves { heap.set_field(array, index, leaf) }
      [array]
    }
    :list | :scattered_list => {
      var nodes = List.filled_by(live_count, _ => allocate_among_garbage(edit heap, edit rng, 1))
      if shape is :scattered_list { rng.shuffle(edit nodes) }
      link(edit heap, nodes)
      [nodes[0]]
    }
  }

  Workload { heap, roots }
}

// Returns a heap that's a third full of nodes, which are shuffled and dealt evenly into lists. The
// roots are the lists' heads, and there's no garbage.
pub fn build_lists(
  node_count: Size,
  list_count: Size,
  linking: Linking = :front_to_back,
) -> Workload {
  require 0 < list_count <= node_count

  var heap = Heap.new(u32(12 * node_count)), rng = random.new(1)
  var nodes = List.filled_by(node_count, _ => heap.allocate(fields: 1, data_words: 1))
  rng.shuffle(edit nodes)
  link(edit heap, nodes, list_count, linking)
  Workload { heap, roots: nodes.first_items(list_count) }
}

// Returns a heap like that with a list of each size. Its nodes are cut into stretches of that many
// neighbors, which are shuffled and linked from front to back.
pub fn build_lists_of(sizes: [Int], stretch_size: Size = 1) -> Workload {
  require stretch_size > 0, sizes.all(size => size > 0)

  var heap = Heap.new(u32(12 * (sizes.sum() + stretch_size))), rng = random.new(1)
  var nodes = List.filled_by(sizes.sum().round_up(stretch_size), _ => {
    heap.allocate(fields: 1, data_words: 1)
  })

  roots = link_shuffled(edit heap, edit nodes, sizes, edit rng, stretch_size)
  Workload { heap, roots }
}

// Returns a heap that's two thirds full of nodes. Every other one is garbage, and the rest are
// shuffled and linked from back to front, so the list has no trail yet.
pub fn build_list_among_garbage(node_count: Size) -> Workload {
  require node_count > 0

  var heap = Heap.new(u32(12 * node_count)), rng = random.new(1)
  var nodes = List.filled_by(node_count, _ => {
    _ = heap.allocate(fields: 1, data_words: 1)
    heap.allocate(fields: 1, data_words: 1)
  })

  roots = link_shuffled(edit heap, edit nodes, [node_count], edit rng, linking: :back_to_front)
  Workload { heap, roots }
}

// Returns a full heap with one list of large nodes, like a log that's kept in chunks. Field 0 leads
// to the next chunk, and those after it to every one of the items, which lie among the chunks.
pub fn build_log(chunk_count: Size, fields: u32, item_count: Size) -> Workload {
  require chunk_count > 0, item_count < fields

  var heap = Heap.new(u32(chunk_count * (fields + 2) + 3 * item_count)), items = List<Address>()
  chunks = List.filled_by(chunk_count, i => {
    chunk = heap.allocate(fields)
    while items.size < ((i + 1) * item_count).ceil_div(chunk_count) {
      items.push(heap.allocate(fields: 0, data_words: 1))
    }

    chunk
  })

  for i, chunk in chunks {
    heap.set_field(chunk, 0, chunks.get(i + 1))
    for k in 1..=item_count { heap.set_field(chunk, k, items[(i + k) % item_count]) }
  }

  Workload { heap, roots: [chunks[0]] }
}

// Returns a heap whose roots share that many fields evenly. The fields refer in turn to a few empty
// objects that lie side by side, like a runtime's nil and its small constants.
pub fn build_crowd(field_count: Size, root_count: Size, target_count: Size) -> Workload {
  require root_count > 0, target_count > 0

  var heap = Heap.new(u32(field_count + 2 * (root_count + target_count)))
  targets = List.filled_by(target_count, _ => heap.allocate(fields: 0))
  roots = List.filled_by(root_count, _ => heap.allocate(u32(field_count / root_count)))
  for root in roots {
    for index in 0..field_count / root_count {
      heap.set_field(root, index, targets[index % target_count])
    }
  }

  Workload { heap, roots }
}

// With two fields to an object on average, chance leaves about a fifth of them out of reach.
fn build_graph(edit heap: Heap, edit rng: Rng, object_count: Size) -> List<Address> {
  objects = List.filled_by(object_count, _ => heap.allocate(u32(rng.below(5)), u32(rng.below(3))))
  for object in objects {
    for index in 0..heap.field_count(object) { heap.set_field(object, index, rng.choice(objects)) }
  }

  copy objects.first_items(100)
}

fn build_tree(edit heap: Heap, edit rng: Rng, size: Size) -> Address {
  decreases size

  node = allocate_among_garbage(edit heap, edit rng, 2)
  left_size = size / 2
  for index, subtree_size in [left_size, size - 1 - left_size] {
    if subtree_size > 0 {
      heap.set_field(node, index, build_tree(edit heap, edit rng, subtree_size))
    }
  }

  node
}

fn allocate_among_garbage(edit heap: Heap, edit rng: Rng, fields: u32) -> Address {
  if rng.below(4) == 0 { _ = heap.allocate(0, u32(rng.below(4))) }
  heap.allocate(fields, u32(rng.below(3)))
}
