// Links nodes into lists, for the benchmarks and the tests. A node's field 0 leads to the next.
import marker { Address, Heap }
import random { Rng }

// The order of the stores. A list that's linked from back to front has no trail until it's
// collected.
pub type Linking = front_to_back | back_to_front

// Deals the nodes out to that many lists, so the first ones are the heads.
pub fn link(
  edit heap: Heap,
  nodes: [Address],
  list_count: Size = 1,
  linking: Linking = :front_to_back,
) {
  for step in list_count..nodes.size {
    i = if linking is :front_to_back { step } else { nodes.size - 1 - (step - list_count) }
    heap.set_field(nodes[i - list_count], 0, nodes[i])
  }
}

// Shuffles the nodes, cuts a list of each size from them in their new order, and returns the heads.
// Each stretch of that many neighbors stays together.
pub fn link_shuffled(
  edit heap: Heap,
  edit nodes: List<Address>,
  sizes: [Int],
  edit rng: Rng,
  stretch_size: Size = 1,
  linking: Linking = :front_to_back,
) -> List<Address> {
  require stretch_size > 0, sizes.all(size => size > 0)

  if stretch_size == 1 {
    rng.shuffle(edit nodes)
  } else {
    var stretches = nodes.chunks(stretch_size).map(stretch => stretch.list())
    rng.shuffle(edit stretches)
    nodes = stretches.flatten()
  }

  var heads = List<Address>(), start = 0
  for size in sizes {
    heads.push(nodes[start])
    link(edit heap, nodes[start..start + size], linking: linking)
    start += size
  }

  heads
}
