// Rebuilds the free lists from the gaps between objects. That needs only the objects' extents, so
// the lists can't depend on who marked what.
import parallel
import ./extents { Extents }
import ./free_lists { Address, FreeLists, Run, class_count }

// This many pieces are searched at once, and their gaps are listed while they're still in cache.
const wave_size = 128

// The gaps that start in a piece of the heap, by class and then by address.
type Gaps { runs: List<Run>, class_starts: [u32; class_count + 1] }

// Replaces the lists' runs with the gaps, in order of address. The heap is searched on several
// threads, in pieces of `piece_size` blocks.
pub fn rebuild(edit free: FreeLists, used: Extents, heap_size: u32, piece_size: Size = 1024) {
  require piece_size > 0

  piece_count = used.blocks.size.ceil_div(piece_size)
  free.rebuild((edit by_class) => {
    for first in 0..piece_count by wave_size {
      wave = parallel.filled_by(min(wave_size, piece_count - first), i => {
        start = (first + i) * piece_size
        find_gaps(used, heap_size, start, end: min(start + piece_size, used.blocks.size))
      })

      by_class.parallel_each((class, edit runs) => {
        for gaps in wave {
          runs.extend(gaps.runs[gaps.class_starts[class]..gaps.class_starts[class + 1]])
        }
      })
    }
  })
}

// Returns what `rebuild` would leave. It's for claims, which can't call a function that edits. To
// a proof, the result is none if the call wouldn't return.
pub fn rebuilt(free: FreeLists, used: Extents, heap_size: u32) -> FreeLists? {
  var lists = copy free
  rebuild(edit lists, used, heap_size)
  lists
}

// Returns the gaps that start in the blocks from `start` up to `end`.
fn find_gaps(used: Extents, heap_size: u32, start: Size, end: Size) -> Gaps {
  var edges = find_edges(used, start, end)

  // A gap that came in from an earlier piece is that piece's, and one that goes on is this one's.
  first = Int(starts_in_gap(used, start) and not edges.is_empty())
  if (edges.size - first) % 2 == 1 { edges.push(next_object(used, end) else heap_size) }
  if edges.last_items(2) == [heap_size, heap_size] { edges.truncate(edges.size - 2) }
  sort_by_class(edges[min(first, edges.size)..])
}

fn starts_in_gap(used: Extents, block: Size) -> Bool {
  block > 0 and used.used(block - 1) >> 63 == 0
}

// Returns each address in some blocks at which a gap starts or ends.
fn find_edges(used: Extents, start: Size, end: Size) -> List<Address> {
  var was_used = u64(not starts_in_gap(used, start)), total = 0
  changes = List.filled_by(end - start, i => {
    is_used = used.used(start + i)
    changed = is_used ^ (is_used <<% 1 | was_used)
    was_used = is_used >> 63
    total += changed.count_ones()
    changed
  })

  if total == 0 { return [] }

  // Nothing predicts how many edges a block has, so this writes eight at a time, and the next block
  // writes over any that are spare.
  var edges = List<Address>.filled(total + 8, 0), count = 0
  for i, changed in changes {
    var remaining = changed, at = count
    count += changed.count_ones()
    loop {
      for edit edge in edges[at..at + 8] {
        edge = u32.wrap(64 * (start + i) + remaining.trailing_zeros())
        remaining &= remaining -% 1
      }

      at += 8
      if remaining == 0 { break }
    }
  }

  edges.truncate(total)
  edges
}

// Returns the first object in or after a block that starts in a gap or with an object.
fn next_object(used: Extents, block: Size) -> Address? {
  found = block + try used.blocks[block..].find_where(bits => bits != 0)
  Address(64 * found + used.blocks[found].trailing_zeros())
}

// Takes the start and the end of each gap, and does a counting sort.
fn sort_by_class(edges: [Address]) -> Gaps {
  var class_starts = [u32(0); class_count + 1]
  for i in 0..edges.size / 2 {
    class_starts[free_lists.size_class(edges[2 * i + 1] - edges[2 * i]) + 1] += 1
  }

  for class in 0..class_count { class_starts[class + 1] += class_starts[class] }

  var runs = List.filled(edges.size / 2, Run { start: 0, size: 0 }), next = copy class_starts
  for i in 0..runs.size {
    run = Run { start: edges[2 * i], size: edges[2 * i + 1] - edges[2 * i] }
    class = free_lists.size_class(run.size)
    runs[next[class]] = run
    next[class] += 1
  }

  Gaps { runs, class_starts }
}
