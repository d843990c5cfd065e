// Points each survivor's fields at where their targets are about to go. That's most of the work of
// compacting, so it's done on every core, before anything moves.
import parallel
import ./free_lists { Address }
import ./heap { Span, header_size }
import ./layout { Layout }
import ./references { Reference, address_of, null }

// The heap is shared out in pieces of `piece_size` blocks.
pub fn redirect_fields(edit words: [u32], plan: Layout, piece_size: Size = 1024) {
  require piece_size > 0

  (heap_size, piece_words) = (words.size, 64 * piece_size)
  var overhangs = List.filled(heap_size.ceil_div(piece_words), Span { start: 0, end: 0 })
  parallel.each_index(overhangs.size, i => {
    edit piece = words.chunk_up_to(i, piece_words)
    overhangs[i] = redirect_piece(edit piece, i * piece_size, plan, heap_size)
  })

  // These are mostly a few fields each, but a long array is shared out in its turn.
  for overhang in overhangs {
    words[overhang.start..overhang.end].parallel_chunks(piece_words, (_, edit fields) => {
      redirect_slice(edit fields, plan, heap_size)
    })
  }
}

// Each has to be the address of a survivor.
pub fn redirect_addresses(edit objects: [Address], plan: Layout) {
  objects.parallel_each((_, edit object) => { object = plan.destination(object) })
}

// Does the objects that start in a piece. If the last one goes beyond it, returns its fields
// instead.
simd fn redirect_piece(
  edit piece: [u32],
  first_block: Size,
  plan: Layout,
  heap_size: Size,
) -> Span {
  for block in 0..piece.size.ceil_div(64) {
    var starts = plan.survivors.starts_in(first_block + block)
    while starts != 0 {
      object = 64 * block + starts.trailing_zeros()
      starts &= starts - 1
      start = object + header_size
      end = start + piece[object]
      if end > piece.size {
        return Span { start: 64 * first_block + start, end: 64 * first_block + end }
      }

      redirect_each(edit piece[start..end], plan, heap_size)
    }
  }

  Span { start: 0, end: 0 }
}

simd fn redirect_slice(edit fields: [Reference], plan: Layout, heap_size: Size) {
  redirect_each(edit fields, plan, heap_size)
}

inline fn redirect_each(edit fields: [Reference], plan: Layout, heap_size: Size) {
  for edit field in fields {
    if field == null { continue }
    field = references.moved_to(field, plan.destination(address_of(field, heap_size)), heap_size)
  }
}
