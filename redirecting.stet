// Points each survivor's fields at where their targets are about to go. That's most of the work of
// compacting, so it's done on every core, before anything moves.
part proofs/redirecting

import parallel
import ./extents { are_left, finds_start, is_start, start_of }
import ./free_lists { Address }
import ./heap { Span, agrees_with_headers, header_size, is_field, owns_fields }
import ./layout { Layout }
import ./references { Reference, address_of, null }

// A null stays null, and any other reference keeps its flag.
pub spec fn redirected(field: Reference, layout: Layout, heap_size: Size) -> Int {
  target = address_of(field, heap_size)
  if field == null { null } else { layout.place(target) + field - target }
}

// Whether every field has been redirected, once, and no other word has changed.
pub spec fn is_redirected(layout: Layout, before: [u32], after: [u32]) -> Bool {
  before.size <= null and after.size == before.size and every word, value in before {
    after[word]
      == if is_field(word, layout.survivors.blocks, before) {
        redirected(value, layout, before.size)
      } else {
        value
      }
  }
}

// The heap is shared out in pieces of `piece_size` blocks.
pub fn redirect_fields(edit words: [u32], layout: Layout, piece_size: Size = 1024) {
  spec is_valid = words.size <= null and agrees_with_headers(layout.survivors.blocks, old words)

  require piece_size > 0
  claim if is_valid { is_redirected(layout, old words, words) }

  (heap_size, piece_words) = (words.size, 64 * piece_size)
  original = snapshot(words)
  var overhangs = List.filled(heap_size.ceil_div(piece_words), Span { start: 0, end: 0 })
  parallel.each_index(overhangs.size, i => {
    invariant if is_valid {
      is_done_but_for(overhangs[..i], i * piece_words, layout, original, words)
    }

    edit piece = words.chunk_up_to(i, piece_words)
    overhangs[i] = redirect_piece(edit piece, i * piece_size, layout, heap_size, original)
  })

  // These are mostly a few fields each, but a long array is shared out in its turn.
  for _done, overhang in overhangs {
    invariant if is_valid {
      is_done_but_for(overhangs[_done..], heap_size, layout, original, words)
    }

    redirect_long(edit words[overhang.start..overhang.end], layout, heap_size, piece_words)
  }
}

// A piece's claims are about the whole heap as it was. This takes no time or room.
fn snapshot(words: [u32]) -> ProofOnly<List<u32>> { proof_only(words.list()) }

fn redirect_long(edit fields: [Reference], layout: Layout, heap_size: Size, chunk_size: Size) {
  require chunk_size > 0
  claim every i, field in fields { field == redirected((old fields)[i], layout, heap_size) }

  fields.parallel_chunks(
    chunk_size,
    (_, edit chunk) => redirect_slice(edit chunk, layout, heap_size),
  )
}

// Each has to be the address of a survivor.
pub fn redirect_addresses(edit objects: [Address], layout: Layout) {
  claim every i, object in objects { object == layout.place((old objects)[i]) }

  objects.parallel_each((_, edit object) => { object = layout.destination(object) })
}

// Does the objects that start in a piece. If the last one goes beyond it, returns its fields
// instead.
simd fn redirect_piece(
  edit piece: [u32],
  first_block: Size,
  layout: Layout,
  heap_size: Size,
  original: ProofOnly<List<u32>>,
) -> Span {
  spec base = 64 * first_block
  spec is_valid = is_piece_of(original, base, old piece, layout) and heap_size == original.size

  claim if is_valid { is_piece_done(base, result, layout, original, piece) }

  for block in 0..piece.size.ceil_div(64) {
    invariant if is_valid {
      is_done_below(base + 64 * block, base, layout, original, piece)
    }

    var starts = layout.survivors.starts_in(first_block + block)
    spec var done = 0
    while starts != 0 {
      invariant 0 <= done <= 64
        and are_left(starts, layout.survivors.blocks, base + 64 * block, done)
      invariant if is_valid {
        is_done_below(base + 64 * block + done, base, layout, original, piece)
      }

      object = 64 * block + starts.trailing_zeros()
      proof finds_start(starts, layout.survivors.blocks, base + 64 * block, done)
      proof if is_valid {
        skips_to(base + 64 * block + done, base + object, base, layout, original, piece)
      }

      spec done = starts.trailing_zeros() + 1
      starts &= starts - 1
      start = object + header_size
      end = start + piece[object]
      proof if is_valid {
        owns_fields(base + object, layout.survivors.blocks, original)
      }

      if end > piece.size {
        overhang = Span { start: 64 * first_block + start, end: 64 * first_block + end }
        proof if is_valid {
          leaves_overhang(base + object, overhang, base, layout, original, piece)
        }

        return overhang
      }

      redirect_each(edit piece[start..end], layout, heap_size)
    }
  }

  Span { start: 0, end: 0 }
}

simd fn redirect_slice(edit fields: [Reference], layout: Layout, heap_size: Size) {
  claim every i, field in fields { field == redirected((old fields)[i], layout, heap_size) }

  redirect_each(edit fields, layout, heap_size)
}

inline fn redirect_each(edit fields: [Reference], layout: Layout, heap_size: Size) {
  claim every i, field in fields { field == redirected((old fields)[i], layout, heap_size) }

  for edit field in fields {
    if field == null { continue }
    field = references.moved_to(field, layout.destination(address_of(field, heap_size)), heap_size)
  }
}
