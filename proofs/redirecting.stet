// Why each field is redirected once: first in a piece, and then in the heap.
part of redirecting

spec fn has_word(span: Span, word: Int) -> Bool { span.start <= word < span.end }

// Whether a word is a field of an object that starts from `start` up to `end`.
spec fn is_due(word: Int, start: Int, end: Int, layout: Layout, original: [u32]) -> Bool {
  is_field(word, layout.survivors.blocks, original)
    and start <= start_of(layout.survivors.blocks, word) < end
}

spec fn holds(value: u32, word: Int, is_done: Bool, layout: Layout, original: [u32]) -> Bool {
  0 <= word < original.size <= null
    and value
      == if is_done { redirected(original[word], layout, original.size) } else { original[word] }
}

spec fn is_piece_of(original: [u32], base: Int, piece: [u32], layout: Layout) -> Bool {
  agrees_with_headers(layout.survivors.blocks, original)
    and 0 <= base <= base + piece.size <= original.size <= null
    and piece == original[base..base + piece.size]
}

// Whether the piece's objects that start below `end` lie inside it, and just theirs are redirected.
spec fn is_done_below(end: Int, base: Int, layout: Layout, original: [u32], piece: [u32]) -> Bool {
  (every word in base..base + piece.size {
    holds(piece[word - base], word, is_due(word, base, end, layout, original), layout, original)
  })
    and every word in base + piece.size..original.size {
      not is_due(word, base, end, layout, original)
    }
}

// Whether each field of the piece's objects is either redirected or in the overhang.
spec fn is_piece_done(
  base: Int,
  overhang: Span,
  layout: Layout,
  original: [u32],
  piece: [u32],
) -> Bool {
  end = base + piece.size
  (every word in 0..original.size {
    if is_due(word, base, end, layout, original) {
      word < end or has_word(overhang, word)
    } else {
      not has_word(overhang, word)
    }
  })
    and every word in base..end {
      is_done = is_due(word, base, end, layout, original) and not has_word(overhang, word)
      holds(piece[word - base], word, is_done, layout, original)
    }
}

// Whether each field of the objects below `end` is either redirected or in one of the overhangs.
spec fn is_done_but_for(
  overhangs: [Span],
  end: Int,
  layout: Layout,
  original: [u32],
  words: [u32],
) -> Bool {
  words.size == original.size and every word in 0..words.size {
    waits = overhangs.count(overhang => has_word(overhang, word))
    due = is_due(word, 0, end, layout, original)
    waits <= Int(due)
      and holds(words[word], word, due and waits == 0, layout, original)
      and (word < end or waits == Int(due))
  }
}

proof fn skips_to(start: Int, end: Int, base: Int, layout: Layout, original: [u32], piece: [u32]) {
  require start <= end, is_done_below(start, base, layout, original, piece)
  require every word in start..end { not is_start(layout.survivors.blocks, word) }
  claim is_done_below(end, base, layout, original, piece)
}

proof fn leaves_overhang(
  object: Int,
  overhang: Span,
  base: Int,
  layout: Layout,
  original: [u32],
  piece: [u32],
) {
  require agrees_with_headers(layout.survivors.blocks, original),
    is_start(layout.survivors.blocks, object)
  require 0 <= base <= object < base + piece.size <= original.size
  require is_done_below(object, base, layout, original, piece)
  require overhang.start == object + header_size, overhang.end == overhang.start + original[object]
  require overhang.end > base + piece.size
  claim is_piece_done(base, overhang, layout, original, piece)

  owns_fields(object, layout.survivors.blocks, original)
}
