// From what growing does to each word to what it does to each object.
part of proved

// What the claims of the calls in `Heap.grow` come to.
spec fn has_grown(before: Heap, after: Heap) -> Bool {
  (size, blocks) = (before.words.size, before.extents.blocks)
  size <= after.words.size <= null
    and (every word: Int { goes_on(after.extents.blocks, word) == goes_on(blocks, word) })
    and every word, was in before.words {
      after.words[word]
        == if size <= 1 << 31 < after.words.size
            and is_field(word, blocks, before.words)
            and was != null {
              address_of(was, size)
            } else {
              was
            }
    }
}

proof fn growing_keeps_object(before: Heap, after: Heap, object: Address) {
  require is_well_formed(before), has_grown(before, after), before.has(object)
  claim is_unchanged(object, before.words, after.words)

  heap.spans_object(before.extents.blocks, before.words, object, end_of(before.words, object) - 1)
}

proof fn growing_keeps_form(before: Heap, after: Heap) {
  require is_well_formed(before), heap.agrees_with_headers(after.extents.blocks, after.words)
  require before.words.size <= after.words.size <= null
  require after.words.size < 64 * after.extents.blocks.size
  require every object: Address {
    after.has(object) == before.has(object)
      and (not before.has(object) or is_unchanged(object, before.words, after.words))
  }

  claim is_well_formed(after)
}
