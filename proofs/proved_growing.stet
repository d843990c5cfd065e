// From what growing does to each word to what it does to each object.
part of proved

// What the claims of the calls in `Heap.grow` come to.
spec fn has_grown(before: Heap, after: Heap) -> Bool {
  (size, blocks) = (before.words.size, before.extents.blocks)
  size <= after.words.size <= null
    and (every word: Int { goes_on(after.extents.blocks, word) == goes_on(blocks, word) })
    and every word, was in before.words {
      after.words[word]
        == if size <= 1 << 31 < after.words.size
            and is_field(word, blocks, before.words)
            and was != null {
              address_of(was, size)
            } else {
              was
            }
    }
}

proof fn starts_alike(one: [u64], other: [u64], word: Int) {
  spec (first, second) = (start_of(one, word), start_of(other, word))

  require goes_on(one, first - 1) == goes_on(other, first - 1)
  require goes_on(one, second - 1) == goes_on(other, second - 1)

  claim first == second
}

proof fn growing_keeps_headers(before: Heap, after: Heap) {
  require is_well_formed(before), has_grown(before, after)
  claim heap.agrees_with_headers(after.extents.blocks, after.words)

  prove every word in 0..64 * after.extents.blocks.size {
    if goes_on(after.extents.blocks, word) {
      object = start_of(before.extents.blocks, word)
      start_of(after.extents.blocks, word) == object
        and after.words[object] == before.words[object]
        and after.words[object + 1] == before.words[object + 1]
    }
  } by {
    starts_alike(before.extents.blocks, after.extents.blocks, word)
    redirecting.owns_fields(
      start_of(before.extents.blocks, word),
      before.extents.blocks,
      before.words,
    )
  }
}

proof fn growing_keeps_object(before: Heap, after: Heap, object: Address) {
  require is_well_formed(before), has_grown(before, after), before.has(object)
  claim is_unchanged(object, before.words, after.words)

  (blocks, size) = (before.extents.blocks, before.words.size)
  heap.spans_object(blocks, before.words, object, end_of(before.words, object) - 1)
  prove every word in Int(object)..end_of(before.words, object) {
    start_of(blocks, word) == object
  } by {
    heap.spans_object(blocks, before.words, object, word)
  }

  prove every word in object + 2..object + 2 + before.words[object] {
    before.words[word] == null or address_of(before.words[word], size) < size - 1
  } by {
    prove before.words[word] == fields_at(before.words, object)[word - object - 2]
  }
}

proof fn growing_keeps_form(before: Heap, after: Heap) {
  require is_well_formed(before), heap.agrees_with_headers(after.extents.blocks, after.words)
  require before.words.size <= after.words.size <= null
  require every object: Address {
    after.has(object) == before.has(object)
      and (not before.has(object) or is_unchanged(object, before.words, after.words))
  }

  claim is_well_formed(after)
}
