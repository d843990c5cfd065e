// What follows from the extents agreeing with the headers.
part of heap

// An object has all the words that its header says it has.
pub proof fn spans_object(blocks: [u64], words: [u32], object: Int, word: Int) {
  require agrees_with_headers(blocks, words), is_start(blocks, object)
  require object <= word < end_of(words, object)
  decreases word
  claim word < words.size and start_of(blocks, word) == object and is_used(blocks, word)
  claim goes_on(blocks, word) == (word + 1 < end_of(words, object))

  if word > object { spans_object(blocks, words, object, word - 1) }
}

// And it has no others.
pub proof fn lies_in_object(blocks: [u64], words: [u32], word: Int) {
  require agrees_with_headers(blocks, words), is_used(blocks, word)
  claim is_start(blocks, start_of(blocks, word)) and word < end_of(words, start_of(blocks, word))
}

// An object's fields are the words that its header says, and no other object starts among them.
pub proof fn owns_fields(object: Int, blocks: [u64], words: [u32]) {
  require agrees_with_headers(blocks, words), is_start(blocks, object)
  claim object + 1 < words.size and not is_field(object, blocks, words)
  claim every word in object..object + header_size + words[object] {
    start_of(blocks, word) == object
  }
}

// Whether `before` was redirected to make `between`, and that slid to make `after`.
spec fn has_moved(
  layout: Layout,
  before: [u32],
  between: [u32],
  after: [u32],
  blocks: [u64],
) -> Bool {
  is_layout_of(layout, before)
    and redirecting.is_redirected(layout, before, between)
    and sliding.has_slid(64 * layout.survivors.blocks.size, layout, between, after, blocks)
}

proof fn moves_word(
  layout: Layout,
  before: [u32],
  between: [u32],
  after: [u32],
  blocks: [u64],
  object: Int,
  offset: Int,
) {
  require has_moved(layout, before, between, after, blocks),
    is_start(layout.survivors.blocks, object)
  require 0 <= offset < end_of(before, object) - object

  spec (word, place) = (object + offset, layout.place(object) + offset)

  claim word < before.size and 0 <= place <= word and layout.place(word) == place
  claim after[place]
    == if header_size <= offset < header_size + before[object] {
      redirecting.redirected(before[word], layout, before.size)
    } else {
      before[word]
    }

  spans_object(layout.survivors.blocks, before, object, word)
  moves_whole(layout, word)
}

proof fn moves_object(
  layout: Layout,
  before: [u32],
  between: [u32],
  after: [u32],
  blocks: [u64],
  object: Int,
) {
  require has_moved(layout, before, between, after, blocks),
    is_start(layout.survivors.blocks, object)
  claim is_start(blocks, layout.place(object)) and is_copied(object, layout, before, after)

  size = end_of(before, object) - object
  moves_word(layout, before, between, after, blocks, object, size - 1)
  prove every offset in 0..size {
    after[layout.place(object) + offset]
      == if header_size <= offset < header_size + before[object] {
        redirecting.redirected(before[object + offset], layout, before.size)
      } else {
        before[object + offset]
      }
  } by {
    moves_word(layout, before, between, after, blocks, object, offset)
  }

  // Only the word before it could go on into it.
  prove every word in 0..64 * layout.survivors.blocks.size {
    not goes_on(layout.survivors.blocks, word) or layout.place(word) != layout.place(object) - 1
  } by {
    if word + 1 < object { keeps_order(layout, word + 1, object) }
    if word > object { keeps_order(layout, object, word) }
  }
}

proof fn rearranges(layout: Layout, before: [u32], between: [u32], after: [u32], blocks: [u64]) {
  require has_moved(layout, before, between, after, blocks), blocks.size == before.size / 64 + 1
  claim is_rearranged(layout, before, after, blocks) and has_extents_of(layout, blocks, before.size)

  old_blocks = layout.survivors.blocks
  prove every object in 0..before.size {
    if is_start(old_blocks, object) {
      is_start(blocks, layout.place(object)) and is_copied(object, layout, before, after)
    }
  } by {
    moves_object(layout, before, between, after, blocks, object)
  }

  prove every word in 0..64 * old_blocks.size {
    if goes_on(old_blocks, word) {
      (place, object) = (layout.place(word), start_of(old_blocks, word))
      is_start(old_blocks, object)
        and 0 <= object < before.size
        and start_of(blocks, place) == layout.place(object)
        and place + 1 < after.size
        and goes_on(blocks, place + 1) == (place + 2 < end_of(after, layout.place(object)))
    }
  } by {
    object = start_of(old_blocks, word)
    moves_word(layout, before, between, after, blocks, object, word + 1 - object)
  }
}
