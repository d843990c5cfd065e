// What follows from the extents agreeing with the headers.
part of heap

// An object has all the words that its header says it has.
pub proof fn spans_object(blocks: [u64], words: [u32], object: Int, word: Int) {
  require agrees_with_headers(blocks, words), is_start(blocks, object)
  require object <= word < end_of(words, object)
  decreases word
  claim word < words.size and start_of(blocks, word) == object and is_used(blocks, word)
  claim goes_on(blocks, word) == (word + 1 < end_of(words, object))

  if word > object { spans_object(blocks, words, object, word - 1) }
}

// And it has no others.
pub proof fn lies_in_object(blocks: [u64], words: [u32], word: Int) {
  require agrees_with_headers(blocks, words), is_used(blocks, word)
  claim is_start(blocks, start_of(blocks, word)) and word < end_of(words, start_of(blocks, word))

  prove goes_on(blocks, start_of(blocks, word))

  if goes_on(blocks, word - 2) and goes_on(blocks, word - 1) {
    prove start_of(blocks, word - 2) == start_of(blocks, word)
  }
}
