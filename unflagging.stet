// Takes the leaf flags off a heap's fields, so that it can grow past 2^31 words. There a flag would
// be read as part of an address.
import ./extents { Extents }
import ./heap { fields_of }
import ./references { address_of, null }

// Garbage is done too, since the caller can still reach it until the next collection.
pub fn drop_flags(edit words: [u32], objects: Extents) {
  for block in 0..objects.blocks.size {
    var starts = objects.starts_in(block)
    while starts != 0 {
      fields = fields_of(words, u32(64 * block + starts.trailing_zeros()))
      starts &= starts - 1
      heap_size = words.size
      for edit field in words[fields.start..fields.end] {
        if field != null { field = address_of(field, heap_size) }
      }
    }
  }
}
