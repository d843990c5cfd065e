// Takes the leaf flags off a heap's fields, so that it can grow past 2^31 words. There a flag would
// be read as part of an address.
import ./extents { Extents, are_left, finds_start, start_of }
import ./heap { agrees_with_headers, fields_of, is_field, owns_fields }
import ./references { Reference, address_of, null }

// Whether the fields of the objects below `end` are plain addresses, and no other word has changed.
pub spec fn is_unflagged(end: Int, blocks: [u64], before: [u32], after: [u32]) -> Bool {
  before.size <= null and after.size == before.size and every word, value in before {
    after[word]
      == if is_field(word, blocks, before) and start_of(blocks, word) < end and value != null {
        address_of(value, before.size)
      } else {
        value
      }
  }
}

// Garbage is done too, since the caller can still reach it until the next collection.
pub fn drop_flags(edit words: [u32], objects: Extents) {
  spec is_valid = words.size <= null and agrees_with_headers(objects.blocks, old words)

  claim if is_valid {
    is_unflagged(64 * objects.blocks.size, objects.blocks, old words, words)
  }

  heap_size = words.size
  for block in 0..objects.blocks.size {
    invariant if is_valid { is_unflagged(64 * block, objects.blocks, old words, words) }

    var starts = objects.starts_in(block)
    spec var done = 0
    while starts != 0 {
      invariant 0 <= done <= 64 and are_left(starts, objects.blocks, 64 * block, done)
      invariant if is_valid {
        is_unflagged(64 * block + done, objects.blocks, old words, words)
      }

      object = u32(64 * block + starts.trailing_zeros())
      proof finds_start(starts, objects.blocks, 64 * block, done)
      proof if is_valid { owns_fields(object, objects.blocks, old words) }
      spec done = starts.trailing_zeros() + 1
      starts &= starts - 1
      fields = fields_of(words, object)
      unflag_each(edit words[fields.start..fields.end], heap_size)
    }
  }
}

inline fn unflag_each(edit fields: [Reference], heap_size: Size) {
  claim every i, was in old fields {
    fields[i] == if was == null { null } else { address_of(was, heap_size) }
  }

  for edit field in fields {
    if field != null { field = address_of(field, heap_size) }
  }
}
