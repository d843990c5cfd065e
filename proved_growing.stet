// Claims about growing a heap, in the terms that those about collecting it suppose.
part of proved

// Growing loses nothing, even if the heap passes 2^31 words and so gives up its leaf flags.
pub fn grow(before: Heap, words: Size) -> Heap fails heap.TooLarge {
  spec is_valid = is_well_formed(before)

  claim succeeds == (before.words.size + words < 1 << 32)

  claim if is_valid and succeeds {
    every object: Address {
      result.has(object) == before.has(object)
        and (not before.has(object) or is_unchanged(object, before.words, result.words))
    }
  }

  claim if is_valid and succeeds and has_each_word_once(before) { has_each_word_once(result) }

  // So all that's proved of collecting and compacting holds for the grown heap too.
  claim if is_valid and succeeds { is_well_formed(result) }

  var grown = copy before
  grown.grow(words)
  proof if is_valid {
    prove has_grown(before, grown)
    prove every object: Address {
      if before.has(object) { is_unchanged(object, before.words, grown.words) }
    } by {
      growing_keeps_object(before, grown, object)
    }

    growing_keeps_form(before, grown)
  }

  grown
}

// Whether an object has the same header and data, and its fields are null or lead to the same
// objects as before. What a reference means depends on the size of its heap.
spec fn is_unchanged(object: Address, before: [u32], after: [u32]) -> Bool {
  end = end_of(before, object)
  object + 2 <= end <= before.size <= after.size <= null and every word in Int(object)..end {
    (was, now) = (before[word], after[word])
    if object + 2 <= word < object + 2 + before[object] and was != null {
      now != null
        and address_of(now, after.size) == address_of(was, before.size)
        and (not is_leaf(now, after.size) or is_leaf(was, before.size))
    } else {
      now == was
    }
  }
}

// Whether each word is in one object or one free run, and none of those goes outside the heap.
spec fn has_each_word_once(subject: Heap) -> Bool {
  every word: Int {
    Int(is_used(subject.extents.blocks, word)) + subject.free.times_listed(word)
      == Int(0 <= word < subject.words.size)
  }
}
