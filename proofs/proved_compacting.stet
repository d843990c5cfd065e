// From the claims about the sweep and about rearranging to those about a compacting collection.
part of proved

// Whether these are the extents of the live objects, and of nothing else.
spec fn Problem.has_survivors(self, after: [u64]) -> Bool {
  opaque

  before = @heap.extents.blocks
  after.size == before.size and every word in 0..64 * before.size {
    goes_on(after, word)
      == (goes_on(before, word) and @live.any(object => object == start_of(before, word)))
  }
}

// The workers and the stripes are inside the call, where a proof can't name them.
proof fn sweeping_leaves_survivors(problem: Problem, blocks: [u64]) {
  require problem.is_valid()
  claim every workers: List<Worker> {
    every stripes: Stripes {
      if problem.is_solved_by(workers, stripes)
          and sweep.is_swept(problem.heap.extents.blocks, blocks, stripes, workers) {
        problem.has_survivors(blocks)
      }
    }
  }
}

spec fn Problem.are_sound(self, blocks: [u64]) -> Bool {
  heap.agrees_with_headers(blocks, @heap.words)
    and @heap.words.size < 64 * blocks.size
    and @heap.words.size <= null
    and (every object in @live { is_start(blocks, object) and object + 1 < @heap.words.size })
    and every word in 0..64 * blocks.size {
      not is_start(blocks, word) or (word < @heap.words.size and @live.has(Address(word)))
    }
}

proof fn survivors_are_sound(problem: Problem, blocks: [u64]) {
  require problem.is_valid(), problem.has_survivors(blocks)
  claim problem.are_sound(blocks)

  are_objects(problem)
  before = problem.heap.extents.blocks
  prove every word in 0..64 * blocks.size {
    if goes_on(blocks, word) {
      start_of(blocks, word) == start_of(before, word)
        and start_of(before, word + 1) == start_of(before, word)
    }
  }
}

// What the claims of the calls in `compact` come to.
spec fn Problem.is_moved_by(self, moves: Lookup, pins: [Address], compacted: Heap) -> Bool {
  @are_sound(moves.old_extents().blocks) and match moves.survivors {
    :stayed(objects) => compacted.words == @heap.words and compacted.extents == objects
    :moved(layout) => layout.pins_only_objects()
      and (every object in @live { is_pinned(layout.pinned, object) == pins.has(object) })
      and heap.is_rearranged(layout, @heap.words, compacted.words, compacted.extents.blocks)
  }
}

proof fn moving_keeps_objects(problem: Problem, moves: Lookup, pins: [Address], compacted: Heap) {
  require problem.is_moved_by(moves, pins, compacted)
  claim problem.is_known_to(moves)
  claim problem.is_kept_in(compacted, moves)

  if moves.survivors is :moved(layout) {
    // Saying which object is at each address keeps the search short.
    prove every word in 0..problem.heap.words.size {
      if is_start(layout.survivors.blocks, word) {
        problem.live.any(object => moves.place(object) == layout.place(word))
      }
    } by {
      prove problem.live.has(Address(word))
    }

    prove every object in problem.live {
      is_same_object(object, problem.heap.words, compacted.words, moves)
    }
  } else {
    prove every object in problem.live {
      end_of(problem.heap.words, object) <= problem.heap.words.size
    } by {
      heap.spans_object(
        compacted.extents.blocks,
        problem.heap.words,
        object,
        end_of(problem.heap.words, object) - 1,
      )
    }
  }
}

proof fn field_stays_good(
  problem: Problem,
  moves: Lookup,
  compacted: Heap,
  object: Address,
  index: Int,
) {
  require problem.is_valid(), problem.is_kept_in(compacted, moves), problem.live.has(object)
  require 0 <= moves.place(object) <= null,
    0 <= index < fields_at(compacted.words, Address(moves.place(object))).size

  spec target = fields_at(compacted.words, Address(moves.place(object)))[index]
  spec size = compacted.words.size

  claim target == null
    or (compacted.has(address_of(target, size))
      and (not is_leaf(target, size)
        or fields_at(compacted.words, address_of(target, size)).size == 0))

  are_objects(problem)
  (before, place) = (problem.heap.words, moves.place(object))
  prove is_same_object(object, before, compacted.words, moves)
  prove compacted.words[place + 0] == before[object + 0]
  was = fields_at(before, object)[index]
  prove was == before[object + (2 + index)] and target == compacted.words[place + (2 + index)]
  if was != null {
    child = address_of(was, size)
    prove problem.children(object).has(child)
    prove problem.live.has(child)
    prove is_same_object(child, before, compacted.words, moves)
    prove compacted.words[moves.place(child) + 0] == before[child + 0]
  }
}

proof fn moving_keeps_form(problem: Problem, moves: Lookup, compacted: Heap) {
  require problem.is_valid(), problem.is_kept_in(compacted, moves)
  require heap.agrees_with_headers(compacted.extents.blocks, compacted.words)
  require compacted.words.size < 64 * compacted.extents.blocks.size
  claim is_well_formed(compacted)

  size = compacted.words.size
  prove every address in 0..size {
    not compacted.has(Address(address))
      or every target in fields_at(compacted.words, Address(address)) {
        target == null
          or (compacted.has(address_of(target, size))
            and (not is_leaf(target, size)
              or fields_at(compacted.words, address_of(target, size)).size == 0))
      }
  } by {
    if problem.live.first_where(object => moves.place(object) == address) is some(object) {
      prove every index, target in fields_at(compacted.words, Address(address)) {
        target == null
          or (compacted.has(address_of(target, size))
            and (not is_leaf(target, size)
              or fields_at(compacted.words, address_of(target, size)).size == 0))
      } by {
        field_stays_good(problem, moves, compacted, object, index)
      }
    }
  }
}

// An object ends before the next one starts.
proof fn ends_before(blocks: [u64], words: [u32], low: Int, high: Int) {
  require heap.agrees_with_headers(blocks, words),
    is_start(blocks, low),
    is_start(blocks, high),
    low < high
  claim low + 2 <= end_of(words, low) <= high

  if high < end_of(words, low) { heap.spans_object(blocks, words, low, high) }
}

proof fn ends_packed(layout: Layout, words: [u32], object: Int) {
  require heap.is_layout_of(layout, words), is_start(layout.survivors.blocks, object)
  claim packed_end(layout.survivors.blocks, layout.pinned, end_of(words, object))
    == layout.place(object) + end_of(words, object) - object

  heap.spans_object(layout.survivors.blocks, words, object, end_of(words, object) - 1)
  moves_whole(layout, end_of(words, object) - 1)
}

// Only free words lie between `start` and an object, if no live object ends after `start` first.
proof fn follows_gap(problem: Problem, layout: Layout, start: Int, object: Address) {
  spec blocks = layout.survivors.blocks

  require problem.are_sound(blocks), layout.pins_only_objects(), 0 <= start <= object
  require every other in problem.live {
    other >= object or end_of(problem.heap.words, other) <= start
  }

  claim packed_end(blocks, layout.pinned, object) == packed_end(blocks, layout.pinned, start)

  prove every word in start..Int(object) { not is_used(blocks, word) } by {
    if is_used(blocks, word) { heap.lies_in_object(blocks, problem.heap.words, word) }
  }
}

proof fn follows_previous(problem: Problem, layout: Layout, previous: Address, object: Address) {
  spec (blocks, words) = (layout.survivors.blocks, problem.heap.words)

  require problem.are_sound(blocks), layout.pins_only_objects()
  require problem.live.has(previous), problem.live.has(object), previous < object

  claim layout.place(previous) + end_of(words, previous) - previous <= layout.place(object)
  claim if not problem.live.any(other => previous < other < object) {
    layout.place(previous) + end_of(words, previous) - previous
      == packed_end(blocks, layout.pinned, object)
  }

  ends_before(blocks, words, previous, object)
  ends_packed(layout, words, previous)
  keeps_order(layout, end_of(words, previous) - 1, object)
  if not problem.live.any(other => previous < other < object) {
    prove every other in problem.live {
      other >= object or end_of(words, other) <= end_of(words, previous)
    } by {
      if other < previous { ends_before(blocks, words, other, previous) }
    }

    follows_gap(problem, layout, end_of(words, previous), object)
  }
}

proof fn moving_packs(problem: Problem, moves: Lookup, pins: [Address], compacted: Heap) {
  require problem.is_moved_by(moves, pins, compacted)
  claim problem.keeps_order(moves)
  claim if moves.survivors is :moved(_) { problem.is_packed(moves, pins) }

  prove every low in problem.live {
    every high in problem.live {
      low >= high or problem.new_end(low, moves) <= moves.place(high)
    }
  } by {
    if low < high {
      ends_before(moves.old_extents().blocks, problem.heap.words, low, high)
      if moves.survivors is :moved(layout) { follows_previous(problem, layout, low, high) }
    }
  }

  if moves.survivors is :moved(layout) {
    prove every object in problem.live {
      if not pins.has(object) and problem.live.all(other => other >= object) {
        moves.place(object) == 0
      }
    } by {
      follows_gap(problem, layout, 0, object)
    }

    prove every object in problem.live {
      every previous in problem.live {
        if not pins.has(object)
            and previous < object
            and not problem.live.any(other => previous < other < object) {
          moves.place(object) == problem.new_end(previous, moves)
        }
      }
    } by {
      follows_previous(problem, layout, previous, object)
    }
  }
}

proof fn requests_live_objects(problem: Problem, request: Request) {
  require problem.is_valid_for(request)
  claim every root in request.roots { problem.heap.has(root) and problem.live.has(root) }
  claim every pin in request.pins { problem.heap.has(pin) and problem.live.has(pin) }
}
