// Claims about a whole compacting collection, which is run in the same way as a plain one.
part of proved

pub data Request { roots: List<Address>, pins: List<Address>, need: Int? }
pub data Outcome { heap: Heap, roots: List<Address>, lookup: Lookup }

// The claims below suppose this. The problem's roots are the request's, and then its pins.
pub spec fn Problem.is_valid_for(self, request: Request) -> Bool {
  @is_valid() and @roots == request.roots + request.pins
}

// Compacting changes nothing but addresses.
pub fn Problem.compact(self, request: Request, plan: Plan) -> Outcome fails heap.BadAccess {
  spec is_valid = @is_valid_for(request)

  claim if is_valid { succeeds }

  // The lookup knows just the live objects. They're all there, whole, and nothing else is.
  claim if is_valid and succeeds { @is_known_to(result.lookup) }
  claim if is_valid and succeeds { @is_kept_in(result.heap, result.lookup) }

  // The roots follow their objects, and the pins stay.
  claim if is_valid and succeeds {
    result.roots.size == request.roots.size
      and (every i, root in request.roots { result.roots[i] == result.lookup.place(root) })
      and every pin in request.pins { result.lookup.place(pin) == pin }
  }

  claim if is_valid and succeeds { @keeps_order(result.lookup) }
  claim if is_valid and succeeds and request.need is none {
    @is_packed(result.lookup, request.pins)
  }

  // So all of these claims hold for the next collection too.
  claim if is_valid and succeeds { is_well_formed(result.heap) }

  claim if is_valid and succeeds { @comes_from_survivors(result, request) }

  proof if is_valid { requests_live_objects(self, request) }
  var compacted = copy @heap, roots = copy request.roots
  done = marker.compact(
    edit compacted,
    edit roots,
    plan.workers,
    (take start, job) => @schedule(start, job, plan.steps),
    plan.tuning,
    request.pins,
    request.need,
  )
  proof if is_valid {
    are_objects(self)
    sweeping_leaves_survivors(self, done.lookup.old_extents().blocks)
    prove @has_survivors(done.lookup.old_extents().blocks)
    survivors_are_sound(self, done.lookup.old_extents().blocks)
    prove if done.lookup.survivors is :moved(layout) { heap.is_layout_of(layout, @heap.words) }
    prove @is_moved_by(done.lookup, request.pins, compacted)
    moving_keeps_objects(self, done.lookup, request.pins, compacted)
    moving_keeps_form(self, done.lookup, compacted)
    moving_packs(self, done.lookup, request.pins, compacted)
  }

  Outcome { heap: compacted, roots, lookup: done.lookup }
}

// `Lookup.new_address` claims to answer by these extents, and by `place`.
spec fn Problem.is_known_to(self, moves: Lookup) -> Bool {
  every object: Address { moves.old_extents().has(object) == @live.has(object) }
}

spec fn Problem.is_kept_in(self, compacted: Heap, moves: Lookup) -> Bool {
  compacted.words.size == @heap.words.size
    and (every object in @live {
      is_start(compacted.extents.blocks, moves.place(object))
        and is_same_object(object, @heap.words, compacted.words, moves)
    })
    and every address: Address {
      not compacted.has(address) or @live.any(object => moves.place(object) == address)
    }
}

// Whether an object has the same header and data at its new address, and its fields are null or
// lead to the same objects as before.
spec fn is_same_object(object: Address, before: [u32], after: [u32], moves: Lookup) -> Bool {
  (place, size) = (moves.place(object), end_of(before, object) - object)
  before.size <= null
    and after.size == before.size
    and size >= 2
    and object + size <= before.size
    and 0 <= place <= after.size - size
    and every offset in 0..size {
      (was, now) = (before[object + offset], after[place + offset])
      if 2 <= offset < 2 + before[object] and was != null {
        now != null
          and address_of(now, before.size) == moves.place(address_of(was, before.size))
          and is_leaf(now, before.size) == is_leaf(was, before.size)
      } else {
        now == was
      }
    }
}

// Where a live object ends, once it has moved.
spec fn Problem.new_end(self, object: Address, moves: Lookup) -> Int {
  moves.place(object) + end_of(@heap.words, object) - object
}

// Whether the live objects are in the same order, and none overlaps another.
spec fn Problem.keeps_order(self, moves: Lookup) -> Bool {
  every low in @live {
    every high in @live { low >= high or @new_end(low, moves) <= moves.place(high) }
  }
}

// Whether each live object that isn't pinned is directly after the one before it, or at address 0.
spec fn Problem.is_packed(self, moves: Lookup, pins: [Address]) -> Bool {
  every object in @live {
    if not pins.has(object) {
      (if @live.all(other => other >= object) { moves.place(object) == 0 })
        and every previous in @live {
          if previous < object and not @live.any(other => previous < other < object) {
            moves.place(object) == @new_end(previous, moves)
          }
        }
    }
  }
}

// Whether the lookup, the extents and the free lists are decided by the survivors and the request.
spec fn Problem.comes_from_survivors(self, outcome: Outcome, request: Request) -> Bool {
  (survivors, size, after) = (outcome.lookup.old_extents(), @heap.words.size, outcome.heap)
  @has_survivors(survivors.blocks)
    and size <= null
    and gaps.rebuilt(@heap.free, survivors, u32(size)) is some(free)
    and identical(
      outcome.lookup,
      lookup.plan_moves(survivors, free, u32(size), request.pins, request.need),
    )
    and if outcome.lookup.survivors is :moved(layout) {
      heap.has_extents_of(layout, after.extents.blocks, size)
        and identical(some(after.free), gaps.rebuilt(free, after.extents, u32(size)))
    } else {
      after.extents == survivors and identical(after.free, free)
    }
}

// Any two plans leave the same roots, lookup, objects and free lists.
pub fn Problem.compacts_one_way(self, request: Request, first: Plan, second: Plan) -> Bool
    fails heap.BadAccess {
  claim if @is_valid_for(request) { succeeds and result }

  (one, other) = (@compact(request, first), @compact(request, second))
  proof if @is_valid_for(request) {
    have_same_blocks(one.lookup.old_extents().blocks, other.lookup.old_extents().blocks)
    have_same_blocks(one.heap.extents.blocks, other.heap.extents.blocks)
  }

  one.roots == other.roots
    and one.lookup == other.lookup
    and one.heap.objects() == other.heap.objects()
    and one.heap.free_lists() == other.heap.free_lists()
}
