// Claims about a whole collection. They call the real collector, with a scheduler that follows any
// list of steps. Turns share nothing that changes, so a run on threads comes to one such list.
part proved_compacting
part proved_growing
part proofs/proved
part proofs/proved_compacting
part proofs/proved_growing

import ./crew { Crew }
import ./exchange { Exchange }
import ./extents { Extents, goes_on, is_start, is_used, start_of }
import ./free_lists { Address }
import ./gaps
import ./heap { Heap, end_of, is_field }
import ./layout { Layout, is_pinned, keeps_order, moves_whole, packed_end }
import ./ledger { fields_at, total_balance }
import ./lookup { Lookup }
import ./marker { Tuning, WorkerCount }
import ./marking { Marking }
import ./references { Reference, address_of, is_leaf, null }
import ./routing { is_for }
import ./stripes { Stripes, no_bit_is_shared, no_objects_share_a_bit }
import ./sweep { is_marked }
import ./worker { Worker }

// The numbers are positions among the crews that are out.
pub type Step = check_out | run_turn(Size) | check_in(Size)

// A heap and its roots, and a list of the objects that ought to survive.
pub data Problem { heap: Heap, roots: List<Address>, live: List<Address> }

// The claims below all suppose this. It's only tested that allocating and storing keep a heap well
// formed.
pub spec fn Problem.is_valid(self) -> Bool { is_well_formed(@heap) and @lists_what_roots_lead_to() }

// The extents cover every word, and agree with the headers. Each field is null or leads to an
// object, which has no fields if it's flagged.
spec fn is_well_formed(subject: Heap) -> Bool {
  size = subject.words.size
  size <= null
    and size < 64 * subject.extents.blocks.size
    and heap.agrees_with_headers(subject.extents.blocks, subject.words)
    and every object in 0..size {
      not subject.has(Address(object))
        or every target in fields_at(subject.words, Address(object)) {
          address = address_of(target, size)
          target == null
            or (subject.has(address)
              and (not is_leaf(target, size) or fields_at(subject.words, address).size == 0))
        }
    }
}

// The list has the roots, and all that its objects refer to. Each of them is a root, or is referred
// to by an earlier one.
spec fn Problem.lists_what_roots_lead_to(self) -> Bool {
  (every root in @roots { @heap.has(root) and @live.has(root) })
    and (every object in @live {
      every child in @children(object) { @live.has(child) }
    })
    and every i, object in @live {
      @roots.has(object) or any j in 0..i { @children(@live[j]).has(object) }
    }
}

spec fn Problem.children(self, object: Address) -> [Address] {
  fields_at(@heap.words, object)
    .filter(target => target != null)
    .map(target => address_of(target, @heap.words.size))
}

// Whether just the live objects are marked. Each has been scanned once, by its owner, though one
// with no fields may not have been. Nothing else has been scanned.
spec fn Problem.is_solved_by(self, workers: [Worker], stripes: Stripes) -> Bool {
  sweep.marks_only_objects(@heap.extents.blocks, stripes, workers)
    and (every object: Address {
      not @heap.has(object) or is_marked(object, stripes, workers) == @live.has(object)
    })
    and every number, scanner in workers {
      every object: Address {
        scans = scanner.scanned.count_of(object)
        if @live.has(object) and stripes.owner_of(object) == number {
          scans == 1 or (scans == 0 and fields_at(@heap.words, object).size == 0)
        } else {
          scans == 0
        }
      }
    }
}

// Marking scans each live object exactly once, and no other, however the turns fall.
pub fn Problem.mark(self, stripes: Stripes, turn_size: Size, steps: [Step]) -> List<Worker> {
  require stripes.heap_size == @heap.words.size, turn_size > 0
  claim if @is_valid() { @is_solved_by(result, stripes) }

  var marked = copy @heap
  marking.mark(
    edit marked,
    @roots,
    stripes,
    turn_size,
    (take start, job) => @schedule(start, job, steps),
  )
}

// One way to run a collection.
pub data Plan { workers: WorkerCount, tuning: Tuning, steps: List<Step> }

// Just the objects that the roots lead to survive, and no word of the heap changes.
pub fn Problem.collect(self, plan: Plan) -> Heap fails heap.BadAccess {
  claim if @is_valid() { succeeds and @leaves(result) }
  claim if @is_valid() {
    succeeds and every object: Address { result.has(object) == @live.has(object) }
  }

  var collected = copy @heap
  _ = marker.collect(
    edit collected,
    @roots,
    plan.workers,
    (take start, job) => @schedule(start, job, plan.steps),
    plan.tuning,
  )
  proof if @is_valid() { are_objects(self) }
  collected
}

// Whether the live objects are left whole, nothing else is, and the free lists come from that.
spec fn Problem.leaves(self, collected: Heap) -> Bool {
  (before, after) = (@heap.extents.blocks, collected.extents.blocks)
  collected.words == @heap.words
    and after.size == before.size
    and (every word in 0..64 * before.size {
      goes_on(after, word)
        == (goes_on(before, word) and @live.any(object => object == start_of(before, word)))
    })
    and @heap.words.size <= null
    and gaps.rebuilt(@heap.free, collected.extents, u32(@heap.words.size)) is some(free)
    and identical(collected.free, free)
}

// Any two plans leave the same survivors and the same free lists.
pub fn Problem.has_one_outcome(self, first: Plan, second: Plan) -> Bool fails heap.BadAccess {
  claim if @is_valid() { succeeds and result }

  (one, other) = (@collect(first), @collect(second))
  proof if @is_valid() { have_same_blocks(one.extents.blocks, other.extents.blocks) }
  one.objects() == other.objects() and one.free_lists() == other.free_lists()
}

fn Problem.schedule(self, take start: Exchange, job: Marking, steps: [Step]) -> Exchange {
  spec is_valid = @is_posed_by(job) and (old start).holds_only_roots(@roots, job.stripes)

  claim every workers: List<Worker> {
    if is_valid and result.consists_of(workers) { @is_solved_by(workers, job.stripes) }
  }

  var shared = start, out = List<Crew>()
  for step in steps {
    invariant if is_valid { @is_on_course(shared, out, job.stripes) }

    @take_step(step, edit shared, edit out, job)
  }

  prove every workers: List<Worker> {
    if is_valid and shared.consists_of(workers) { @is_solved_by(workers, job.stripes) }
  } by {
    finishing_settles(self, shared, out, workers, job.stripes)
    settling_solves(self, workers, job.stripes)
  }

  shared
}

fn Problem.take_step(self, step: Step, edit shared: Exchange, edit out: List<Crew>, job: Marking) {
  spec is_valid = @is_posed_by(job) and @is_on_course(old shared, old out, job.stripes)

  claim if is_valid { @is_on_course(shared, out, job.stripes) }

  match step {
    :check_out => if shared.check_out() is some(ready) {
      proof moves_crew(self, old shared, shared, ready, out, job.stripes)
      out.push(ready)
    }
    :run_turn(at) => {
      busy = job.run_turn(out.remove(at))
      proof if is_valid { runs_crew(self, shared, old out, at, busy, job.stripes) }
      out.push(busy)
    }
    :check_in(at) => {
      shared.check_in(out.remove(at))

      // Coming back is going out in reverse.
      proof moves_crew(self, shared, old shared, (old out)[at], out, job.stripes)
    }
  }
}
