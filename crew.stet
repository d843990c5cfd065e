// The workers that a thread has checked out. That's usually one of them.
//
// But at the end of marking there may be nothing left but a linked list, which changes owner at
// nearly every step and would need a turn for each. So when there's very little to do, one thread
// takes all the workers, and has each mark and scan its own objects as the list reaches them.
import ./fingerprint { Fingerprint }
import ./free_lists { Address }
import ./references { address_of, null }
import ./stripes { Stripes }
import ./trail { Tracker }
import ./worker { Worker }

// It can't be copied, so a scheduler can't have two threads run the same worker.
pub unique type Crew {
  internal workers: List<Worker>,
  internal tracker: Tracker?,  // Only a crew of all the workers has this.
  internal collection: Fingerprint,
  internal ticket: Fingerprint,  // It needs this to be checked in again.
}

// With no more than this many objects waiting, trading them would take longer than scanning them.
pub fn narrow_limit(turn_size: Size) -> Int { min(64, turn_size / 8) }

internal fn Crew.run_turn(edit self, words: [u32], stripes: Stripes, turn_size: Size) {
  if edit @tracker is some(tracker) {
    follow_lists(edit @workers, edit tracker, words, stripes, turn_size)
  } else {
    @workers[0].run_turn(words, stripes, turn_size)
  }
}

// Scans about `turn_size` objects and fields, or stops sooner if there's enough to share out again.
fn follow_lists(
  edit workers: [Worker],
  edit tracker: Tracker,
  words: [u32],
  stripes: Stripes,
  turn_size: Size,
) {
  var waiting = Deque<Address>()
  for edit each_worker in workers {
    each_worker.start_turn(stripes)
    for object in each_worker.unscanned.take() { waiting.push_back(object) }
  }

  max_waiting = 2 * narrow_limit(turn_size)
  var work_left = Int(turn_size), short_links = 0, links = 0
  while work_left > 0 and waiting.size <= max_waiting and waiting.pop_front() is some(object) {
    if tracker.visit(object) is some(later) {
      worker.prefetch_object(words, later)
      workers[stripes.owner_of(later)].marks.prefetch(stripes.mark_bit(later))
    }

    edit owner = workers[stripes.owner_of(object)]
    fields = worker.fields_to_scan(words, object, turn_size, edit owner.long_arrays)
    work_left -= owner.effort.count_scan(1, fields.size)
    for target in fields {
      if target == null { continue }
      address = address_of(target, stripes.heap_size)
      if workers[stripes.owner_of(address)].mark_one(target, stripes) {
        words.prefetch(address)
        waiting.push_back(address)
        short_links += Int(trail.is_short_step(object, address))
        links += 1
      }
    }
  }

  tracker.lists_are_in_order = 16 * (links - short_links) < links
  for object in waiting { workers[stripes.owner_of(object)].unscanned.push(object) }
}
