// A plain collector, to compare the real one with. It has one thread and no bitmaps, and reads the
// heap only as a user of the package could.
import ./free_lists { Address }
import ./heap { Heap }

// Returns the objects that the roots lead to, in rising order.
pub fn reachable(subject: Heap, roots: [Address]) -> List<Address> {
  var seen = Set.of(roots), to_visit = seen.keys()
  while to_visit.pop() is some(object) {
    for index in 0..subject.field_count(object) {
      if subject.field(object, index) is some(target) and not seen.has(target) {
        seen.add(target)
        to_visit.push(target)
      }
    }
  }

  seen.keys().sorted()
}
