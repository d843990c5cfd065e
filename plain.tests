// A plain collector, to compare the real one with. It has one thread and no bitmaps, and reads the
// heap only as a user of the package could.
import ./free_lists { Address, Run }
import ./heap { Heap }

// Returns the objects that the roots lead to, in rising order.
pub fn reachable(subject: Heap, roots: [Address]) -> List<Address> {
  var seen = Set.of(roots), to_visit = seen.keys()
  while to_visit.pop() is some(object) {
    for index in 0..subject.field_count(object) {
      if subject.field(object, index) is some(target) and not seen.has(target) {
        seen.add(target)
        to_visit.push(target)
      }
    }
  }

  seen.keys().sorted()
}

// Returns the free lists of a heap of that size in which only these objects are left.
pub fn free_lists_around(subject: Heap, size: Size, objects: [Address]) -> List<List<Run>> {
  var is_used = List.filled(size, false)
  for object in objects {
    is_used[object..Int(object) + object_size(subject, object)].fill(true)
  }

  var lists = List<List<Run>>.filled(58, []), start = 0
  for stretch in is_used.chunks_by(used => used) {
    if not stretch[0] {
      lists[class_of(stretch.size)].push(Run { start: u32(start), size: u32(stretch.size) })
    }

    start += stretch.size
  }

  lists
}

// Returns the free lists that a heap should have once it has grown by that many words.
pub fn grown_lists(subject: Heap, words: Size) -> List<List<Run>> {
  var lists = subject.free_lists().list()
  if words == 0 { return lists }

  last = subject.objects().last()
  start = if last is some(object) { Int(object) + object_size(subject, object) } else { 0 }
  size = subject.size() + words - start
  for edit runs in lists { runs.retain(run => run.start != start) }
  lists[class_of(size)].push(Run { start: u32(start), size: u32(size) })
  lists
}

// Returns the address that compacting gives each survivor. They have to be in rising order.
pub fn new_addresses(
  subject: Heap,
  survivors: [Address],
  pins: [Address],
) -> Map<Address, Address> {
  var places = Map<Address, Address>(), end = 0
  for object in survivors {
    place = if pins.has(object) { object } else { Address(end) }
    places[object] = place
    end = Int(place) + object_size(subject, object)
  }

  places
}

// Chooses runs as the real allocator has to, since callers can see which addresses it returns.
pub data Allocator { lists: List<List<Run>>, last_found: Int = 0 }

pub fn Allocator.reserve(edit self, size: u32) -> Address? {
  (class, position) = try @find_fit(size)
  run = @lists[class].swap_remove(position)
  rest = Run { start: run.start + size, size: run.size - size }
  if rest.size > 0 { @lists[class_of(rest.size)].push(rest) }
  run.start
}

// Takes the last run of the first class whose runs all fit, or else searches the size's own class.
fn Allocator.find_fit(edit self, size: u32) -> (Int, Int)? {
  for class in class_of(size - 1) + 1..@lists.size {
    if not @lists[class].is_empty() { return (class, @lists[class].size - 1) }
  }

  runs = @lists[class_of(size)]
  for step in 0..runs.size {
    position = (@last_found + step) % runs.size
    if runs[position].size >= size {
      @last_found = position
      return (class_of(size), position)
    }
  }

  none
}

pub data Contents { fields: List<Address?>, data_words: List<u32> }

// Returns each survivor's new address and what it should then hold, in rising order.
pub fn compacted(subject: Heap, places: Map<Address, Address>) -> List<(Address, Contents)> {
  places.map((object, place) => {
    before = contents(subject, object)
    fields = before.fields.map(field => field.map(target => places[target]))
    (place, Contents { ..before, fields })
  })
}

// Returns each object's address and what it holds, in rising order.
pub fn all_contents(subject: Heap) -> List<(Address, Contents)> {
  subject.objects().map(object => (object, contents(subject, object)))
}

pub fn contents(subject: Heap, object: Address) -> Contents {
  Contents {
    fields: List.filled_by(subject.field_count(object), index => subject.field(object, index)),
    data_words: List.filled_by(subject.data_size(object), i => subject.data_word(object, i)),
  }
}

pub fn object_size(subject: Heap, object: Address) -> Int {
  2 + subject.field_count(object) + subject.data_size(object)
}

// The classes begin at 1, 2, 3 and so on up to 32, and then at 64, 128 and so on.
fn class_of(size: Int) -> Int {
  var class = 0, next_class_at = 2
  while next_class_at <= size {
    class += 1
    next_class_at = if next_class_at < 32 { next_class_at + 1 } else { 2 * next_class_at }
  }

  class
}
