// Following a linked list waits for memory at every step, since only a node knows where the next
// one is. But a list is mostly as it was at the last collection. So each collection writes down the
// objects that it followed, and the next asks for their memory before it gets to them. In between,
// the heap adds any list that it sees growing.
//
// A trail only ever leads to a prefetch, so one that's out of date can't change what's marked.
import ./free_lists { Address }
import ./layout { Layout }
import ./redirecting

// After this many steps in a row of fewer than this many words, the processor needs no more help.
const short_run = 16
const short_step = 32

// Memory is asked for this many objects before it's needed.
const lead = 48

// About this many objects stay in a core's cache, with their mark bits.
const max_lag = 8192

// One object in 64 is a landmark. Its address decides that, so it stays one as the list changes.
const landmark_bits = 6

// A list that hasn't grown in this many stores is given up. It's a prime, so that a caller's loop
// can't keep offering the same kind of store next.
const max_idle_stores = 509

pub type Trail {
  objects: List<Address> = [],
  landmarks: Map<Address, u32> = Map(),  // The position of each one in `objects`.
  last: Address = 0,
  short_steps: Size = 0,

  // This may be the last node of a list, and the field in which the next would be stored.
  tip: Address = 0,
  tip_index: Int = -1,
  stores_left: Int = 1,
}

// Follows the last collection's trail, and lays the next one's.
pub type Tracker {
  known: Trail,
  laid: Trail,
  position: Size,

  // Whether nearly every link that was followed in the last turn was a short step.
  pub lists_are_in_order: Bool = false,
}

pub fn Trail.new() -> Trail { Trail {} }

// Notes that a field was set. A caller may never collect, so the trail stops at `max_size`.
pub inline fn Trail.note_store(
  edit self,
  object: Address,
  index: Int,
  target: Address,
  max_size: Int,
) {
  @stores_left -= 1
  if object == @tip or @stores_left == 0 { @follow_store(object, index, target, max_size) }
}

fn Trail.follow_store(edit self, object: Address, index: Int, target: Address, max_size: Int) {
  is_link = object == @tip and index == @tip_index
  if not is_link and @stores_left > 0 { return }
  (@tip, @tip_index, @stores_left) = (target, index, max_idle_stores)
  if is_link and @objects.size < max_size { _ = @add(target) }
}

// Returns false if the object wasn't worth adding.
inline fn Trail.add(edit self, object: Address) -> Bool {
  if not @step_to(object) { return false }
  if is_landmark(object) { @add_landmark(object, @objects.size) }
  @objects.push(object)
  true
}

// Returns whether the object is worth having on the trail.
inline fn Trail.step_to(edit self, object: Address) -> Bool {
  @short_steps = (@short_steps + 1) * Int(is_short_step(@last, object))
  @last = object
  @short_steps <= short_run
}

fn Trail.add_landmark(edit self, object: Address, position: Size) {
  @landmarks[object] = u32(position)
}

// Makes a trail that was just laid into the one that its objects would have left at their new
// addresses. Those have other landmarks, and shorter steps. It works in place, to save memory.
pub fn Trail.follow_moves(edit self, layout: Layout) {
  redirecting.redirect_addresses(edit @objects, layout)
  @landmarks.clear()
  (@last, @short_steps) = (0, 0)
  var kept = 0
  for i in 0..@objects.size {
    object = @objects[i]
    if not @step_to(object) { continue }
    if is_landmark(object) { @add_landmark(object, kept) }
    @objects[kept] = object
    kept += 1
  }

  @objects.truncate(kept)
}

fn Trail.find(self, landmark: Address) -> u32? { @landmarks.get(landmark) }

pub fn Tracker.new(take known: Trail) -> Tracker { Tracker { position: 0, known, laid: Trail {} } }

// Notes that marking has come to an object, and returns one that it will probably come to soon.
pub inline fn Tracker.visit(edit self, object: Address) -> Address? {
  if not @laid.add(object) { return none }

  // A landmark makes up for any objects that have joined or left the list since the last one.
  if is_landmark(object) and @known.find(object) is some(position) { @move_to(position) }
  @position += 1
  @known.objects.get(@position + lead - 1)
}

// Lists that are followed side by side may not be in step as they were last time. Keeping up with
// the foremost asks for the others' memory too, and it stays in the cache until they get there.
fn Tracker.move_to(edit self, position: Size) {
  if not 0 <= @position - position <= max_lag { @position = position }
}

pub fn Tracker.finish(take self) -> Trail { take @laid }

pub inline fn is_short_step(from: Address, to: Address) -> Bool {
  (Int(to) - Int(from)).abs() < short_step
}

inline fn is_landmark(object: Address) -> Bool {
  (object *% 0x9e37_79b1) >> (32 - landmark_bits) == 0
}
