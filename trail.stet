// Following a linked list waits for memory at every step, since only a node knows where the next
// one is. But a list is mostly as it was at the last collection. So each collection writes down the
// objects that it followed, and the next asks for their memory before it gets to them.
//
// A trail only ever leads to a prefetch, so one that's out of date can't change what's marked.
import ./free_lists { Address }

// After this many steps in a row of fewer than this many words, the processor needs no more help.
const short_run = 16
const short_step = 32

// Memory is asked for this many objects before it's needed.
const lead = 48

// One object in 64 is a landmark. Its address decides that, so it stays one as the list changes.
const landmark_bits = 6

pub type Trail {
  objects: List<Address> = [],
  landmarks: Map<Address, u32> = Map(),  // The position of each one in `objects`.
}

// Follows the last collection's trail, and lays the next one's.
pub type Tracker {
  known: Trail,
  laid: Trail,
  position: Size,
  last: Address = 0,
  short_steps: Size = 0,
}

pub fn Trail.new() -> Trail { Trail {} }

pub fn Tracker.new(take known: Trail) -> Tracker {
  var laid = Trail {}
  laid.objects.reserve(known.objects.size)
  Tracker { position: known.objects.size, known, laid }
}

// Notes that marking has come to an object, and returns one that it will probably come to soon.
pub inline fn Tracker.visit(edit self, object: Address) -> Address? {
  step = Int(object) - Int(replace(edit @last, object))
  @short_steps = (@short_steps + 1) * Int(step.abs() < short_step)
  if @short_steps > short_run { return none }
  if is_landmark(object) { @pass_landmark(object) }
  @laid.objects.push(object)
  @position += 1
  @known.objects.get(@position + lead - 1)
}

pub fn Tracker.finish(take self) -> Trail { take @laid }

// This makes up for any objects that have joined or left the list since the last landmark.
fn Tracker.pass_landmark(edit self, object: Address) {
  @position = Int(@known.landmarks.get(object) else u32(@known.objects.size))
  @laid.landmarks[object] = u32(@laid.objects.size)
}

inline fn is_landmark(object: Address) -> Bool {
  (object *% 0x9e37_79b1) >> (32 - landmark_bits) == 0
}
