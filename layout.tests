import random
import ./plain
import ./samples

test "each word goes where a plain compactor puts it" (seed: u64) {
  var rng = random.new(seed)
  subject = samples.heap_with_gaps(edit rng)
  objects = subject.objects()
  pins = samples.random_pins(subject, edit rng)
  layout = Layout.new(subject.extents, pins)
  for object, place in plain.new_addresses(subject, objects, pins) {
    for offset in 0..u32(plain.object_size(subject, object)) {
      expect layout.destination(object + offset) == place + offset
    }
  }
}
