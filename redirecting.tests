import random
import ./plain
import ./references { is_leaf }
import ./samples

test "each field is redirected once, and keeps its flag, wherever the pieces end" (seed: u64) {
  var rng = random.new(seed)
  subject = samples.heap_with_gaps(edit rng)
  (size, pins) = (subject.words.size, samples.random_pins(subject, edit rng))
  places = plain.new_addresses(subject, subject.objects(), pins)
  var expected = copy subject.words
  for object in subject.objects() {
    for index in 0..subject.field_count(object) {
      target = subject.field(object, index) else continue
      edit field = expected[Int(object) + 2 + index]
      field = places[target] + (u32(is_leaf(field, size)) << 31)
    }
  }

  var words = copy subject.words
  redirect_fields(edit words, Layout.new(subject.extents, pins), piece_size: 1 + rng.below(4))
  expect words == expected
}
