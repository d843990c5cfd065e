import random
import ./samples

test "each field becomes its target's plain address, and no other word changes" (seed: u64) {
  var rng = random.new(seed), subject = samples.heap_with_gaps(edit rng)
  samples.add_objects(edit subject, edit rng, 20)

  // Each data word looks like a flagged reference.
  for object in subject.objects() {
    for index in 0..subject.data_size(object) {
      subject.set_data_word(object, index, object + (1 << 31))
    }
  }

  var expected = copy subject.words
  for object in subject.objects() {
    for index in 0..subject.field_count(object) {
      expected[Int(object) + 2 + index] = subject.field(object, index) else null
    }
  }

  var words = copy subject.words
  drop_flags(edit words, subject.extents)
  expect words == expected
}
