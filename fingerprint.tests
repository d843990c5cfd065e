import random { Rng }
import ./demo/scheduler { on_threads }
import ./free_lists { Address }
import ./heap { Heap }
import ./marker
import ./references { null }

test "short histories of small numbers all have different fingerprints" {
  var latest: List<Fingerprint> = [Fingerprint.new()], all = copy latest
  for _ in 0..4 {
    latest = latest.flat_map(earlier => List.filled_by(16, event => {
      var next = earlier
      next.note(u32(event / 4), u32(event % 4))
      next
    }))

    all.extend(latest)
  }

  expect Set.of(all.map(each => each.hash)).size == all.size
}

// Makes one of a few calls, which may be refused.
fn make_any_call(edit subject: Heap, edit rng: Rng) {
  addresses: List<Address> = [0, 3, 6, null]
  (object, other) = (addresses[rng.below(2)], rng.choice(addresses))
  {
    match rng.below(8) {
      0 => _ = subject.allocate(u32(rng.below(2)), u32(rng.below(2)))
      1 => _ = marker.collect(edit subject, [object], workers: 1, on_threads)
      2 => subject.set_data_word(object, 0, 3)
      3 => subject.set_field(object, rng.below(2), none)
      4 => {
        var roots = [addresses[rng.below(3)]]
        pins = addresses[..3].filter(_ => rng.chance(0.2))
        _ = marker.compact(edit subject, edit roots, workers: 1, on_threads, pins: pins)
      }
      5 => subject.grow(rng.below(4))
      else => subject.set_field(object, 0, other)
    }
  } catch _ {}
}

// Marking reads nothing else, so this is why either of two such heaps can stand in for the other.
test "heaps with the same history have the same fields in any object that they share" (seed: u64) {
  var rng = random.new(seed), seen = Map<(u64, Address), List<u32>>()
  for _ in 0..50 {
    var subject = Heap.new(9)
    for _ in 0..2 { _ = subject.allocate(1) }
    for _ in 0..5 {
      make_any_call(edit subject, edit rng)
      for object in subject.objects() {
        fields = subject.words[Int(object) + 2..][..subject.field_count(object)]
        expect seen.get_or_insert((subject.history.hash, object), fields.list()) == fields
      }
    }
  }
}
