import random
import ./stripes { StripeBits, WorkerCount }

test "each reference goes to its owner, in order" (seed: u64, bits: StripeBits, many: WorkerCount) {
  var rng = random.new(seed)
  heap_size = u32(if rng.chance(0.5) { 0xffff_ffff } else { 1 + rng.below(5000) })
  targets = List.filled_by(rng.below(70), _ => {
    flag = references.leaf_flag(heap_size) * u32(rng.below(2))
    if rng.chance(0.2) { null } else { Reference(rng.below(heap_size)) | flag }
  })

  for workers in [1 + rng.below(max_passes + 1), many] {
    var batches = List<Batch>.filled(workers, [7])
    route(targets, Stripes.new(heap_size, bits, workers), edit batches)
    for owner, batch in batches {
      own = targets.filter(
        target => target != null and (Int(address_of(target, heap_size)) >> bits) % workers == owner
      )
      expect batch[0] == 7 and batch[1..] == own
    }
  }
}
