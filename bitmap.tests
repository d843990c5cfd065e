import random

test "a bitmap agrees with a Set" (bits: List<u8>) {
  var bitmap = Bitmap.new(256), model = Set<Int>()
  for bit in bits {
    expect bitmap.add(bit) == not model.has(bit)
    model.add(bit)
  }

  for bit in 0..300 { expect bitmap.has(u32(bit)) == model.has(bit) }
}

test "setting many bits is the same as setting each" (seed: u64) {
  var rng = random.new(seed), together = Bitmap.new(100), singly = Bitmap.new(100)
  var bits = List.filled_by(rng.below(3 * lead), _ => u32(rng.below(100)))
  expected = bits.map(bit => u32(singly.add(bit)))
  together.add_each(edit bits)
  expect bits == expected and together == singly
}
