test "a bitmap agrees with a Set" (bits: List<u8>) {
  var bitmap = Bitmap.new(256), model = Set<Int>()
  for bit in bits {
    expect bitmap.add(bit) == not model.has(bit)
    model.add(bit)
  }

  for bit in 0..300 { expect bitmap.has(u32(bit)) == model.has(bit) }
}
