test "extents agree with a list of objects" (steps: List<(u8, u8)>, spare: u8) {
  var objects = List<(Int, Int)>(), size = 0
  for (gap, extra) in steps.first_items(12) {
    start = size + Int(gap % 3)
    size = start + 2 + Int(if gap < 128 { extra % 4 } else { extra })
    objects.push((start, size))
  }

  size += spare % 2
  var extents = Extents.new(u32(size))
  for (start, end) in reverse objects { extents.add(start, end) }
  expect extents.starts() == objects.map(((start, _)) => Address(start))
  for word in 0..size + 130 {
    expect extents.has(Address(word)) == objects.any(((start, _)) => start == word)
    if word >= size { continue }
    expect ((extents.used(word / 64) >> (word % 64)) & 1 == 1)
      == objects.any(((start, end)) => start <= word < end)
  }
}
