test "picking agrees with a filter" (items: List<(u32, Bool)>) {
  values = items.map(((value, _)) => value)
  var picked = List<u32>.filled(items.size, 0)
  count = pick(values, items.map(((_, is_wanted)) => u32(is_wanted) + 5), 6, edit picked)
  expect picked[..count] == items.filter(((_, is_wanted)) => is_wanted).map(((value, _)) => value)
}

test "any lanes of a row can be picked" {
  values = List.filled_by(lanes, lane => u32(10 + lane))
  for mask in 0..256 {
    var picked = List<u32>.filled(lanes, 0)
    count = pick(values, List.filled_by(lanes, lane => u32((mask >> lane) & 1)), 1, edit picked)
    expect picked[..count] == values.filter(value => (mask >> (value - 10)) & 1 == 1)
  }
}
