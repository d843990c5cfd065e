test "short histories of small numbers all have different fingerprints" {
  var latest: List<Fingerprint> = [Fingerprint.new()], all = copy latest
  for _ in 0..4 {
    latest = latest.flat_map(earlier => List.filled_by(16, event => {
      var next = earlier
      next.note(u32(event / 4), u32(event % 4))
      next
    }))

    all.extend(latest)
  }

  expect Set.of(all.map(each => each.hash)).size == all.size
}
