// Notes a turn during which the other workers did `meanwhile`.
fn Pace.note_one(edit self, work: Int, objects: Int, batches: Int, meanwhile: Int) {
  @note_turn(Turn { shared_before: @shared_work - meanwhile, work, objects, batches })
}

// Notes turns that each ran beside three more like it.
fn Pace.note_turns(edit self, count: Int, work: Int) {
  for _ in 0..count {
    @note_one(work, objects: work / 2, batches: 1, meanwhile: 3 * work)
  }
}

test "a run of short turns is too little to share, whatever came before, unless much is waiting" {
  var pace = Pace.new(workers: 16, turn_size: 8192)
  pace.note_turns(each(0, 1000), work: 8192)
  pace.note_turns(20, work: 2)
  expect not pace.is_too_little(0)
  pace.note_turns(20, work: 2)
  expect pace.is_too_little(16 * 512) and not pace.is_too_little(16 * 512 + 1)
}

test "one fair turn doesn't make up for a run of short ones, but a few long ones do" {
  var pace = Pace.new(workers: 16, turn_size: 8192)
  pace.note_turns(1000, work: 2)
  pace.note_turns(1, work: 1000)
  expect pace.turns_are_short()
  pace.note_turns(6, work: 8192)
  expect not pace.turns_are_short()
}

test "long turns only make up for short ones if other work goes on beside them" {
  meanwhile = each(0, 3 * 8192)
  var pace = Pace.new(workers: 4, turn_size: 8192)
  for _ in 0..100 {
    pace.note_one(work: 8192, objects: 1, batches: 3, meanwhile)
    pace.note_turns(3, work: 0)
  }

  expect pace.turns_are_short() == (meanwhile == 0)
}

test "a list in order of address stays with its workers, though each stripe ends in a short turn" {
  var pace = Pace.new(workers: each(4, 16), turn_size: 8192)
  for _ in 0..1000 {
    for _ in 0..3 {
      pace.note_one(work: 8192, objects: 4096, batches: 0, meanwhile: 0)
    }

    pace.note_one(work: 2, objects: 1, batches: 1, meanwhile: 0)
  }

  expect not pace.turns_are_short()
}

test "another worker's small objects count in full, and a large one's fields for much less" {
  (objects, counted) = each((4096, 8192), (0, 1024))
  var pace = Pace.new(workers: 4, turn_size: 8192)
  pace.note_one(work: 8192, objects, batches: 0, meanwhile: 0)
  expect pace.shared_work == counted
}

test "taking all the workers for next to nothing counts as short, and more so with many" {
  (workers, turns) = each((4, 7), (256, 1))
  var pace = Pace.new(workers, turn_size: 8192)
  for _ in 0..100 { pace.note_narrow_turn(work: 100_000) }
  for _ in 0..turns {
    expect not pace.turns_are_short()
    pace.note_narrow_turn(work: 1)
  }

  expect pace.turns_are_short()
}

test "full turns are worth sharing, however small the caller makes them" (
  workers: WorkerCount,
  turn_size: u16,
) {
  var pace = Pace.new(workers, turn_size)
  for _ in 0..100 {
    pace.note_one(work: turn_size, objects: 0, batches: workers, meanwhile: 0)
  }

  expect not pace.is_too_little(0)
}

test "takeovers double in length, until sharing works again" {
  var pace = Pace.new(workers: 4, turn_size: 8192)
  first = pace.takeover(0).work
  for _ in 0..3 { pace.note_takeover(pace.takeover(0).work) }
  expect pace.takeover(0).work == 8 * first
  pace.note_turns(1000, work: 8192)
  expect pace.takeover(0).work == first
}

test "takeovers grow even if each try at sharing takes a step in every one of many lists" {
  var pace = Pace.new(workers: 256, turn_size: 8192)
  first = pace.takeover(100_000).work
  pace.note_takeover(first)
  pace.note_turns(500, work: 800)
  expect pace.takeover(100_000).work > first
}
