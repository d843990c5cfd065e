import random

fn FreeLists.reserve_run(edit self, size: u32) -> Address? {
  @reserve(size, _ => {})
}

test size_class {
  1           => 0
  31          => 30
  32          => 31
  63          => 31
  64          => 32
  0xffff_ffff => 57
}

test "an exact fit is taken before a longer run is split" {
  var lists = FreeLists.new()
  lists.add(Run { start: 0, size: 100 })
  lists.add(Run { start: 200, size: 5 })
  expect lists.reserve_run(5) == 200
  expect lists.reserve_run(5) == 0
  expect lists.by_class.flatten() == [Run { start: 5, size: 95 }]
}

test "a run that fits is found among shorter ones of its class" {
  var lists = FreeLists.new()
  fitting = each(0..3)
  for i in 0..3 {
    lists.add(Run { start: u32(100 * i), size: if i == fitting { 50 } else { 40 } })
  }

  expect lists.reserve_run(51) is none
  expect lists.reserve_run(50) == u32(100 * fitting)
  expect lists.reserve_run(50) is none
}

test "the largest run can be reserved whole" {
  var lists = FreeLists.new()
  lists.add(Run { start: 0, size: 0xffff_ffff })
  expect lists.reserve_run(0xffff_ffff) == 0
  expect lists.reserve_run(1) is none
}

test "a joined run goes last in the list for its new size, and the others keep their order" {
  var lists = FreeLists.new()
  for start in [Address(900), 100, 200] { lists.add(Run { start, size: 40 }) }
  lists.add(Run { start: 300, size: 70 })
  lists.add_joined(Run { start: 940, size: 30 })
  expect lists.by_class[31] == [Run { start: 100, size: 40 }, Run { start: 200, size: 40 }]
  expect lists.by_class[32] == [Run { start: 300, size: 70 }, Run { start: 900, size: 70 }]
}

test "a list that's emptied by joining isn't used again" {
  var lists = FreeLists.new()
  lists.add(Run { start: 15, size: 5 })
  lists.add_joined(Run { start: 20, size: 10 })
  expect lists.reserve_run(5) == 15
}

test "a search that failed is made again once a run has been lengthened" {
  var lists = FreeLists.new()
  lists.add(Run { start: 0, size: 40 })
  expect lists.reserve_run(50) is none
  lists.add_joined(Run { start: 40, size: 10 })
  expect lists.reserve_run(50) == 0
}

type RunSize = u32 where 1 <= it <= 140
type Step = add(RunSize) | reserve(RunSize) | join(RunSize)

test "the lists agree with one plain list of runs" (steps: List<Step>) {
  var lists = FreeLists.new(), model = List<Run>(), end: Address = 0
  for step in steps {
    match step {
      :add(size) => {
        run = Run { start: end + 1, size }
        lists.add(run)
        model.push(run)
        end += 1 + size
      }
      :join(size) => {
        lists.add_joined(Run { start: end, size })
        if model.last() is some(last) and last.start + last.size == end {
          model[model.size - 1].size += size
        } else {
          model.push(Run { start: end, size })
        }

        end += size
      }
      :reserve(size) => if lists.reserve_run(size) is some(start) {
        at = model.find_where(run => run.start == start) else panic("no run starts there")
        expect model[at].size >= size
        model[at] = Run { start: start + size, size: model[at].size - size }
        model.retain(run => run.size > 0)
      } else {
        expect model.all(run => run.size < size)
      }
    }

    expect lists.by_class.flatten().sorted_by(run => run.start) == model
  }
}

type Demand = level | rising | falling | scattered

// If a search that fails or succeeds passed most of the runs each time, this would take minutes.
test "using up many runs of one class is quick, whatever is asked for" {
  (run_count, class_start) = (400_000, each(32, 1024))
  (demand, spread) = (each(Demand.all), each(1, class_start / 2))
  var lists = FreeLists.new(), rng = random.new(1)
  for i in 0..run_count {
    lists.add(Run { start: u32(2 * class_start * i), size: u32(class_start + rng.below(spread)) })
  }

  for i in 0..run_count {
    extra = match demand {
      :level => class_start / 2
      :rising => i % class_start
      :falling => class_start - 1 - i * class_start / run_count
      :scattered => rng.below(class_start)
    }

    start = lists.reserve_run(u32(class_start + extra)) else lists.reserve_run(u32(class_start))
    expect start is not none
  }

  expect lists.reserve_run(u32(class_start)) is none
}
