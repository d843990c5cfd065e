import random

fn FreeLists.reserve_run(edit self, size: u32) -> Address? {
  @reserve(size, _ => {})
}

test size_class {
  1           => 0
  31          => 30
  32          => 31
  63          => 31
  64          => 32
  0xffff_ffff => 57
}

test "an exact fit is taken before a longer run is split" {
  var lists = FreeLists.new()
  lists.add(Run { start: 0, size: 100 })
  lists.add(Run { start: 200, size: 5 })
  expect lists.reserve_run(5) == 200
  expect lists.reserve_run(5) == 0
  expect lists.by_class.flatten() == [Run { start: 5, size: 95 }]
}

test "a run that fits is found among shorter ones of its class" {
  var lists = FreeLists.new()
  fitting = each(0..3)
  for i in 0..3 {
    lists.add(Run { start: u32(100 * i), size: if i == fitting { 50 } else { 40 } })
  }

  expect lists.reserve_run(51) is none
  expect lists.reserve_run(50) == u32(100 * fitting)
  expect lists.reserve_run(50) is none
}

test "the largest run can be reserved whole" {
  var lists = FreeLists.new()
  lists.add(Run { start: 0, size: 0xffff_ffff })
  expect lists.reserve_run(0xffff_ffff) == 0
  expect lists.reserve_run(1) is none
}

type RunSize = u32 where 1 <= it <= 140
type Step = add(RunSize) | reserve(RunSize)

test "the lists agree with one plain list of runs" (steps: List<Step>) {
  var lists = FreeLists.new(), model = List<Run>()
  for i, step in steps {
    match step {
      :add(size) => {
        run = Run { start: u32(1000 * i), size }
        lists.add(run)
        model.push(run)
      }
      :reserve(size) => if lists.reserve_run(size) is some(start) {
        at = model.find_where(run => run.start == start) else panic("no run starts there")
        expect model[at].size >= size
        model[at] = Run { start: start + size, size: model[at].size - size }
        model.retain(run => run.size > 0)
      } else {
        expect model.all(run => run.size < size)
      }
    }

    expect lists.by_class.flatten().sorted_by(run => run.start) == model
  }
}

type Demand = level | rising | falling | scattered

// If a search that fails or succeeds passed most of the runs each time, this would take minutes.
test "using up many runs of one class is quick, whatever is asked for" {
  (run_count, class_start) = (400_000, each(32, 1024))
  (demand, spread) = (each(Demand.all), each(1, class_start / 2))
  var lists = FreeLists.new(), rng = random.new(1)
  for i in 0..run_count {
    lists.add(Run { start: u32(2 * class_start * i), size: u32(class_start + rng.below(spread)) })
  }

  for i in 0..run_count {
    extra = match demand {
      :level => class_start / 2
      :rising => i % class_start
      :falling => class_start - 1 - i * class_start / run_count
      :scattered => rng.below(class_start)
    }

    start = lists.reserve_run(u32(class_start + extra)) else lists.reserve_run(u32(class_start))
    expect start is not none
  }

  expect lists.reserve_run(u32(class_start)) is none
}
