// What a caller's scheduler may do, and the mistakes that a collection catches.
import random
import runtime
import sim
import tasks
import ./demo/scheduler { on_threads }
import ./marker { Address, Exchange, Heap, Marking, Tuning, Worker, collect, compact }
import ./plain
import ./samples { random_tuning }
import ./stripes { Stripes }
import ./turns

test "a scheduler that stops early, or loses a worker, isn't believed" {
  loses_worker = each(false, true)
  sim.allow_panics(1)
  expect tasks.isolated(() => {
    var heap = Heap.new(20)
    collect(edit heap, [heap.allocate(0)], workers: 2, (take start, _) => {
      var shared = start
      if loses_worker { _ = shared.check_out() }
      shared
    })
  }) fails tasks.StopReport { reason: :panic, .. }
}

// Returns the message of the panic that ends a call, if one does.
fn panic_of(call: concurrent fn()) -> Text? {
  sim.allow_panics(1)
  tasks.isolated(() => call()) catch _ { return runtime.last_stop()?.message }
  none
}

const no_turn = "a worker was checked in without having had a turn"

test "checking a worker straight back in says that it had no turn" {
  message = panic_of(() => {
    var heap = Heap.new(100)
    _ = collect(edit heap, [heap.allocate(1)], workers: 2, (take start, job) => {
      var shared = start
      shared.check_in(shared.check_out() else panic("the root is waiting"))
      on_threads(shared, job)
    })
  })

  expect message == no_turn
}

// Collects, and checks in the crew that's `skipped` in order with no turn. Returns whether each
// crew went out with mail or a slice.
fn collect_skipping(seed: u64, skipped: Int?) -> List<Bool> {
  var rng = random.new(seed), sample = samples.random_sample(edit rng), were_laden = List<Bool>()
  live = plain.reachable(sample.heap, sample.roots)
  _ = collect(
    edit sample.heap,
    sample.roots,
    1 + rng.below(4),
    tuning: random_tuning(edit rng),
    schedule: (take start, job) => {
      turns.one_by_one(start, (take ready) => {
        is_skipped = skipped == were_laden.size
        were_laden.push(
          ready.workers.any(each => not each.inbox.is_empty() or each.slice is not none)
        )
        if is_skipped { ready } else { job.run_turn(ready) }
      })
    },
  )

  expect sample.heap.objects() == live
  were_laden
}

test "skipping a turn says so if the worker had mail or a slice, and is otherwise harmless" (
  seed: u64,
  choice: u8,
) {
  were_laden = collect_skipping(seed, none)
  skipped = Int(choice) % (were_laden.size + 1)
  expect panic_of(() => _ = collect_skipping(seed, skipped))
    == if were_laden.get(skipped) == true { no_turn } else { none }
}

test "a collection notices an object that's scanned twice, or not at all" {
  scans = each(0, 1, 2)
  message = panic_of(() => {
    var heap = Heap.new(20)
    root = heap.allocate(1)
    _ = collect(edit heap, [root], workers: 1, (take start, job) => {
      var shared = start
      var busy = shared.check_out() else panic("the root is waiting")
      busy.workers[0].start_turn(Stripes.new(heap_size: 20, bits: 16, workers: 1))
      busy.workers[0].unscanned = List.filled(scans, root)
      shared.check_in(job.run_turn(busy))
      shared
    })
  })

  expect message == if scans == 1 { none } else { "each survivor is scanned once" }
}

// Returns a heap whose object at 0 has one field. That may lead to the object at 64, which is in
// the next of the smallest stripes.
fn parent_and_child(is_linked: Bool) -> Heap {
  var heap = Heap.new(100)
  (parent, child) = (heap.allocate(1, 61), heap.allocate(0))
  heap.set_field(parent, 0, if is_linked { child } else { none })
  heap
}

// With these, workers go out one at a time.
const short_turns = Tuning { stripe_bits: 6, turn_size: 4 }

test "a batch counts once, however many turns its worker has before it's checked in" {
  var heap = parent_and_child(true)
  report = collect(edit heap, [0], workers: 2, tuning: short_turns, schedule: (take start, job) => {
    turns.one_by_one(start, (take ready) => job.run_turn(job.run_turn(ready)))
  })

  expect report.efforts.map(effort => (effort.batches_sent, effort.references_sent))
    == [(1, 1), (0, 0)]
}

type Difference = field | object | root | workers | stripes | turns

test "a worker can't be run by another collection's marking" {
  difference = each(Difference.all)
  message = panic_of(() => {
    var outer = parent_and_child(false), inner = parent_and_child(difference is :field)
    var root: Address = 0, workers = 2, tuning = short_turns
    match difference {
      :field => {}
      :object => _ = inner.allocate(0)
      :root => root = 64
      :workers => workers = 3
      :stripes => tuning.stripe_bits = 7
      :turns => tuning.turn_size = 5
    }

    _ = collect(edit outer, [0], workers: 2, tuning: short_turns, schedule: (take start, job) => {
      _ = collect(
        edit inner,
        [root],
        workers,
        (take other, _) => on_threads(other, job),
        tuning,
      ) catch _ {
        panic("the root is an object")
      }

      on_threads(start, job)
    })
  })

  expect message == "a worker was run by another collection"
}

// Starts two collections, and lets `mix` handle both exchanges. Then it finishes each one by the
// marking that `mix` left with it.
fn collect_both(
  edit outer: Heap,
  edit inner: Heap,
  mix: fn(edit Exchange, edit Exchange, Marking, Marking),
) {
  _ = collect(edit outer, [0], 2, tuning: short_turns, schedule: (take outer_start, outer_job) => {
    var first = outer_start
    _ = collect(edit inner, [0], 2, tuning: short_turns, schedule: (take start, inner_job) => {
      var second = start
      mix(edit first, edit second, outer_job, inner_job)
      on_threads(second, inner_job)
    }) catch _ {
      panic("the root is an object")
    }

    on_threads(first, outer_job)
  })
}

fn take_turn(edit shared: Exchange, job: Marking) -> Bool {
  ready = shared.check_out() else return false
  shared.check_in(job.run_turn(ready))
  true
}

test "a scheduler can't return another collection's exchange" {
  message = panic_of(() => {
    var outer = parent_and_child(false), inner = parent_and_child(true)
    collect_both(edit outer, edit inner, (edit first, edit second, first_job, second_job) => {
      while take_turn(edit first, first_job) or take_turn(edit second, second_job) {}
      swap(edit first, edit second)
    })
  })

  expect message == "the scheduler returned another collection's exchange"
}

test "a store that was refused doesn't make one heap pass for another" {
  message = panic_of(() => {
    var outer = parent_and_child(false), inner = parent_and_child(false)
    _ = collect(edit inner, [0], workers: 2, on_threads)
    outer.set_field(0, 0, 64)
    expect inner.set_field(0, 0, 64) fails :not_an_object(64)
    collect_both(edit outer, edit inner, (edit first, _, _, inner_job) => {
      _ = take_turn(edit first, inner_job)
    })
  })

  expect message == "a worker was run by another collection"
}

test "heaps that were alike until they were compacted can't pass for each other" {
  message = panic_of(() => {
    var outer = Heap.new(100)
    (root, _, child) = (outer.allocate(1), outer.allocate(0), outer.allocate(0))
    outer.set_field(root, 0, child)
    var inner = copy outer, roots = [root]
    _ = compact(edit outer, edit roots, workers: 2, on_threads)
    _ = compact(edit inner, edit roots, workers: 2, on_threads, pins: [child])
    collect_both(edit outer, edit inner, (edit first, _, _, inner_job) => {
      _ = take_turn(edit first, inner_job)
    })
  })

  expect message == "a worker was run by another collection"
}

type Mistake = returns_early | skips_turn | mixes_up_pins

test "a compacting collection catches a scheduler's mistakes too" {
  mistake = each(Mistake.all)
  message = panic_of(() => {
    var outer = parent_and_child(false), inner = parent_and_child(false)
    var roots = [Address(0)], inner_roots = [Address(0)]
    _ = compact(edit outer, edit roots, workers: 2, (take start, job) => {
      var shared = start
      match mistake {
        :returns_early => return shared
        :skips_turn => shared.check_in(shared.check_out() else panic("the root is waiting"))
        :mixes_up_pins => {
          _ = compact(
            edit inner,
            edit inner_roots,
            2,
            (take other, _) => on_threads(other, job),
            pins: [64],
          ) catch _ {
            panic("the root and the pin are objects")
          }
        }
      }

      on_threads(shared, job)
    })
  })

  expect message == match mistake {
    :returns_early => "the scheduler returned before marking had finished"
    :skips_turn => no_turn
    :mixes_up_pins => "a worker was run by another collection"
  }
}

// Sends out a worker from each exchange, and checks it in to the other.
fn trade_workers(edit first: Exchange, edit second: Exchange, job: Marking, second_job: Marking) {
  one = first.check_out() else panic("a worker is ready")
  other = second.check_out() else panic("a worker is ready")
  second.check_in(job.run_turn(one))
  first.check_in(second_job.run_turn(other))
}

test "a worker can't be checked in to another collection" {
  message = panic_of(() => {
    var outer = parent_and_child(false), inner = parent_and_child(true)
    collect_both(edit outer, edit inner, trade_workers)
  })

  expect message == "a worker was checked in to another collection"
}

test "collections of the same heap can only trade workers while they're in step" {
  head_start = each(0, 2)
  message = panic_of(() => {
    var outer = Heap.new(100)
    (root, child) = (outer.allocate(1, 61), outer.allocate(1))
    outer.set_field(root, 0, child)
    outer.set_field(child, 0, root)
    var inner = copy outer
    collect_both(edit outer, edit inner, (edit first, edit second, first_job, second_job) => {
      for _ in 0..head_start { _ = take_turn(edit first, first_job) }
      trade_workers(edit first, edit second, first_job, second_job)
    })

    expect outer.objects() == [root, child] and inner.objects() == [root, child]
  })

  expect message
    == if head_start == 0 { none } else { "a worker was checked in to another collection" }
}

const scheduler_mistakes: List<Text> = [
  no_turn,
  "a worker was checked in to another collection",
  "a worker was run by another collection",
  "the scheduler returned another collection's exchange",
  "the scheduler returned before marking had finished",
]

// Runs two collections at once, which may be alike. It checks workers out, runs them, checks them
// in and drops them, with no care for whose they are.
fn schedule_carelessly(seed: u64) {
  var rng = random.new(seed)
  var outer = parent_and_child(true)
  var inner = parent_and_child(rng.chance(0.8))
  (roots, inner_workers) =
    ([Address(0), 64][rng.below(2)..].list(), if rng.chance(0.3) { 1 } else { 2 })
  _ = collect(
    edit outer,
    roots,
    2,
    tuning: short_turns,
    schedule: (take outer_start, outer_job) => {
      var first = outer_start
      _ = collect(
        edit inner,
        roots,
        inner_workers,
        tuning: short_turns,
        schedule: (take start, inner_job) => {
          var second = start, out = List<Worker>()
          for _ in 0..rng.below(12) {
            edit shared = if rng.chance(0.5) { first } else { second }
            if rng.chance(0.6) {
              if shared.check_out() is some(ready) {
                out.push(if rng.chance(0.9) { outer_job.run_turn(ready) } else { ready })
              }
            } else if out.pop() is some(busy) {
              shared.check_in(busy)
            }
          }

          if rng.chance(0.2) { swap(edit first, edit second) }
          on_threads(second, inner_job)
        },
      ) catch _ {
        panic("the roots are objects")
      }

      on_threads(first, outer_job)
    },
  )
}

test "whatever a scheduler does, a panic says what its mistake was" (seed: u64) {
  if panic_of(() => schedule_carelessly(seed)) is some(message) {
    expect scheduler_mistakes.has(message)
  }
}

test "one collection can run inside another's scheduler, if they're kept apart" {
  var outer = parent_and_child(false), inner = parent_and_child(true)
  collect_both(edit outer, edit inner, (edit first, edit second, first_job, second_job) => {
    expect take_turn(edit first, first_job) and take_turn(edit second, second_job)
  })

  expect outer.objects() == [0] and inner.objects() == [0, 64]
}
