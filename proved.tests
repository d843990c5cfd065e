import random { Rng }
import ./demo/scheduler { on_threads }
import ./marker { Tuning }
import ./samples

// Returns a heap that has been filled, after up to three rounds of filling and either collection.
// It may have grown after each.
fn random_problem(seed: u64) -> Problem {
  // This tests what the proofs suppose.
  tested claim succeeds and result.is_valid()
  tested claim succeeds and has_each_word_once(result.heap)

  var rng = random.new(seed), subject = Heap.new(400)
  for _ in 0..rng.below(4) {
    samples.add_objects(edit subject, edit rng, 30)
    var kept = samples.random_roots(subject, edit rng)
    tuning = Tuning { stripe_bits: 6 }
    if rng.chance(0.5) {
      _ = marker.collect(edit subject, kept, workers: 2, on_threads, tuning)
    } else {
      pins = samples.random_pins(subject, edit rng)
      _ = marker.compact(edit subject, edit kept, workers: 2, on_threads, tuning, pins)
    }

    if rng.chance(0.3) { subject.grow(rng.below(100)) }
  }

  samples.add_objects(edit subject, edit rng, 30)
  roots = samples.random_roots(subject, edit rng)
  var live = Set.of(roots).keys(), next = 0
  while live.get(next) is some(object) {
    for index in 0..subject.field_count(object) {
      if subject.field(object, index) is some(child) { live.push_unique(child) }
    }

    next += 1
  }

  Problem { heap: subject, roots, live }
}

// Returns steps that finish marking, with the turns overlapped at random. The problem's last roots
// may be pins.
fn random_steps(
  problem: Problem,
  stripes: Stripes,
  turn_size: Size,
  edit rng: Rng,
  pins: [Address] = [],
) -> List<Step> {
  var steps = List<Step>(), marked = copy problem.heap
  roots = problem.roots[..problem.roots.size - pins.size]
  _ = marking.mark(
    edit marked,
    roots,
    stripes,
    turn_size,
    pins: pins,
    schedule: (take start, job) => {
      var shared = start, out = List<Crew>()
      while not shared.is_finished() {
        next: List<Step> = if out.is_empty() or rng.chance(0.6) {
          [:check_out]
        } else {
          [:run_turn(rng.below(out.size)), :check_in(out.size - 1)]
        }

        for step in next { problem.take_step(step, edit shared, edit out, job) }
        steps.extend(next)
      }

      shared
    },
  )

  steps
}

fn random_plan(problem: Problem, edit rng: Rng, pins: [Address] = []) -> Plan {
  workers = 1 + rng.below(10)
  tuning = Tuning { stripe_bits: 6 + rng.below(2), turn_size: 1 + rng.below(40) }
  stripes = Stripes.new(u32(problem.heap.size()), tuning.stripe_bits, workers)
  Plan { workers, tuning, steps: random_steps(problem, stripes, tuning.turn_size, edit rng, pins) }
}

// The claims say nothing about a call that panics, as one does if its steps leave work undone.
test "a list of steps can finish marking" (seed: u64) {
  var rng = random.new(seed)
  problem = random_problem(seed)
  stripes = Stripes.new(u32(problem.heap.size()), bits: 6, workers: 1 + rng.below(5))
  turn_size = 1 + rng.below(40)
  workers = problem.mark(stripes, turn_size, random_steps(problem, stripes, turn_size, edit rng))
  expect workers.sum(each => each.effort.objects_scanned) == problem.live.size
}

test "two plans can finish a collection, and agree" (seed: u64) {
  var rng = random.new(seed)
  problem = random_problem(seed)
  plans = List.filled_by(2, _ => random_plan(problem, edit rng))
  expect problem.has_one_outcome(plans[0], plans[1])
}

test "two plans can finish a compacting collection, and agree" (seed: u64) {
  var rng = random.new(seed)
  problem = random_problem(seed)
  root_count = rng.below(problem.roots.size + 1)
  request = Request {
    roots: problem.roots[..root_count],
    pins: problem.roots[root_count..],
    need: if rng.chance(0.5) { rng.below(400) } else { none },
  }

  plans = List.filled_by(2, _ => random_plan(problem, edit rng, request.pins))
  expect problem.compacts_one_way(request, plans[0], plans[1])
}

test "a heap that the claims are about can grow" (seed: u64, words: u8) {
  before = random_problem(seed).heap
  expect grow(before, words).size() == before.size() + words
}
