// Ways for a test to order the workers' turns. In a test, `work_through` ends each turn before it
// starts the next, so these also overlap them as threads would.
//
// Each goes on until marking has finished. It passes each crew to `run`, which gives it its turn
// and may look at it before and after.
import random { Rng }
import ./crew { Crew }
import ./exchange { Exchange }

type Runner = fn(take Crew) -> Crew

// Checks each crew in before it checks out the next.
pub fn one_by_one(take start: Exchange, run: Runner) -> Exchange {
  var shared = start
  while shared.check_out() is some(ready) { shared.check_in(run(ready)) }
  shared
}

// Checks out every crew that's ready before it runs any, as `work_through` does on threads. `pick`
// is shown those that are out, oldest first, and returns the position of the one to run.
pub fn all_out(take start: Exchange, pick: fn([Crew]) -> Int, run: Runner) -> Exchange {
  var shared = start, out = List<Crew>()
  while not shared.is_finished() {
    while shared.check_out() is some(ready) { out.push(ready) }
    expect not out.is_empty()
    shared.check_in(run(out.remove(pick(out))))
  }

  expect out.is_empty() and shared.check_out() is none
  shared
}

// Lets any number of crews be out at once, and brings them back in any order. `meddle` may change
// the exchange before each step.
pub fn at_random(
  take start: Exchange,
  edit rng: Rng,
  meddle: fn(edit Exchange, edit Rng),
  run: Runner,
) -> Exchange {
  var shared = start, out = List<Crew>()
  while not shared.is_finished() {
    meddle(edit shared, edit rng)
    if out.is_empty() or rng.chance(0.6) {
      if shared.check_out() is some(ready) { out.push(ready) } else { expect not out.is_empty() }
    } else {
      shared.check_in(run(out.swap_remove(rng.below(out.size))))
    }
  }

  expect out.is_empty()
  shared
}
