// The scheduler that README.md gives. The benchmarks and the tests use it too, though it only gets
// real threads in a built program.
import marker { Exchange, Marking }
import parallel

// Lends the collector threads, and a lock for its exchange.
pub fn on_threads(take exchange: Exchange, marking: Marking) -> Exchange {
  parallel.work_through(
    exchange,
    at_once: marking.worker_count(),
    next: Exchange.check_out,
    run: (take worker) => marking.run_turn(worker),
    finish: Exchange.check_in,
  )
}
