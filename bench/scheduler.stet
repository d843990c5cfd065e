// The scheduler that README.md gives.
import marker { Exchange, Marking }
import parallel

pub fn on_threads(take exchange: Exchange, marking: Marking) -> Exchange {
  parallel.work_through(
    exchange,
    at_once: marking.worker_count(),
    next: Exchange.check_out,
    run: (take worker) => marking.run_turn(worker),
    finish: Exchange.check_in,
  )
}
