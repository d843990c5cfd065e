// The mark phase, which runs the workers' turns on as many threads as there are workers and cores.
import parallel
import ./exchange { Exchange }
import ./free_lists { Address }
import ./stripes { Stripes }
import ./worker { Worker }

// Returns the workers, whose bitmaps then have each object that a root leads to.
pub fn mark(words: [u32], roots: [Address], stripes: Stripes, turn_size: Size) -> List<Worker> {
  require turn_size > 0

  // Calls of `next` and `finish` hold the exchange's lock, and only those of `run` overlap.
  drained = parallel.work_through(
    Exchange.new(stripes, roots, turn_size),
    at_once: stripes.workers,
    next: (edit shared) => shared.check_out(),
    run: (take ready) => {
      var busy = ready
      busy.run_turn(words, stripes, turn_size)
      busy
    },
    finish: (edit shared, take returning) => shared.check_in(returning),
  )

  drained.finish()
}
