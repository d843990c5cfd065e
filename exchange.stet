// Where workers trade batches and share out long arrays, and where they rest between turns. This is
// the only state that threads share while marking, and they use it under one lock.
//
// A worker is moved out for each turn, so no two threads can have the same one. When it comes back,
// all of its batches are posted, full or not. So a batch can only be half filled while its worker
// is out, and one look under the lock shows whether marking has finished.
import ./free_lists { Address }
import ./heap { Span }
import ./stripes { Stripes }
import ./worker { Batch, Worker }

pub type Exchange {
  resting: List<Worker?>,  // A worker's place is empty while it's out on a turn.
  mailboxes: List<List<Batch>>,
  long_arrays: List<Span> = [],  // The fields of each that haven't been handed out yet.
  slice_size: Size where it > 0,
  next_to_ask: Size = 0,
}

// The roots are the first batches.
pub fn Exchange.new(stripes: Stripes, roots: [Address], slice_size: Size) -> Exchange {
  require slice_size > 0

  var batches = List<Batch>.filled(stripes.workers, [])
  worker.route(roots, stripes, edit batches)

  var exchange = Exchange {
    resting: List.filled_by(stripes.workers, number => some(Worker.new(number, stripes))),
    mailboxes: List.filled(stripes.workers, []),
    slice_size,
  }

  post(edit batches, edit exchange.mailboxes)
  exchange
}

// Sends out a resting worker that has something to do, with its mail. They're asked in rotation, so
// that no mailbox grows for long when there are more workers than threads.
pub fn Exchange.check_out(edit self) -> Worker? {
  number = try (@find_ready(@next_to_ask, @resting.size) else @find_ready(0, @next_to_ask))
  @next_to_ask = number + 1
  var ready = @resting[number].take() else panic("a ready worker is resting")
  swap(edit ready.inbox, edit @mailboxes[number])

  // The workers that have least to do take most of an array.
  if ready.unscanned.size < @slice_size { ready.slice = cut_slice(edit @long_arrays, @slice_size) }
  ready
}

// Takes a worker back after its turn, and posts its batches and the long arrays that it found.
pub fn Exchange.check_in(edit self, take returning: Worker) {
  require returning.inbox.is_empty(), returning.slice is none

  post(edit returning.outboxes, edit @mailboxes)
  @long_arrays.append(returning.long_arrays.take())
  number = returning.number
  @resting[number] = returning
}

// Whether every worker is resting, with nothing to scan, no mail and no array to help with.
pub fn Exchange.is_finished(self) -> Bool {
  @resting.all(place => place is not none) and @find_ready(0, @resting.size) is none
}

// Declares marking finished, and returns the workers in order.
pub fn Exchange.finish(take self) -> List<Worker> {
  require @is_finished()

  var workers = List<Worker>()
  for place in take @resting { workers.push(place else panic("every worker is resting")) }
  workers
}

fn Exchange.find_ready(self, from: Size, to: Size) -> Size? {
  for number in from..to {
    if @resting[number] is some(resting)
        and not (resting.unscanned.is_empty()
          and @mailboxes[number].is_empty()
          and @long_arrays.is_empty()) {
      return number
    }
  }

  none
}

// A batch is moved and not copied, so the lock is held only briefly.
fn post(edit batches: [Batch], edit mailboxes: [List<Batch>]) {
  for owner in 0..batches.size {
    if not batches[owner].is_empty() { mailboxes[owner].push(batches[owner].take()) }
  }
}

// Removes up to `slice_size` fields from the front of the last array.
fn cut_slice(edit arrays: List<Span>, slice_size: Size) -> Span? {
  array = try arrays.pop()
  if array.size() <= slice_size { return array }
  cut = array.start + slice_size
  arrays.push(Span { start: cut, end: array.end })
  Span { start: array.start, end: cut }
}
