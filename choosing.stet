// Decides who goes out next, or that a thread is held back. Nothing here changes the exchange.
//
// A thread is held back for two reasons, and only while another has a worker out:
// - There's too much mail. If most references lead to one worker's stripes, the others send them
//   faster than it can mark them. A worker then only goes out if it will use up more than it sends.
// - There's too little to share, as pace.stet judges. Once everyone is back, one thread takes over.
part of exchange

// A worker with this many turns' worth of mail is busy, and takes no slice. It then scans a turn's
// worth of objects and perhaps one more, so it sends fewer references than it took, unless turns
// are too small for a whole group of objects.
const busy_turns = 2

// The exchange is crowded when the mail, with what workers have carried out, comes to this many
// turns' worth. That's more than `busy_turns` for each of 256 workers, so one of them is then busy,
// or is out.
const crowded_turns = 768

// A worker that has something to do, and whether the others go with it. crew.stet has the kinds.
type Choice { ready: Size, kind: Lineup }
type Lineup = single | narrow | takeover

fn Exchange.choose(self) -> Choice? {
  claim if result is none { may_turn_away(self) }
  claim if result is some(choice) {
    may_go(choice.ready, self)
      and (choice.kind is :single or (@long_arrays.size == 0 and @is_everyone_back()))
  }

  ready = try @choose_worker()
  if @long_arrays.is_empty() and @pace.is_too_little(@waiting()) {
    return if @is_everyone_back() { Choice { ready, kind: :takeover } } else { none }
  }

  Choice { ready, kind: if @is_narrow() { :narrow } else { :single } }
}

// A busy worker goes first, so that it doesn't queue for a thread behind those that would add to
// its mail. When the exchange is crowded, no other may go.
fn Exchange.choose_worker(self) -> Size? {
  claim match result {
    some(number) => may_go(number, self)
    none => is_idle(self) or (is_crowded(self) and @resting.any(place => place is none))
  }

  proof has_a_large_one(@mail.counts, busy_turns * @turn_size)
  busy = @next_ready(least_mail: busy_turns * @turn_size)
  if busy is not none or @has_too_much_mail() { return busy }
  @next_ready(least_mail: 0)
}

fn Exchange.has_too_much_mail(self) -> Bool {
  (@mail.total + @carried.sum()) / crowded_turns >= @turn_size
}

// Whether every worker is resting, and only a few objects are waiting to be marked or scanned.
fn Exchange.is_narrow(self) -> Bool {
  claim if result { @long_arrays.size == 0 and @is_everyone_back() }

  if not @long_arrays.is_empty() or not @is_everyone_back() { return false }

  // Lists that are in order of address seldom change owner, so they can go on side by side.
  is_mid_list = @resting.any(place => place is some(resting) and not resting.unscanned.is_empty())
  if is_mid_list and @tracker?.lists_are_in_order == true { return false }
  @waiting() <= @pace.narrow_limit()
}

// The references and objects that are here, and not out with a worker.
fn Exchange.waiting(self) -> Int { @mail.total + @queued }

// They're asked in rotation, so that no mailbox grows for long when there are more workers than
// threads.
fn Exchange.next_ready(self, least_mail: Int) -> Size? {
  @find_ready(@next_to_ask, @resting.size, least_mail) else @find_ready(0, @next_to_ask, least_mail)
}

fn Exchange.find_ready(self, from: Size, to: Size, least_mail: Int) -> Size? {
  claim match result {
    some(number) => from <= number < to and @is_ready(number, least_mail)
    none => every number in from..to { not @is_ready(number, least_mail) }
  }

  for number in from..to {
    if @is_ready(number, least_mail) { return number }
  }

  none
}

fn Exchange.is_ready(self, number: Size, least_mail: Int) -> Bool {
  if @mail.counts[number] < least_mail { return false }
  resting = @resting[number] else return false
  not resting.unscanned.is_empty()
    or not @mail.boxes[number].is_empty()
    or not @long_arrays.is_empty()
}
