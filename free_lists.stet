// The heap's unused memory, as one list of runs for each class of sizes.

// The position of a word in the heap.
pub type Address = u32

// Words that lie side by side and belong to no object.
pub data Run { start: Address, size: u32 }

pub spec fn Run.has(self, word: Int) -> Bool { @start <= word < @start + @size }

// Each size below 32 words has a class of its own, and then each power of two begins one.
pub const class_count = 58
pub type SizeClass = Int where 0 <= it < class_count

pub fn size_class(size: u32) -> SizeClass {
  require size > 0
  claim smallest_size(result) <= size
  claim result == class_count - 1 or size < smallest_size(result + 1)

  if size < 32 { Int(size) - 1 } else { size.bit_width() + 25 }
}

pub fn smallest_size(class: SizeClass) -> Int {
  if class < 31 { class + 1 } else { 1 << (class - 26) }
}

// A run's memory is asked for this many turns of its list before it's used, and the list's sooner.
const run_lead = 6
const list_lead = 32

pub type FreeLists {
  pub readonly by_class: List<List<Run>>,
  occupied: u64 = 0,     // Bit k is set if class k has a run.
  last_found: Size = 0,  // The next search of a list starts here.

  // The most runs that each list was seen to have, since it last gave memory back.
  peaks: [Size; class_count] = [0; class_count],

  // A search that fails lowers its list's limit, so that it isn't repeated.
  size_limits: [u32; class_count] = no_limits,
} where by_class.size == class_count
  claim every class, runs in @by_class {
    every run in runs { run.size <= @size_limits[class] }
  }

const no_limits = [u32.max_value(); class_count]

// How many runs a word is in.
pub spec fn FreeLists.times_listed(self, word: Int) -> Int {
  @by_class.sum(runs => runs.count(run => run.has(word)))
}

pub fn FreeLists.new() -> FreeLists { FreeLists { by_class: List.filled(class_count, []) } }

// Empties the lists, and has `fill` put each new run in the list for its class. A list keeps its
// memory while it needs half of it, since fresh pages would take longer to fault in than to fill.
pub fn FreeLists.rebuild(edit self, fill: fn(edit [List<Run>])) {
  for class, edit runs in @by_class {
    @peaks[class] = max(@peaks[class], runs.size)
    runs.clear()
  }

  fill(edit @by_class)
  (@occupied, @last_found, @size_limits) = (0, 0, no_limits)
  for class, edit runs in @by_class {
    if not runs.is_empty() { @occupied |= u64(1) << class }
    is_mostly_spare = runs.size < @peaks[class] / 2
    if is_mostly_spare { runs.shrink_to_fit() }
    if is_mostly_spare or runs.size > @peaks[class] { @peaks[class] = runs.size }
  }
}

pub inline fn FreeLists.add(edit self, run: Run) {
  class = size_class(run.size)
  @by_class[class].push(run)
  @size_limits[class] = max(@size_limits[class], run.size)
  @occupied |= u64(1) << class
}

// Adds a run, joined to any that ends where it starts. It goes last in the list for its size, and
// the other runs keep their order.
pub fn FreeLists.add_joined(edit self, run: Run) {
  claim every word: Int {
    @times_listed(word) == (old self).times_listed(word) + Int(run.has(word))
  }

  before = @remove_ending_at(run.start)?.size else 0
  @add(Run { start: run.start - before, size: before + run.size })
}

// Allocating leaves the lists in no order, so this may look at every run.
fn FreeLists.remove_ending_at(edit self, end: Address) -> Run? {
  claim (result is none)
    == (old @by_class).all(runs => runs.all(run => run.start + run.size != end))
  claim if result is some(run) { run.start + run.size == end }
  claim every word: Int {
    @times_listed(word)
      == (old self).times_listed(word) - Int(result is some(run) and run.has(word))
  }

  for class, edit runs in @by_class {
    position = runs.find_where(run => Int(run.start) + run.size == end) else continue
    if runs.size == 1 { @occupied &= ~(u64(1) << class) }
    return runs.remove(position)
  }

  none
}

// Whether any run has at least `size` words.
pub fn FreeLists.has_run_of(self, size: Int) -> Bool {
  wanted = u32.of(max(size, 1)) else return false
  @by_class[size_class(wanted)..].any(runs => runs.any(run => run.size >= wanted))
}

// Removes `size` words from the front of a run, and returns where they start. Returns none only if
// no run is long enough. It may call `foresee` with the start of a run that's soon to be used.
pub inline fn FreeLists.reserve(edit self, size: u32, foresee: fn(Address)) -> Address? {
  require size > 0

  class = try @find_fit(size)
  edit runs = @by_class[class]
  last = runs.size - 1
  run = runs[last]
  rest = Run { start: run.start + size, size: run.size - size }

  // Only a class that has many sizes can keep what's left.
  if class >= 31 and rest.size >= smallest_size(class) {
    runs[last] = rest
    return run.start
  }

  soon = runs[max(last - run_lead, 0)].start
  runs.truncate(last)
  @occupied ^= u64(last == 0) << class
  runs.prefetch(last - list_lead)
  foresee(soon)
  if rest.size > 0 { @add(rest) }
  run.start
}

// Returns a class whose last run has at least `size` words.
inline fn FreeLists.find_fit(edit self, size: u32) -> SizeClass? {
  require size > 0

  own = size_class(size)
  first_sure_fit = own + Int(size > smallest_size(own))
  sure_fits = @occupied >> first_sure_fit
  if sure_fits != 0 { return first_sure_fit + sure_fits.trailing_zeros() }
  if @move_fit_to_end(size) { own } else { none }
}

// Finds a run of at least `size` words in that size's own class, where only some are long enough,
// and swaps it with the last. Returns false if there's none.
fn FreeLists.move_fit_to_end(edit self, size: u32) -> Bool {
  require size > 0
  claim result == (old @by_class)[size_class(size)].any(run => run.size >= size)

  class = size_class(size)
  if size > @size_limits[class] { return false }

  // Carrying on from the last one that was found keeps a series of requests from passing the same
  // short runs again and again.
  edit runs = @by_class[class]
  for step in 0..runs.size {
    invariant every i, run in runs {
      first = @last_found % runs.size
      run.size < size or (if i < first { i + runs.size } else { i }) >= first + step
    }

    position = (@last_found + step) % runs.size
    if runs[position].size >= size {
      @last_found = position
      runs.swap(position, runs.size - 1)
      return true
    }
  }

  @size_limits[class] = runs.max_by(run => run.size)?.size else 0
  false
}
