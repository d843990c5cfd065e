// The sweep phase. Each worker finds the gaps between the survivors that start in its own stripes,
// and never reads a dead object. A gap that leaves a stripe is closed afterward, so a free run
// always reaches from one survivor to the next, wherever the stripes end and whoever owns them.
import parallel
import ./bitmap
import ./free_lists { Address, FreeLists, Run }
import ./heap { Heap, Population, Span }
import ./stripes { Stripes }
import ./worker { Worker }

type SweptStripe {
  survivors: Population = Population {},

  // From the start of the first survivor to the end of the last, which may be in a later stripe.
  covered: Span? = none,

  // A list for each size class, up to the largest that has a gap, in order of address.
  gaps: List<List<Run>> = [],
}

// Frees each object that isn't marked, and returns the survivors in each worker's stripes.
pub fn sweep(edit target: Heap, stripes: Stripes, workers: [Worker]) -> List<Population> {
  var swept = parallel.map(workers, owner => sweep_own_stripes(target.words, stripes, owner))
  close_gaps_between(edit swept, stripes)
  target.free =
    FreeLists.of(parallel.filled_by(free_lists.class_count, class => gather(swept, stripes, class)))

  // From now on, the survivors are the only objects.
  target.starts.blocks.parallel_chunks(stripes.size() / 64, (start, edit blocks) => {
    stripe = start * 64 / stripes.size()
    blocks.copy_from(workers[stripes.owner(stripe)].marks_in(stripe, stripes))
  })

  shares = swept.map(own => Population.total(own.map(stripe => stripe.survivors)))
  target.population = Population.total(shares)
  shares
}

fn sweep_own_stripes(words: [u32], stripes: Stripes, owner: Worker) -> List<SweptStripe> {
  var swept = List<SweptStripe>()
  var stripe = Int(owner.number)
  while stripe < stripes.count() {
    swept.push(sweep_stripe(words, stripe * stripes.size(), owner.marks_in(stripe, stripes)))
    stripe += stripes.workers
  }

  swept
}

fn sweep_stripe(words: [u32], stripe_start: Size, marks: [u64]) -> SweptStripe {
  var swept = SweptStripe {}

  // No survivor comes before the heap's first gap, so the first stripe takes it as its own.
  if stripe_start == 0 { swept.covered = Span { start: 0, end: 0 } }

  bitmap.each_set_bit(marks, offset => {
    start = stripe_start + offset
    end = heap.data_of(words, Address(start)).end
    if swept.covered is some(before) { swept.add_gap(before.end, start) }
    swept.covered = Span { start: swept.covered?.start else start, end }
    swept.survivors.objects += 1
    swept.survivors.words += end - start
  })

  swept
}

// Gives each stripe the gap that follows its last survivor.
fn close_gaps_between(edit swept: [List<SweptStripe>], stripes: Stripes) {
  var next_survivor = Int(stripes.heap_size)
  for number in reverse 0..stripes.count() {
    edit stripe = swept[stripes.owner(number)][stripes.rank(number)]
    covered = stripe.covered else continue
    stripe.add_gap(covered.end, next_survivor)
    next_survivor = covered.start
  }
}

// Returns all the gaps of one size class, in order of address.
fn gather(swept: [List<SweptStripe>], stripes: Stripes, class: Int) -> List<Run> {
  var runs = List<Run>()
  runs.reserve(swept.sum(own => own.sum(stripe => stripe.gaps.get(class)?.size else 0)))
  for number in 0..stripes.count() {
    stripe = swept[stripes.owner(number)][stripes.rank(number)]
    if stripe.gaps.get(class) is some(gaps) { runs.extend(gaps) }
  }

  runs
}

inline fn SweptStripe.add_gap(edit self, start: Int, end: Int) {
  if start == end { return }
  run = Run { start: Address(start), size: u32(end - start) }
  class = free_lists.size_class(run.size)
  if class >= @gaps.size { @gaps.grow_to(class + 1, []) }
  @gaps[class].push(run)
}
