// One worker's part in marking. A worker holds the only copy of its stripes' mark bits, so it sets
// them with no lock, and passes each reference to another's stripe on to that worker.
//
// It works in turns. During one it touches only its own state, and reads the heap.
import ./bitmap { Bitmap }
import ./free_lists { Address }
import ./heap { Span, null }
import ./stripes { Stripes }

// Objects are scanned this many at a time, so that their cache misses overlap.
const group_size = 64

// References to objects in one worker's stripes. Some of the objects may be marked already.
pub type Batch = List<Address>

// One worker's share of a collection. It varies with the number of workers, and from run to run.
pub data Effort {
  objects_scanned: Int = 0,
  fields_scanned: Int = 0,
  array_slices: Int = 0,  // Slices of long arrays, whose fields count in fields_scanned.
  batches_sent: Int = 0,
  references_sent: Int = 0,
  turns: Int = 0,
  words_swept: Int = 0,  // The size of its stripes.
  words_kept: Int = 0,   // The size of the survivors that start in them.
}

pub type Worker {
  pub readonly number: Size,
  pub readonly marks: Bitmap,
  // These are marked, and their fields are still to do.
  pub readonly unscanned: List<Address> = [],
  pub inbox: List<Batch> = [],
  pub outboxes: List<Batch>,  // The batch that's being filled for each worker, this one included.
  pub slice: Span? = none,  // Fields of a long array, to scan in this turn.
  pub long_arrays: List<Span> = [],  // Those that it found in this turn, for all workers to share.
  pub effort: Effort = Effort {},
}

pub fn Worker.new(number: Size, stripes: Stripes) -> Worker {
  Worker {
    number,
    marks: Bitmap.new(stripes.words_owned(number)),
    outboxes: List.filled(stripes.workers, []),
  }
}

// Scans the slice and marks what's in the inbox. Then scans until it has done about `turn_size`
// objects and fields, or has none left. The references that it finds for other workers are left in
// the outboxes, and the fields of any object that has more than `turn_size` in `long_arrays`.
pub fn Worker.run_turn(edit self, words: [u32], stripes: Stripes, turn_size: Int) {
  @effort.turns += 1
  if @slice.take() is some(slice) {
    route(words[slice.start..slice.end], stripes, edit @outboxes)
    @mark_own_batch(stripes)
    @effort.array_slices += 1
    @effort.fields_scanned += slice.size()
  }

  for batch in @inbox { mark(batch, stripes, edit @marks, edit @unscanned) }
  @inbox.clear()

  var work_done = 0
  while work_done < turn_size and not @unscanned.is_empty() {
    work_done += @scan_group(words, stripes, min(group_size, turn_size - work_done), turn_size)
    @mark_own_batch(stripes)
  }

  for batch in @outboxes {
    @effort.batches_sent += Int(not batch.is_empty())
    @effort.references_sent += batch.size
  }
}

// Returns the blocks of the bitmap that are for one of this worker's stripes.
pub fn Worker.marks_in(self, stripe: Size, stripes: Stripes) -> [u64] {
  require stripes.owner(stripe) == @number

  @marks.blocks.chunk_up_to(stripes.rank(stripe), stripes.size() / 64)
}

// Scans the objects that were marked last, and returns the number of objects and fields.
fn Worker.scan_group(
  edit self,
  words: [u32],
  stripes: Stripes,
  max_objects: Size,
  max_fields: Int,
) -> Int {
  group = @unscanned.last_items(max_objects)
  for object in group { words.prefetch(object) }

  var field_count = 0
  for object in group {
    fields = heap.fields_of(words, object)
    if fields.size() > max_fields {
      @long_arrays.push(fields)
    } else {
      route(words[fields.start..fields.end], stripes, edit @outboxes)
      field_count += fields.size()
    }
  }

  object_count = group.size
  @unscanned.truncate(@unscanned.size - object_count)
  @effort.objects_scanned += object_count
  @effort.fields_scanned += field_count
  object_count + field_count
}

fn Worker.mark_own_batch(edit self, stripes: Stripes) {
  mark(@outboxes[@number], stripes, edit @marks, edit @unscanned)
  @outboxes[@number].clear()
}

// Adds each reference that isn't null to the batch for its owner.
pub inline fn route(references: [Address], stripes: Stripes, edit batches: [Batch]) {
  for target in references {
    if target != null { batches[stripes.owner_of(target)].push(target) }
  }
}

// An object is queued for scanning only as its bit is first set, and so only once.
fn mark(batch: [Address], stripes: Stripes, edit marks: Bitmap, edit unscanned: List<Address>) {
  for object in batch {
    if marks.add(stripes.mark_bit(object)) { unscanned.push(object) }
  }
}
