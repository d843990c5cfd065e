// A simulated heap: an array of 32-bit words, divided into objects and free runs.
//
// An object is a header, then its fields, and then its data. The header has the number of fields
// and the number of data words. A field holds a reference or null, which the methods here
// check as it's stored, so the collector can follow it without a check.
part proofs/heap

import ./extents { Extents, goes_on, is_start, is_used, start_of }
import ./fingerprint { Fingerprint }
import ./free_lists { Address, FreeLists, Run }
import ./gaps
import ./layout { Layout, keeps_order, moves_whole }
import ./redirecting
import ./references { NewObjects, Reference, null }
import ./sliding
import ./trail { Trail }
import ./unflagging

pub const header_size = 2

// An object of up to this many words is made with no branch on its size.
const small_size = 14

// A new small object is a window onto this, placed so that it has the right number of nulls.
const blanks: List<u32> = List.filled(small_size, null) + List.filled(small_size, 0)

pub type Heap {
  internal readonly words: List<u32>,
  internal extents: Extents,
  internal free: FreeLists,
  internal population: Population,
  new_objects: NewObjects = NewObjects.new(),
  internal trail: Trail = Trail.new(),

  // This has to be told of every field or count of fields that's written. Marking reads no more.
  internal readonly history: Fingerprint = Fingerprint.new(),
}
  // A call that's refused changes no word, and leaves no trace in the history.
  claim every pub method {
    if fails { @words == old @words and @history == old @history }
  }

// A number of objects, and the words that they take up, counting their headers.
pub data Population { objects: Int = 0, words: Int = 0 }

internal fn Population.total(parts: [Population]) -> Population {
  Population { objects: parts.sum(part => part.objects), words: parts.sum(part => part.words) }
}

// No free run is long enough for an object of this many words.
pub data OutOfRoom { words: Int }

OutOfRoom is Shown {
  fn text(self) -> Text { "the heap has no free run of {@words} words" }
}

// Growing would have given the heap this many words, and it has to have fewer than 2^32.
pub data TooLarge { words: Int }

TooLarge is Shown {
  fn text(self) -> Text { "a heap can't have {@words} words" }
}

pub type BadAccess = not_an_object(Address) | index_out_of_range(Int)

BadAccess is Shown {
  fn text(self) -> Text {
    match self {
      :not_an_object(address) => "no object starts at address {address}"
      :index_out_of_range(index) => "the object has nothing at index {index}"
    }
  }
}

// The positions in the heap from `start` up to `end`.
pub data Span { start: Size, end: Size }

pub inline fn fields_of(words: [u32], object: Address) -> Span {
  start = Int(object) + header_size
  Span { start, end: start + words[object] }
}

// An object ends where its data does.
pub inline fn data_of(words: [u32], object: Address) -> Span {
  start = fields_of(words, object).end
  Span { start, end: start + words[Int(object) + 1] }
}

pub inline fn Span.size(self) -> Int { @end - @start }

fn Span.position(self, index: Int) -> Int fails BadAccess {
  if not 0 <= index < @size() { fail :index_out_of_range(index) }
  @start + index
}

// Whether the objects are all inside the heap, and each one's extent ends where its header says.
pub spec fn agrees_with_headers(blocks: [u64], words: [u32]) -> Bool {
  every word in 0..64 * blocks.size {
    if extents.goes_on(blocks, word) {
      object = extents.start_of(blocks, word)
      word + 1 < words.size
        and extents.goes_on(blocks, word + 1)
          == (word + 2 < object + header_size + words[object] + words[object + 1])
    }
  }
}

// Where an object ends, going by its header.
pub spec fn end_of(words: [u32], object: Int) -> Int {
  if 0 <= object < words.size - 1 {
    object + header_size + words[object] + words[object + 1]
  } else {
    object
  }
}

// Whether a word is one of an object's fields, and not a header, data or free.
pub spec fn is_field(word: Int, blocks: [u64], words: [u32]) -> Bool {
  object = start_of(blocks, word)
  is_start(blocks, object)
    and object < words.size
    and object + header_size <= word < object + header_size + words[object]
}

// Whether a reference to this address would be flagged as it's stored.
spec fn Heap.would_flag(self, address: Address) -> Bool {
  @new_objects.has_leaf(address, @words.size)
}

// Whether a new object's header has its number of fields, and it's only taken for a leaf if that's
// zero. No other object has come to be taken for one.
spec fn is_noted(object: Address, fields: u32, before: Heap, after: Heap) -> Bool {
  object < after.words.size - 1 and after.words[object] == fields and every address: Address {
    if after.would_flag(address) {
      if address == object { fields == 0 } else { before.would_flag(address) }
    }
  }
}

// Returns an empty heap of that many 32-bit words.
pub fn Heap.new(words: u32) -> Heap {
  claim result.words.size < 64 * result.extents.blocks.size  // The extents cover every word.
  claim every address: Address { not result.would_flag(address) }

  var free = FreeLists.new()
  if words > 0 { free.add(Run { start: 0, size: words }) }
  Heap {
    words: List.filled(words, 0),
    extents: Extents.new(words),
    free,
    population: Population {},
  }
}

// Returns how many words the heap has, free or not.
pub fn Heap.size(self) -> Size { @words.size }

// Adds that many free words at the heap's end, where they join any run that reaches it. This
// collects nothing and moves nothing. It fails, and changes nothing, if the heap would have 2^32
// words or more.
pub fn Heap.grow(edit self, words: Size) fails TooLarge {
  spec wanted = old @words.size + words

  claim if wanted < 1 << 32 {
    succeeds and @size() == wanted
  } else {
    fails TooLarge { words: wanted }
  }

  claim if fails or words == 0 { identical(self, old self) }

  // Each new word is in one more free run, and each old one is in as many as before.
  claim if succeeds {
    every word: Int {
      @free.times_listed(word)
        == (old @free).times_listed(word) + Int(old @words.size <= word < wanted)
    }
  }

  // No object comes to be taken for a leaf.
  claim every address: Address {
    if address < old @words.size - 1 and @would_flag(address) { (old self).would_flag(address) }
  }

  old_size = @words.size
  new_size = u32.of(old_size + words) else fail TooLarge { words: old_size + words }
  if words == 0 { return }

  if references.leaf_flag(new_size) != references.leaf_flag(old_size) {
    unflagging.drop_flags(edit @words, @extents)
    @history.note(u32(old_size), new_size)
  }

  lengthen(edit @words, new_size)
  @extents.grow_to(new_size)
  @free.add_joined(Run { start: Address(old_size), size: u32(words) })
}

// Fresh memory takes no room until it's written to, but lengthening a list in place writes all that
// it adds. So this copies the old words if they're the smaller part. Either way, a large heap
// needs room for no more than `size` words.
fn lengthen(edit words: List<u32>, size: Size) {
  require size >= words.size
  claim words.size == size and words[..old words.size] == old words

  if words.size <= size / 2 {
    shorter = replace(edit words, List.filled(size, 0))
    words[..shorter.size].copy_from(shorter)
  } else {
    words.reserve_exact(size - words.size)
    words.grow_to(size, 0)
  }
}

// Makes an object whose fields are null and whose data is zero. It takes two more words for its
// header. This never collects, since only the caller knows the roots.
pub inline fn Heap.allocate(edit self, fields: u32, data_words: u32 = 0) -> Address
    fails OutOfRoom {
  claim if succeeds { is_noted(result, fields, old self, self) }
  claim if fails { identical(@new_objects, old @new_objects) }
  claim @words.size == old @words.size and @extents.blocks.size == old @extents.blocks.size

  size = header_size + Int(fields) + Int(data_words)
  if size > small_size { return @allocate_large(fields, data_words) }
  object = @make_room(u32(size), fields)

  // Nothing predicts an object's size, so this always writes the same number of pairs of words. The
  // spare ones all go at the object's end.
  edit body = @words[object..Int(object) + size]
  blank = blanks[small_size - header_size - Int(fields)..]
  for pair in 1..small_size / 2 {
    at = min(2 * pair, size - 2)
    body[at..at + 2].copy_from(blank[at..at + 2])
  }

  (body[0], body[1]) = (fields, data_words)
  object
}

fn Heap.allocate_large(edit self, fields: u32, data_words: u32) -> Address fails OutOfRoom {
  size = header_size + Int(fields) + Int(data_words)
  if size > @words.size { fail OutOfRoom { words: size } }
  object = @make_room(u32(size), fields)
  edit body = @words[object..Int(object) + size]
  (body[0], body[1]) = (fields, data_words)
  body[header_size..header_size + Int(fields)].fill(null)
  body[header_size + Int(fields)..].fill(0)
  object
}

// Finds room for an object, and counts it.
inline fn Heap.make_room(edit self, size: u32, fields: u32) -> Address fails OutOfRoom {
  require size >= header_size

  object = @free.reserve(size, later => {
    @words.prefetch(later)
    @words.prefetch(Int(later) + size - 1)
    @extents.prefetch(later)
  }) else fail OutOfRoom { words: size }

  @extents.add(object, Int(object) + size)
  @new_objects.add(object, fields, @words.size)
  @history.note(object, fields)
  @population.objects += 1
  @population.words += size
  object
}

// Whether an object starts at this address.
pub inline fn Heap.has(self, address: Address) -> Bool { @extents.has(address) }

// Returns the address of every object, in rising order.
pub fn Heap.objects(self) -> List<Address> { @extents.starts() }

pub fn Heap.in_use(self) -> Population { @population }

// Returns the free runs, as one list for each class of sizes, from the smallest class to the
// largest.
pub fn Heap.free_lists(self) -> [List<Run>] { @free.by_class }

pub inline fn Heap.field_count(self, object: Address) -> Int fails BadAccess {
  @fields(object).size()
}

pub inline fn Heap.data_size(self, object: Address) -> Int fails BadAccess { @data(object).size() }

// Returns the object that a field refers to, or none if it's null.
pub inline fn Heap.field(self, object: Address, index: Int) -> Address? fails BadAccess {
  target = @words[@fields(object).position(index)]
  if target == null { none } else { references.address_of(target, @words.size) }
}

pub inline fn Heap.set_field(edit self, object: Address, index: Int, target: Address?)
    fails BadAccess {
  // The field leads to the target, and is only flagged if that's remembered as a leaf.
  claim if succeeds and target is some(address) and address < @words.size - 1 < null {
    stored = @words[object + header_size + index]
    stored != null
      and references.address_of(stored, @words.size) == address
      and references.is_leaf(stored, @words.size) == @would_flag(address)
  }

  claim identical(@new_objects, old @new_objects)

  position = @fields(object).position(index)

  // A store that misses the cache would hold up all those after it.
  @words.prefetch(position)
  if target is some(address) {
    @check_object(address)
    @store(position, @new_objects.reference_to(address, @words.size))
    @trail.note_store(object, index, address, max_size: @population.objects)
  } else {
    @store(position, null)
  }
}

inline fn Heap.store(edit self, position: Int, reference: Reference) {
  @words[position] = reference
  @history.note(u32.wrap(position), reference)
}

pub inline fn Heap.data_word(self, object: Address, index: Int) -> u32 fails BadAccess {
  @words[@data(object).position(index)]
}

// Data keeps nothing alive, even if it looks like an address.
pub inline fn Heap.set_data_word(edit self, object: Address, index: Int, value: u32)
    fails BadAccess {
  position = @data(object).position(index)
  @words[position] = value
}

// What rearranging relies on.
pub spec fn is_layout_of(layout: Layout, words: [u32]) -> Bool {
  layout.pins_only_objects()
    and words.size < 64 * layout.survivors.blocks.size
    and agrees_with_headers(layout.survivors.blocks, words)
}

// Whether each object is whole at its place, and there are no others.
pub spec fn is_rearranged(layout: Layout, before: [u32], after: [u32], blocks: [u64]) -> Bool {
  after.size == before.size
    and agrees_with_headers(blocks, after)
    and (every object in 0..before.size {
      if is_start(layout.survivors.blocks, object) {
        is_start(blocks, layout.place(object)) and is_copied(object, layout, before, after)
      }
    })
    and every address in 0..64 * blocks.size {
      not is_start(blocks, address) or any object in 0..before.size {
        is_start(layout.survivors.blocks, object) and layout.place(object) == address
      }
    }
}

// Whether an object's header and data are the same at its place, and its fields are redirected.
pub spec fn is_copied(object: Int, layout: Layout, before: [u32], after: [u32]) -> Bool {
  (place, size) = (layout.place(object), end_of(before, object) - object)
  0 <= object <= before.size - size
    and before.size <= null
    and size >= header_size
    and place + size <= after.size
    and every offset in 0..size {
      word = before[object + offset]
      after[place + offset]
        == if header_size <= offset < header_size + before[object] {
          redirecting.redirected(word, layout, before.size)
        } else {
          word
        }
    }
}

pub spec fn has_extents_of(layout: Layout, blocks: [u64], heap_size: Int) -> Bool {
  blocks.size == heap_size / 64 + 1 and every word in 0..64 * blocks.size {
    goes_on(blocks, word) == sliding.is_filled(word, layout, 64 * layout.survivors.blocks.size)
  }
}

// Moves the objects of a heap that has just been collected to their places in a layout of them.
// Returns those whose address changed.
internal fn Heap.rearrange(edit self, layout: Layout) -> Population {
  spec is_valid = is_layout_of(layout, old @words)

  claim @words.size == old @words.size and @words.size <= null
  claim if is_valid { is_rearranged(layout, old @words, @words, @extents.blocks) }

  // The extents and the free lists come from the layout alone.
  claim if is_valid { has_extents_of(layout, @extents.blocks, @words.size) }
  claim identical(some(@free), gaps.rebuilt(old @free, @extents, u32(@words.size)))

  // No object is taken for a leaf because one used to be at its address.
  claim every address: Address { not @would_flag(address) }

  redirecting.redirect_fields(edit @words, layout)
  spec redirected = @words
  slid = sliding.slide(edit @words, layout, edit @history)
  proof if is_valid {
    rearranges(layout, old @words, redirected, @words, slid.extents.blocks)
  }

  @extents = take slid.extents
  gaps.rebuild(edit @free, @extents, u32(@words.size))
  @trail.follow_moves(layout)

  // An object with fields may now be where a leaf was.
  @new_objects = NewObjects.new()
  slid.moved
}

internal inline fn Heap.check_object(self, address: Address) fails BadAccess {
  if not @has(address) { fail :not_an_object(address) }
}

inline fn Heap.fields(self, object: Address) -> Span fails BadAccess {
  @check_object(object)
  fields_of(@words, object)
}

inline fn Heap.data(self, object: Address) -> Span fails BadAccess {
  @check_object(object)
  data_of(@words, object)
}
