// Says where a compacting collection leaves each survivor. It has its own record of them, so
// nothing that happens to the heap later can change its answers.
import ./extents { Extents }
import ./free_lists { Address, FreeLists }
import ./layout { Layout, is_pinned }

pub type Lookup { internal readonly survivors: Survivors }

internal type Survivors = stayed(Extents) | moved(Layout)

// The survivors, where they were before any moved.
internal spec fn Lookup.old_extents(self) -> Extents {
  match @survivors {
    :stayed(objects) => objects
    :moved(layout) => layout.survivors
  }
}

internal spec fn Lookup.place(self, object: Int) -> Int {
  if @survivors is :moved(layout) { layout.place(object) } else { object }
}

// Decides where a swept heap's objects go. They stay if moving them wouldn't help with the need.
internal fn plan_moves(
  objects: Extents,
  free: FreeLists,
  heap_size: u32,
  pins: [Address],
  need: Int?,
) -> Lookup {
  claim result.old_extents() == objects
  claim match result.survivors {
    :stayed(_) => need is not none
    :moved(layout) => every word in 0..64 * layout.pinned.size {
      is_pinned(layout.pinned, word) == pins.any(pin => pin == word)
    }
  }

  if need is some(size) and free.has_run_of(size) { return Lookup { survivors: :stayed(objects) } }
  layout = Layout.new(objects, pins)
  if need is some(size) and layout.longest_gap(pins, heap_size) < max(size, 1) {
    return Lookup { survivors: :stayed(objects) }
  }

  Lookup { survivors: :moved(layout) }
}

// Returns the new address of the survivor that was at this one, or none if no survivor was.
pub inline fn Lookup.new_address(self, old_address: Address) -> Address? {
  claim (result is not none) == @old_extents().has(old_address)
  claim if result is some(address) { address == @place(old_address) }

  match @survivors {
    :stayed(objects) if objects.has(old_address) => old_address
    :moved(layout) if layout.survivors.has(old_address) => layout.destination(old_address)
    else => none
  }
}
