// Tells a caller where a compacting collection left each survivor. It has its own record of them,
// so nothing that happens to the heap later can change its answers.
import ./extents { Extents }
import ./free_lists { Address }
import ./layout { Layout }

pub type Lookup { internal survivors: Survivors }

internal type Survivors = stayed(Extents) | moved(Layout)

// Returns the new address of the survivor that was at this one, or none if no survivor was.
pub inline fn Lookup.new_address(self, old_address: Address) -> Address? {
  match @survivors {
    :stayed(objects) if objects.has(old_address) => old_address
    :moved(plan) if plan.survivors.has(old_address) => plan.destination(old_address)
    else => none
  }
}
