// What a field holds: null, or an object's address and perhaps a flag.
//
// The flag says that the object is a leaf, with no fields, so marking needn't fetch it from memory.
// An object's fields are fixed when it's made, so a flag is never wrong. But one may be missing.
import ./free_lists { Address }

pub type Reference = u32

// No object can start at a heap's last word, so this never refers to one, with or without a flag.
pub const null: Reference = 0xffff_ffff

// Returns the flag's bit, or 0 for a heap whose addresses need all of their bits.
pub inline fn leaf_flag(heap_size: Size) -> u32 { u32(heap_size <= 1 << 31) << 31 }

pub inline fn address_of(reference: Reference, heap_size: Size) -> Address {
  claim result == if is_leaf(reference, heap_size) { reference - (1 << 31) } else { reference }

  reference & ~leaf_flag(heap_size)
}

pub inline fn is_leaf(reference: Reference, heap_size: Size) -> Bool {
  // A plain address is never taken for a flagged one, however high it is.
  claim if reference < heap_size { not result }

  reference & leaf_flag(heap_size) != 0
}

// Returns the reference to an object that has moved to this address. It keeps its flag.
pub inline fn moved_to(reference: Reference, address: Address, heap_size: Size) -> Reference {
  claim if address <= address_of(reference, heap_size) {
    result == address + reference - address_of(reference, heap_size)
  }

  address | (reference & leaf_flag(heap_size))
}

// Remembers which of the newest objects are leaves. Reading a target's header to find out would
// slow every store, and most leaves are stored soon after they're made.
pub type NewObjects { by_low_bits: [Reference; 256] }

// Whether an object at this address is remembered as a leaf.
pub spec fn NewObjects.has_leaf(self, object: Address, heap_size: Size) -> Bool {
  object < heap_size - 1
    and heap_size <= 1 << 31
    and @by_low_bits[object & 255] == object + (1 << 31)
}

pub fn NewObjects.new() -> NewObjects {
  claim every heap_size: Size {
    every object: Address { not result.has_leaf(object, heap_size) }
  }

  NewObjects { by_low_bits: [null; 256] }
}

// This has to be told of every object, so that it forgets a leaf that had the same address.
pub inline fn NewObjects.add(edit self, object: Address, fields: u32, heap_size: Size) {
  // An address is only remembered as a leaf while the latest object there has no fields.
  claim every address: Address {
    if object < heap_size and @has_leaf(address, heap_size) {
      if address == object { fields == 0 } else { (old self).has_leaf(address, heap_size) }
    }
  }

  @by_low_bits[object & 255] = object | (leaf_flag(heap_size) * u32(fields == 0))
}

pub inline fn NewObjects.reference_to(self, object: Address, heap_size: Size) -> Reference {
  claim if object < heap_size - 1 < null {
    result != null
      and address_of(result, heap_size) == object
      and is_leaf(result, heap_size) == @has_leaf(object, heap_size)
  }

  flag = leaf_flag(heap_size)
  object | (flag * u32(@by_low_bits[object & 255] == object | flag))
}
