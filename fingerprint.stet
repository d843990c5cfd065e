// Tells one collection from another, so that a scheduler can't mix them up unnoticed.
//
// A package with no grants has no counter or random number to make an id from. So a heap or a
// collection is known by a hash of all that has happened to it. Two with the same past can stand in
// for each other. This catches mistakes, and isn't meant to stop a caller who forges a match.

pub type Fingerprint { hash: u64 = 0x243f_6a88_85a3_08d3 }

pub fn Fingerprint.new() -> Fingerprint { Fingerprint {} }

// Notes an event, which is described by two numbers.
pub inline fn Fingerprint.note(edit self, first: u32, second: u32) {
  @hash = (@hash *% 0x9e37_79b9_7f4a_7c15 +% first).rotate_left(32) +% second
}
