// Why the 32-bit forms of the stripes' formulas are exact.
part of stripes

// `step` is 2^32 / workers, rounded up.
proof fn fraction_gives_owner(stripe: Int, workers: Int, step: Int, fraction: Int) {
  require 0 <= stripe < 1 << 26, 1 <= workers <= 32
  require 0 <= step * workers - (1 << 32) < workers
  require fraction == stripe * (step % (1 << 32)) % (1 << 32)
  claim (fraction / 256 + 1) * workers / (1 << 24) == stripe % workers

  // Each time round the workers adds the rounding error, and that never makes up half a step.
  error = step * workers - (1 << 32)
  exact = stripe / workers * error + stripe % workers * step
  prove stripe * step == stripe / workers * (1 << 32) + exact
  prove 0 <= exact * workers - stripe % workers * (1 << 32) < 1 << 31
  prove fraction == exact
}

// The build tries every entry of the table.
const has_every_inverse: Bool = lists_inverses(odd_inverses)

fn lists_inverses(inverses: [u32]) -> Bool {
  inverses.size == 257
    and every workers in 1..inverses.size { undoes(inverses[workers], u32(workers)) }
}

proof fn is_listed(inverses: [u32], workers: WorkerCount) {
  require lists_inverses(inverses)
  claim inverses.size == 257 and undoes(inverses[workers], u32(workers))
}

fn undoes(factor: u32, workers: u32) -> Bool {
  twos = workers.trailing_zeros()
  twos <= 8 and Int(workers >> twos) << twos == workers and (workers >> twos) *% factor == 1
}

proof fn inverse_divides(rank: Int, workers: WorkerCount, multiple: u32) {
  claim odd_inverses.size == 257
  claim if rank >= 0 and multiple == rank * workers {
    (multiple >> u32(workers).trailing_zeros()) *% odd_inverses[workers] == rank
  }

  prove has_every_inverse

  is_listed(odd_inverses, workers)
  twos = u32(workers).trailing_zeros()
  odd = u32(workers) >> twos
  if rank >= 0 and multiple == rank * workers {
    prove multiple >> twos == rank * odd by { cases twos }
    inverse_cancels(rank, odd, odd_inverses[workers], multiple >> twos)
  }
}

proof fn inverse_cancels(rank: Int, odd: u32, factor: u32, product: u32) {
  require odd *% factor == 1, rank >= 0, product == rank * odd
  claim product *% factor == rank

  wraps = odd * factor / (1 << 32)
  prove odd * factor == wraps * (1 << 32) + 1
}

proof fn joins_rank_and_offset(rank: u32, address: Address, bits: StripeBits) {
  require rank <= Int(address) >> bits
  claim (rank <<% (bits - 1)) | ((address >> 1) & ((u32(1) << (bits - 1)) - 1))
      == ((Int(rank) << bits) + (Int(address) & ((1 << bits) - 1))) >> 1 by {
    cases bits
  }
}
