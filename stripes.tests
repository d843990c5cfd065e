test "stripes are dealt out in rotation" {
  stripes = Stripes.new(heap_size: 300, bits: 6, workers: 3)
  expect stripes.count() == 5
  expect [u32(0), 63, 64, 128, 192, 299].map(address => stripes.owner_of(address))
    == [0, 0, 1, 2, 0, 1]
  expect [0, 1, 2].map(worker => stripes.words_owned(worker)) == [128, 108, 64]
}

test "a worker's addresses fill its bitmap, in order and with no gaps" {
  stripes =
    Stripes.new(heap_size: each(0, 1, 64, 1000), bits: each(6, 7, 32), workers: each(1, 3, 256))

  var seen = List.filled(stripes.workers, 0)
  for address in 0..stripes.heap_size {
    owner = stripes.owner_of(Address(address))
    expect stripes.mark_bit(Address(address)) == seen[owner] / 2
    seen[owner] += 1
  }

  expect seen == List.filled_by(stripes.workers, worker => stripes.words_owned(worker))
}

test "a heap's last address has its owner's last bit" (
  heap_size: u32,
  bits: StripeBits,
  workers: WorkerCount,
) {
  if heap_size == 0 { return }
  stripes = Stripes.new(heap_size, bits, workers)
  last = stripes.heap_size - 1
  expect stripes.mark_bit(last) == (stripes.words_owned(stripes.owner_of(last)) - 1) / 2
}

test "multiplying by the reciprocal divides exactly" (stripe: StripeNumber, workers: WorkerCount) {
  stripes = Stripes.new(0xffff_ffff, 6, workers)
  expect stripes.rank(stripe) == stripe / workers and stripes.owner(stripe) == stripe % workers
}

test "the forms for vectors agree with the plain ones" (address: Address, bits: StripeBits) {
  for workers in 1..=256 {
    stripes = Stripes.new(0xffff_ffff, bits, workers)
    owner = stripes.owner_of(address)
    expect stripes.mark_bit_for(u32(owner), address) == stripes.mark_bit(address)
    if workers <= 32 { expect stripes.owner_among_few(address) == owner }
  }
}
