test "a reference keeps its address, and is only flagged for a leaf" {
  heap_size = each(1000, 1 << 31, (1 << 31) + 2, 0xffff_ffff)
  object = Address(each(0, 255, heap_size - 2))
  fields: u32 = each(0, 1)
  var newest = NewObjects.new()

  // A leaf was freed from the same address.
  newest.add(object, 0, heap_size)
  newest.add(object, fields, heap_size)
  reference = newest.reference_to(object, heap_size)
  expect reference != null and address_of(reference, heap_size) == object
  expect is_leaf(reference, heap_size) == (fields == 0 and heap_size <= 1 << 31)
}

test "a leaf isn't mistaken for an object with the same low bits" {
  var newest = NewObjects.new()
  newest.add(4, 1, 1000)
  newest.add(260, 0, 1000)
  expect newest.reference_to(4, 1000) == 4
}
