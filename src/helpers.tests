import ./sketch

test "a helper that's put back leaves no one else its slot, even if that had become free" {
  warehouse = sketch.warehouse("=a")
  helper =
    mover_at("AL10", "a", warehouse, [warehouse.slot("AL10").limits]) else panic("it's measured")
  var allocation = Allocation {}, reached = Reached()
  for slot in [SlotId("AL10"), SlotId("AL20")] { allocation.free[slot] = warehouse.slot(slot) }
  allocation.give("AL20", helper)
  expect put_back(edit allocation, helper, edit reached)
  expect allocation.free.keys() == ["AL20"] and allocation.given.is_empty()
}
