// Decides which safe pallets move to make room for overloaded ones. Those are the helpers.
import ./allocation { Allocation, Given, Reached }
import ./homes
import ./movers { Mover, mover_at }
import ./racks { Racks }
import ./warehouse { Limits, Slot, SlotId, Warehouse }

pub data Helper { mover: Mover, stands_in: Slot }

// Returns all that could be helpers: the pallets that are safe in a slot where they aren't booked.
pub fn candidates(warehouse: Warehouse, racks: Racks, sizes: [Limits]) -> List<Helper> {
  warehouse.slots.filter_map((id, slot) => {
    :pallet(pallet) = try racks.contents.get(id) else return none
    if not warehouse.can_hold(id, pallet) or warehouse.record(pallet).booked.has(id) { return none }
    mover = mover_at(id, pallet, warehouse, sizes) else panic("it fits its own slot")
    Helper { mover, stands_in: slot }
  })
}

// Improves an allocation of the `free` slots to the `overloaded` pallets. It makes as much room as
// all of the candidates could, with helpers of which none can be spared.
pub fn make_room(
  edit allocation: Allocation,
  free: Map<SlotId, Slot>,
  overloaded: [Mover],
  take candidates: List<Helper>,
) {
  // A search may displace a helper that it could have done without, or that a later search makes
  // needless. So this is only a trial, which finds the helpers, and how many pallets are left out.
  var helpers = candidates
  displace(edit allocation, edit helpers)
  put_back_spare(edit allocation, edit helpers)

  // This ends, since it only goes around again with fewer helpers.
  loop {
    helper_count = helpers.size
    allocation = start_again(free, overloaded, allocation.left_out, helpers)
    if homes.are_any_lost(allocation) {
      // This changes who is left out, and those that now have a slot may need fewer helpers.
      homes.restore(edit allocation, overloaded)
      put_back_spare(edit allocation, edit helpers)
    }

    if helpers.size == helper_count { return }
  }
}

// Lets the pallets that were left out take the helpers' slots, and keeps the helpers that moved.
fn displace(edit allocation: Allocation, edit helpers: List<Helper>) {
  for helper in helpers {
    allocation.given[helper.mover.from] = Given { slot: helper.stands_in, to: helper.mover }
  }

  allocation.send_all(replace(edit allocation.left_out, []))
  allocation.given.retain((slot, given) => slot != given.to.from)
  helpers.retain(helper => allocation.given.has(helper.mover.from))
}

// Places all but those that are left out, with the helpers' slots free from the start. That lets
// each pallet ask for its home first, even if it's a helper, or a helper stands there.
fn start_again(
  free: Map<SlotId, Slot>,
  overloaded: [Mover],
  take left_out: List<Mover>,
  helpers: [Helper],
) -> Allocation {
  skipped = Set.of(left_out.map(mover => mover.pallet))
  var allocation = Allocation { free }
  var movers = overloaded.filter(mover => not skipped.has(mover.pallet))
  for helper in helpers {
    allocation.free[helper.mover.from] = helper.stands_in
    movers.push(helper.mover)
  }

  allocation.place(movers)
  if not allocation.left_out.is_empty() { panic("there was room for all of these before") }
  allocation.left_out = left_out
  allocation
}

// Puts back each helper that can be spared, and keeps the others.
fn put_back_spare(edit allocation: Allocation, edit helpers: List<Helper>) {
  // A search that fails has found sizes of slot of which there are none to spare. That stays true,
  // so a helper that frees one of those, and can do with another size, is needed.
  var shortages = List<Reached>()
  helpers.retain(helper => {
    if shortages.any(shortage => shortage.leads_to(helper.stands_in, helper.mover)) { return true }
    var reached = Reached()
    if put_back(edit allocation, helper.mover, edit reached) { return false }
    shortages.push(reached)
    true
  })
}

// Takes the helper and its slot out of the allocation. Returns false, and changes nothing, if no
// other room can be made for the pallet that was given that slot.
fn put_back(edit allocation: Allocation, helper: Mover, edit reached: Reached) -> Bool {
  [taken] = allocation.given.filter((_, given) => given.to.pallet == helper.pallet).keys()
    else panic("a helper is given one slot")
  allocation.release(taken)
  allocation.free.swap_remove(helper.from)
  evicted = allocation.given.swap_remove(helper.from) else return true
  if allocation.send(evicted.to, edit reached) { return true }

  allocation.give(taken, helper)
  allocation.given[helper.from] = evicted
  false
}
