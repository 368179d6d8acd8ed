// Chooses where to take the pallets that can't stay where they are.
import ./allocation { Allocation, Given, Reached }
import ./homes
import ./movers { Mover, mover_at }
import ./moves { Destinations }
import ./racks { Racks }
import ./warehouse { Limits, PalletId, Slot, SlotId, Warehouse }

// A pallet that's too much for its slot goes back to its recorded one if it can, since its record
// then stays as it is. Failing that it goes to the nearest that can hold it, if need be by
// making room. The floor is the last resort.
pub fn choose(warehouse: Warehouse, racks: Racks) -> Destinations {
  var destinations = Destinations(), free = Map<SlotId, Slot>(), movers = List<Mover>()
  sizes = Set.of(warehouse.slots.map((_, slot) => slot.limits)).keys()
  for id, slot in warehouse.slots {
    match racks.contents.get(id) else continue {
      :empty => free[id] = slot
      :pallet(pallet) => if warehouse.is_overloaded(id, pallet) {
        free[id] = slot
        destinations[pallet] = :floor
        if mover_at(id, pallet, warehouse, sizes) is some(mover) { movers.push(mover) }
      }
    }
  }

  var allocation = Allocation { free }
  allocation.place(movers)

  // Only now are safe pallets considered, since each one that moves makes the list longer.
  if not allocation.left_out.is_empty() {
    var helpers = needed_strays(edit allocation, safe_strays(warehouse, racks, sizes))
    loop {
      // Those that have to move after all have a claim to their recorded slots too, so start again.
      allocation = with_helpers(free, movers, allocation.left_out, helpers)
      if not homes.are_any_lost(allocation) { break }

      // This changes who is left out, and those that now have a slot may need fewer helpers.
      homes.restore(edit allocation, movers)
      needed = put_back_spare(edit allocation, helpers)
      if needed.size == helpers.size { break }
      helpers = needed
    }
  }

  for slot, given in allocation.given { destinations[given.to.pallet] = :slot(slot) }

  destinations
}

// Places pallets that there's known to be room for, once the helpers have left their slots.
fn with_helpers(
  free: Map<SlotId, Slot>,
  movers: [Mover],
  take left_out: List<Mover>,
  helpers: [Given],
) -> Allocation {
  without_room = Set.of(left_out.map(mover => mover.pallet))
  var allocation = Allocation { free }
  var waiting = movers.filter(mover => not without_room.has(mover.pallet))
  for helper in helpers {
    allocation.free[helper.to.from] = helper.slot
    waiting.push(helper.to)
  }

  allocation.place(waiting)
  if not allocation.left_out.is_empty() { panic("the trial found room for all of these") }
  allocation.left_out = left_out
  allocation
}

// Returns the pallets that could be rebooked where they stand, but may give way to one that can't.
// Each comes with the slot that it's in.
fn safe_strays(warehouse: Warehouse, racks: Racks, sizes: [Limits]) -> List<Given> {
  warehouse.slots.filter_map((id, slot) => {
    :pallet(pallet) = try racks.contents.get(id) else return none
    if not warehouse.can_hold(id, pallet) or warehouse.record(pallet).booked.has(id) { return none }
    Given { slot, to: mover_at(id, pallet, warehouse, sizes) else panic("it fits its own slot") }
  })
}

// Returns strays that make as much room as all of them could, and of which none can be spared. A
// search may displace one that it could have done without, or that a later search makes needless.
// So this makes room in a trial, and then puts back each stray that it can.
fn needed_strays(edit trial: Allocation, strays: [Given]) -> List<Given> {
  for stray in strays { trial.given[stray.to.from] = stray }
  trial.send_all(replace(edit trial.left_out, []))
  trial.given.retain((slot, given) => slot != given.to.from)
  put_back_spare(edit trial, strays.filter(stray => trial.given.has(stray.to.from)))
}

// Puts back each of these strays that can be spared, and returns the others.
fn put_back_spare(edit allocation: Allocation, displaced: [Given]) -> List<Given> {
  // A search that fails has found sizes of slot of which there are none to spare. That stays true.
  var shortages = List<Reached>()
  displaced.filter(stray => {
    if shortages.any(shortage => shortage.leads_to(stray.slot, stray.to)) { return true }
    var reached = Reached()
    if put_back(edit allocation, stray.to, edit reached) { return false }
    shortages.push(reached)
    true
  })
}

// Takes the stray and its slot out of the allocation. Returns false, and changes nothing, if no
// other room can be made for the pallet that was given that slot.
fn put_back(edit allocation: Allocation, stray: Mover, edit reached: Reached) -> Bool {
  [taken] = allocation.given.filter((_, given) => given.to.pallet == stray.pallet).keys()
    else panic("a displaced stray has one slot")
  allocation.release(taken)
  allocation.free.swap_remove(stray.from)
  evicted = allocation.given.swap_remove(stray.from) else return true
  if allocation.send(evicted.to, edit reached) { return true }

  allocation.give(taken, stray)
  allocation.given[stray.from] = evicted
  false
}
