// Chooses where to take the pallets that can't stay where they are. The parts of that job are:
// - picking.stet: which slot one pallet would like best
// - allocation.stet: sharing out the slots, by chains of pallets that give way to each other
// - helpers.stet: which safe pallets move to make room
// - homes.stet: which pallets go to the floor, if there still isn't enough
import ./allocation { Allocation }
import ./helpers
import ./movers { Mover, mover_at }
import ./moves { Destinations }
import ./racks { Racks }
import ./warehouse { Slot, SlotId, Warehouse }

// A pallet that's too much for its slot goes back to its recorded one if it can, since its record
// then stays as it is. Failing that it goes to the nearest that can hold it, if need be by
// making room. The floor is the last resort.
pub fn choose(warehouse: Warehouse, racks: Racks) -> Destinations {
  var destinations = Destinations(), free = Map<SlotId, Slot>(), overloaded = List<Mover>()
  sizes = Set.of(warehouse.slots.map((_, slot) => slot.limits)).keys()
  for id, slot in warehouse.slots {
    match racks.contents.get(id) else continue {
      :empty => free[id] = slot
      :pallet(pallet) => if warehouse.is_overloaded(id, pallet) {
        free[id] = slot
        destinations[pallet] = :floor
        if mover_at(id, pallet, warehouse, sizes) is some(mover) { overloaded.push(mover) }
      }
    }
  }

  var allocation = Allocation { free }
  allocation.place(overloaded)

  // Only now are safe pallets considered, since each one that moves makes the list longer.
  if not allocation.left_out.is_empty() {
    candidates = helpers.candidates(warehouse, racks, sizes)
    helpers.make_room(edit allocation, free, overloaded, candidates)
  }

  for slot, given in allocation.given { destinations[given.to.pallet] = :slot(slot) }

  destinations
}
