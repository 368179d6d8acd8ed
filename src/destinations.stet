// Chooses where to take the pallets that can't stay where they are.
import ./moves { Destinations }
import ./racks { Racks }
import ./warehouse { Limits, PalletId, Place, Slot, SlotId, Warehouse }

// A measured pallet that may be moved. `needs` is the least that a slot has to allow, and `homes`
// are the slots that it's booked in.
data Mover { pallet: PalletId, from: SlotId, place: Place, needs: Limits, homes: List<SlotId> }

// The slots that a pallet may be sent to, and who has been given each so far.
type Allocation { free: Map<SlotId, Slot> = Map(), given: Map<SlotId, Mover> = Map() }

// A pallet that's too much for its slot goes back to its recorded one if it can, since its record
// then stays as it is. Failing that it goes to the nearest that can hold it, or else to the floor.
pub fn choose(warehouse: Warehouse, racks: Racks) -> Destinations {
  var destinations = Destinations(), allocation = Allocation {}, waiting = List<Mover>()
  for id, slot in warehouse.slots {
    match racks.contents.get(id) else continue {
      :empty => allocation.free[id] = slot
      :pallet(pallet) => if warehouse.is_overloaded(id, pallet) {
        allocation.free[id] = slot
        destinations[pallet] = :floor
        if mover_at(id, pallet, warehouse) is some(mover) { waiting.push(mover) }
      }
    }
  }

  waiting.retain(mover => not allocation.send_home(mover))
  waiting.retain(mover => not allocation.send_nearby(mover))

  for slot, mover in allocation.given { destinations[mover.pallet] = :slot(slot) }
  destinations
}

// Returns none if the pallet lacks a measure, since no slot is then known to hold it.
fn mover_at(from: SlotId, pallet: PalletId, warehouse: Warehouse) -> Mover? {
  record = try warehouse.records.get(pallet)
  needs = Limits { height: try record.load.height, weight: try record.load.weight }
  Mover { pallet, from, place: warehouse.place(from), needs, homes: record.booked }
}

fn is_within(needs: Limits, limits: Limits) -> Bool {
  needs.height <= limits.height and needs.weight <= limits.weight
}

// Changing aisles takes longest, then driving along one, then lifting, then turning around.
fn distance(from: Place, to: Place) -> (Int, Int, Int, Bool) {
  aisles = (to.aisle - from.aisle).abs()
  bays = (Int(to.bay) - Int(from.bay)).abs()
  levels = (Int(to.level) - Int(from.level)).abs()
  (aisles, bays, levels, to.side != from.side)
}

fn Allocation.free_home(self, mover: Mover) -> SlotId? {
  mover.homes.first_where(
    home => @free.get(home) is some(slot) and is_within(mover.needs, slot.limits)
  )
}

fn Allocation.nearest_free(self, mover: Mover) -> SlotId? {
  var nearest: (SlotId, Place)? = none
  for id, slot in @free {
    if not is_within(mover.needs, slot.limits) { continue }
    if nearest is some((_, best))
        and distance(mover.place, best) <= distance(mover.place, slot.place) {
      continue
    }

    nearest = (id, slot.place)
  }

  (try nearest).0
}

fn Allocation.give(edit self, slot: SlotId, mover: Mover) {
  @free.swap_remove(slot)
  @given[slot] = mover
}

fn Allocation.send_home(edit self, mover: Mover) -> Bool {
  home = @free_home(mover) else return false
  @give(home, mover)
  true
}

fn Allocation.send_nearby(edit self, mover: Mover) -> Bool {
  slot = @nearest_free(mover) else return false
  @give(slot, mover)
  true
}
