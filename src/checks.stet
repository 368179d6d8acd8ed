// Lists what the files can't settle, so that someone can go and look.
import ./bookings { Bookings }
import ./corrections { Corrections }
import ./racks { Content, Racks, Reading }
import ./sifting { Overtaken, OvertakenSlots }
import ./warehouse { PalletId, SlotId, Warehouse }

pub type Check =
  | conflicting(SlotId, List<Content>)  // It was read in different ways.
  | read_twice(SlotId, PalletId)        // Its pallet was read in another slot too.
  | suspect(SlotId, Overtaken)          // The movement that overtook its reading doesn't fit that.
  | unscanned(SlotId)                   // It loses a booking, but wasn't scanned.
  | maybe_overloaded(SlotId, PalletId)  // It's unchecked, and its booked pallet is too much for it.
  | unrecorded(SlotId, PalletId)
  | unmeasured(SlotId, PalletId)
  | unmeasured_on_floor(PalletId)
  | missing(PalletId)

// Returns the checks of the slots, in the order of the slots file. `racks` is how they'll be after
// the moves.
pub fn of_slots(
  warehouse: Warehouse,
  scan: [Reading],
  suspects: OvertakenSlots,
  racks: Racks,
  bookings: Bookings,
) -> List<Check> {
  doubtful = readings_in_doubt(scan, racks)
  var checks = List<Check>()
  for slot, _ in warehouse.slots {
    if racks.contents.get(slot) is some(content) {
      if content is :pallet(pallet) and unbookable(slot, pallet, warehouse) is some(check) {
        checks.push(check)
      }

      continue
    }

    if doubtful.get(slot) is some(contents) {
      checks.push(doubt(slot, contents.keys()))
    } else if suspects.get(slot) is some(overtaken) {
      checks.push(:suspect(slot, overtaken))
    } else if bookings.released.has(slot) {
      checks.push(:unscanned(slot))
    }

    if bookings.after.get(slot) is some(pallet) and warehouse.is_overloaded(slot, pallet) {
      checks.push(:maybe_overloaded(slot, pallet))
    }
  }

  checks
}

// Returns what each slot was read as, if it was read but isn't known.
fn readings_in_doubt(scan: [Reading], racks: Racks) -> Map<SlotId, Set<Content>> {
  var readings = Map<SlotId, Set<Content>>()
  for (slot, content) in scan {
    if not racks.contents.has(slot) { readings.get_or_insert(slot, Set()).add(content) }
  }

  readings
}

fn unbookable(slot: SlotId, pallet: PalletId, warehouse: Warehouse) -> Check? {
  record = warehouse.records.get(pallet) else return :unrecorded(slot, pallet)
  if record.booked.has(slot) or warehouse.can_hold(slot, pallet) { return none }
  :unmeasured(slot, pallet)
}

fn doubt(slot: SlotId, take contents: List<Content>) -> Check {
  if contents is [:pallet(pallet)] {
    :read_twice(slot, pallet)
  } else {
    :conflicting(slot, contents)
  }
}

// Returns the checks of the pallets that will be in no slot, in the order of the records.
pub fn of_pallets(warehouse: Warehouse, racks: Racks, corrections: Corrections) -> List<Check> {
  warehouse.records.filter_map((pallet, record) => {
    if racks.on_floor.has(pallet) and (record.load.height is none or record.load.weight is none) {
      return Check.unmeasured_on_floor(pallet)
    }

    correction = try corrections.get(pallet)
    if correction.to is none and not racks.has_found(pallet) { Check.missing(pallet) } else { none }
  })
}
