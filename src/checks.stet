// Lists what the files can't settle, so that someone can go and look.
import ./corrections { Corrections }
import ./racks { Content, Racks, Reading }
import ./sifting { Overtaken, OvertakenSlots }
import ./warehouse { PalletId, SlotId, Warehouse }

pub type Check =
  | conflicting(SlotId, List<Content>)  // It was read in different ways.
  | read_twice(SlotId, PalletId)        // Its pallet was read in another slot too.
  | suspect(SlotId, Overtaken)          // The movement that overtook its reading doesn't fit that.
  | unscanned(SlotId)                   // It loses a booking, but wasn't scanned.
  | maybe_overloaded(SlotId, PalletId)  // It's unchecked, and its booked pallet is too much for it.
  | unrecorded(SlotId, PalletId)
  | unmeasured(SlotId, PalletId)
  | unmeasured_on_floor(PalletId)
  | missing(PalletId)

// `racks` is how they'll be after the moves. Slots come first, in the order of the slots file.
pub fn find(
  warehouse: Warehouse,
  scan: [Reading],
  suspects: OvertakenSlots,
  racks: Racks,
  corrections: Corrections,
) -> List<Check> {
  var readings = Map<SlotId, Set<Content>>()
  for (slot, content) in scan {
    if not racks.contents.has(slot) { readings.get_or_insert(slot, Set()).add(content) }
  }

  var released = Set<SlotId>(), kept = Map<SlotId, PalletId>(), of_pallets = List<Check>()
  for pallet, record in warehouse.records {
    correction = corrections.get(pallet)
    for slot in record.booked {
      if correction is some(change) and change.to != slot {
        released.add(slot)
      } else {
        kept[slot] = pallet
      }
    }

    if correction is some(change) and change.to is none and not racks.has_found(pallet) {
      of_pallets.push(:missing(pallet))
    }

    if racks.on_floor.has(pallet) and (record.load.height is none or record.load.weight is none) {
      of_pallets.push(:unmeasured_on_floor(pallet))
    }
  }

  var checks = List<Check>()
  for slot, _ in warehouse.slots {
    if racks.contents.get(slot) is some(content) {
      if content is :pallet(pallet) and unbookable(slot, pallet, warehouse) is some(check) {
        checks.push(check)
      }

      continue
    }

    if readings.get(slot) is some(contents) {
      checks.push(doubt(slot, contents.keys()))
    } else if suspects.get(slot) is some(overtaken) {
      checks.push(:suspect(slot, overtaken))
    } else if released.has(slot) {
      checks.push(:unscanned(slot))
    }

    if kept.get(slot) is some(pallet) and warehouse.is_overloaded(slot, pallet) {
      checks.push(:maybe_overloaded(slot, pallet))
    }
  }

  checks + of_pallets
}

fn unbookable(slot: SlotId, pallet: PalletId, warehouse: Warehouse) -> Check? {
  record = warehouse.records.get(pallet) else return :unrecorded(slot, pallet)
  if record.booked.has(slot) or warehouse.can_hold(slot, pallet) { return none }
  :unmeasured(slot, pallet)
}

fn doubt(slot: SlotId, take contents: List<Content>) -> Check {
  if contents is [:pallet(pallet)] {
    :read_twice(slot, pallet)
  } else {
    :conflicting(slot, contents)
  }
}
