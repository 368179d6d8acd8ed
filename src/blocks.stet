// A slot with no booking looks empty on a driver's screen. This finds those that mustn't.
import ./corrections { Corrections, ends_booked, was_booked }
import ./racks { Racks, Reading, was_scanned }
import ./sifting { OvertakenSlots }
import ./warehouse { PalletId, SlotId, Warehouse }

// Returns the slots that will have no booking, though the old records, the scan or a movement that
// doesn't fit it suggest that something is there.
pub fn slots_to_block(
  warehouse: Warehouse,
  scan: [Reading],
  suspects: OvertakenSlots,
  racks: Racks,
  corrections: Corrections,
) -> List<SlotId> {
  proved require every pallet, _ in corrections { warehouse.records.has(pallet) }
  claim every slot: SlotId {
    result.has(slot)
      == (warehouse.slots.has(slot)
        and not racks.is_empty_at(slot)
        and (was_scanned(scan, slot)
          or suspects.has(slot)
          or any pallet: PalletId { was_booked(warehouse, pallet, slot) })
        and not any pallet: PalletId { ends_booked(warehouse, corrections, pallet, slot) })
  }

  scanned = Set.of(scan.map(reading => reading.0))
  before = booked_slots(warehouse, Corrections())
  after = booked_slots(warehouse, corrections)
  warehouse.slots.keys().filter(slot => {
    not racks.is_empty_at(slot)
      and (scanned.has(slot) or suspects.has(slot) or before.has(slot))
      and not after.has(slot)
  })
}

fn booked_slots(warehouse: Warehouse, corrections: Corrections) -> Set<SlotId> {
  proved require every pallet, _ in corrections { warehouse.records.has(pallet) }
  claim every slot: SlotId {
    result.has(slot) == any pallet: PalletId { ends_booked(warehouse, corrections, pallet, slot) }
  }

  var slots = Set<SlotId>()
  for pallet, record in warehouse.records {
    invariant every slot: SlotId {
      slots.has(slot) == any done: PalletId {
        not _rest.has(done) and ends_booked(warehouse, corrections, done, slot)
      }
    }

    spec before = slots
    match corrections.get(pallet) {
      some(correction) => if correction.to is some(slot) { slots.add(slot) }
      none => slots.extend(record.booked)
    }

    prove every slot: SlotId {
      slots.has(slot) == (before.has(slot) or ends_booked(warehouse, corrections, pallet, slot))
    }
  }

  slots
}
