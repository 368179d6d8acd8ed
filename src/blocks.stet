// A slot with no booking looks empty on a driver's screen. This finds those that mustn't.
import ./bookings { Bookings }
import ./racks { Racks, Reading, was_scanned }
import ./sifting { OvertakenSlots }
import ./warehouse { SlotId, Warehouse }

// Returns the slots that will have no booking, though the old records, the scan or a movement that
// doesn't fit it suggest that something is there.
pub fn slots_to_block(
  warehouse: Warehouse,
  scan: [Reading],
  suspects: OvertakenSlots,
  racks: Racks,
  bookings: Bookings,
) -> List<SlotId> {
  claim every slot: SlotId {
    result.has(slot)
      == (warehouse.slots.has(slot)
        and not racks.is_empty_at(slot)
        and (was_scanned(scan, slot) or suspects.has(slot) or bookings.released.has(slot))
        and not bookings.after.has(slot))
  }

  scanned = Set.of(scan.map(reading => reading.0))
  warehouse.slots.keys().filter(slot => {
    not racks.is_empty_at(slot)
      and (scanned.has(slot) or suspects.has(slot) or bookings.released.has(slot))
      and not bookings.after.has(slot)
  })
}
