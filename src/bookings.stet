// What the corrections do to each slot's bookings. The blocks and the checks both depend on that.
import ./corrections { Corrections, ends_booked, was_booked }
import ./warehouse { PalletId, SlotId, Warehouse }

// `after` has the pallet that each slot ends up booked for, and `released` has the slots that lose
// a booking, whether or not they get another.
pub data Bookings { after: Map<SlotId, PalletId>, released: Set<SlotId> }

pub fn once_corrected(warehouse: Warehouse, corrections: Corrections) -> Bookings {
  proved require every pallet, _ in corrections { warehouse.records.has(pallet) }
  claim every slot: SlotId {
    result.after.has(slot)
      == any pallet: PalletId { ends_booked(warehouse, corrections, pallet, slot) }
  }

  claim every slot: SlotId {
    result.released.has(slot)
      == any pallet: PalletId { loses(warehouse, corrections, pallet, slot) }
  }

  var after = Map<SlotId, PalletId>(), released = Set<SlotId>()
  for pallet, record in warehouse.records {
    invariant every slot: SlotId {
      after.has(slot) == any done: PalletId {
        not _rest.has(done) and ends_booked(warehouse, corrections, done, slot)
      }
    }

    invariant every slot: SlotId {
      released.has(slot) == any done: PalletId {
        not _rest.has(done) and loses(warehouse, corrections, done, slot)
      }
    }

    spec earlier = after
    match corrections.get(pallet) {
      some(correction) => {
        released.extend(record.booked.filter(slot => correction.to != slot))
        if correction.to is some(slot) { after[slot] = pallet }
      }
      none => for slot in record.booked { after[slot] = pallet }
    }

    prove every slot: SlotId {
      after.has(slot) == (earlier.has(slot) or ends_booked(warehouse, corrections, pallet, slot))
    }
  }

  Bookings { after, released }
}

spec fn loses(
  warehouse: Warehouse,
  corrections: Corrections,
  pallet: PalletId,
  slot: SlotId,
) -> Bool {
  was_booked(warehouse, pallet, slot) and not ends_booked(warehouse, corrections, pallet, slot)
}
