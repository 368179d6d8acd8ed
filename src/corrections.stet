// Works out how the records have to change to agree with the racks.
import ./pairs { undisputed }
import ./racks { Racks }
import ./warehouse { PalletId, SlotId, Warehouse }

// A correction replaces all of a pallet's bookings, with one slot or with no location.
pub data Correction { to: SlotId? }
pub type Corrections = Map<PalletId, Correction>

pub spec fn was_booked(warehouse: Warehouse, pallet: PalletId, slot: SlotId) -> Bool {
  warehouse.records.get(pallet) is some(record) and record.booked.has(slot)
}

// The records book the pallet at this place, and at no other that's outside the racks. This is
// about the records alone, whatever the scan shows.
pub spec fn was_booked_outside_only_at(
  warehouse: Warehouse,
  pallet: PalletId,
  place: SlotId,
) -> Bool {
  was_booked(warehouse, pallet, place)
    and not warehouse.slots.has(place)
    and every other in warehouse.records[pallet].booked {
      other == place or warehouse.slots.has(other)
    }
}

// Whether the records put the pallet in the slot once the corrections have been made.
pub spec fn ends_booked(
  warehouse: Warehouse,
  corrections: Corrections,
  pallet: PalletId,
  slot: SlotId,
) -> Bool {
  if corrections.get(pallet) is some(correction) {
    correction.to == slot
  } else {
    was_booked(warehouse, pallet, slot)
  }
}

pub fn correct(warehouse: Warehouse, racks: Racks) -> Corrections {
  claim every pallet, _ in result { warehouse.records.has(pallet) }

  // No pallet has two locations.
  claim every pallet: PalletId, one: SlotId, other: SlotId {
    if ends_booked(warehouse, result, pallet, one)
        and ends_booked(warehouse, result, pallet, other) {
      one == other
    }
  }

  // No slot has two pallets.
  claim every slot: SlotId, one: PalletId, other: PalletId {
    if warehouse.slots.has(slot)
        and ends_booked(warehouse, result, one, slot)
        and ends_booked(warehouse, result, other, slot) {
      one == other
    }
  }

  // A pallet is only rebooked where it stands, and only if that slot can hold it.
  claim every pallet, correction in result {
    if correction.to is some(slot) and not was_booked(warehouse, pallet, slot) {
      racks.standing.get(pallet) == slot and warehouse.can_hold(slot, pallet)
    }
  }

  // A pallet is booked where it stands, if that slot can hold it or it was booked there.
  claim every pallet, slot in racks.standing {
    if warehouse.can_hold(slot, pallet) or was_booked(warehouse, pallet, slot) {
      ends_booked(warehouse, result, pallet, slot)
    }
  }

  // No booking disagrees with what's known of its slot or its pallet.
  claim every pallet: PalletId, slot: SlotId {
    if ends_booked(warehouse, result, pallet, slot)
        and (racks.contents.has(slot) or racks.has_found(pallet)) {
      racks.contents.get(slot) == :pallet(pallet)
    }
  }

  // A record that's right is left alone.
  claim every pallet, record in warehouse.records {
    if record.booked is [slot] and racks.standing.get(pallet) == slot { not result.has(pallet) }
  }

  // Nothing is taken off a slot just because it wasn't scanned.
  claim every pallet, record in warehouse.records {
    if record.booked is [slot] and not racks.contents.has(slot) and not racks.has_found(pallet) {
      not result.has(pallet)
        or any other: PalletId { other != pallet and was_booked(warehouse, other, slot) }
    }
  }

  // A pallet that wasn't found keeps its one booking outside the racks.
  claim every pallet: PalletId, place: SlotId {
    if was_booked_outside_only_at(warehouse, pallet, place)
        and not racks.contents.has(place)
        and not racks.has_found(pallet) {
      ends_booked(warehouse, result, pallet, place)
        and (warehouse.records[pallet].booked.size > 1 or not result.has(pallet))
    }
  }

  changes_to_reach(warehouse, true_locations(warehouse, racks))
}

// Returns a correction for each record that differs from `locations`.
fn changes_to_reach(warehouse: Warehouse, locations: Map<PalletId, SlotId>) -> Corrections {
  claim every pallet, _ in result { warehouse.records.has(pallet) }

  claim every pallet: PalletId, slot: SlotId {
    ends_booked(warehouse, result, pallet, slot)
      == (warehouse.records.has(pallet) and locations.get(pallet) == slot)
  }

  claim every pallet, record in warehouse.records {
    if record.booked is [slot] and locations.get(pallet) == slot { not result.has(pallet) }
  }

  var corrections = Corrections()
  for pallet, record in warehouse.records {
    to: SlotId? = locations.get(pallet)
    is_right = if to is some(slot) { record.booked == [slot] } else { record.booked.is_empty() }
    if not is_right { corrections[pallet] = Correction { to } }
  }

  corrections
}

// Returns where each pallet should be booked, leaving out those that should have no location.
fn true_locations(warehouse: Warehouse, racks: Racks) -> Map<PalletId, SlotId> {
  claim every pallet: PalletId, slot: SlotId {
    (result.get(pallet) == slot)
      == (is_trusted(warehouse, racks, pallet, slot)
        or is_confirmed(warehouse, racks, pallet, slot))
  }

  var locations = trusted_bookings(warehouse, racks)
  for pallet, slot in racks.standing {
    invariant every some_pallet: PalletId, some_slot: SlotId {
      (locations.get(some_pallet) == some_slot)
        == (is_trusted(warehouse, racks, some_pallet, some_slot)
          or (not _rest.has(some_pallet)
            and is_confirmed(warehouse, racks, some_pallet, some_slot)))
    }

    record = warehouse.records.get(pallet) else continue
    if record.booked.has(slot) or warehouse.can_hold(slot, pallet) { locations[pallet] = slot }
  }

  locations
}

// The pallet stands in the slot, and either is booked there already or may be.
spec fn is_confirmed(warehouse: Warehouse, racks: Racks, pallet: PalletId, slot: SlotId) -> Bool {
  racks.standing.get(pallet) == slot
    and (was_booked(warehouse, pallet, slot) or warehouse.can_hold(slot, pallet))
}

// The scan neither confirms nor contradicts this booking.
spec fn is_unchecked(warehouse: Warehouse, racks: Racks, pallet: PalletId, slot: SlotId) -> Bool {
  was_booked(warehouse, pallet, slot)
    and not racks.has_found(pallet)
    and not racks.contents.has(slot)
}

spec fn is_trusted(warehouse: Warehouse, racks: Racks, pallet: PalletId, slot: SlotId) -> Bool {
  is_unrivaled(warehouse, racks, pallet, slot) or is_trusted_outside(warehouse, racks, pallet, slot)
}

// The booking is unchecked, and no other such has the same pallet or the same slot.
spec fn is_unrivaled(warehouse: Warehouse, racks: Racks, pallet: PalletId, slot: SlotId) -> Bool {
  is_unchecked(warehouse, racks, pallet, slot)
    and (every other: SlotId {
      other == slot or not is_unchecked(warehouse, racks, pallet, other)
    })
    and (every other: PalletId {
      other == pallet or not is_unchecked(warehouse, racks, other, slot)
    })
}

// The booking is unchecked, and is the pallet's only such outside the racks, so it's kept.
spec fn is_trusted_outside(
  warehouse: Warehouse,
  racks: Racks,
  pallet: PalletId,
  place: SlotId,
) -> Bool {
  is_unchecked(warehouse, racks, pallet, place)
    and warehouse.is_outside(place)
    and every other: SlotId {
      if warehouse.is_outside(other) and is_unchecked(warehouse, racks, pallet, other) {
        other == place
      }
    }
}

fn unchecked_bookings(warehouse: Warehouse, racks: Racks) -> List<(PalletId, SlotId)> {
  claim every pallet: PalletId, slot: SlotId {
    result.has((pallet, slot)) == is_unchecked(warehouse, racks, pallet, slot)
  }

  var bookings = List<(PalletId, SlotId)>()
  for pallet, record in warehouse.records {
    invariant every done: PalletId, slot: SlotId {
      bookings.has((done, slot))
        == (not _rest.has(done) and is_unchecked(warehouse, racks, done, slot))
    }

    if racks.has_found(pallet) { continue }
    unknown_slots = record.booked.filter(slot => not racks.contents.has(slot))
    bookings.append(unknown_slots.map(slot => (pallet, slot)))
  }

  bookings
}

fn trusted_bookings(warehouse: Warehouse, racks: Racks) -> Map<PalletId, SlotId> {
  claim every pallet: PalletId, slot: SlotId {
    (result.get(pallet) == slot) == is_trusted(warehouse, racks, pallet, slot)
  }

  bookings = unchecked_bookings(warehouse, racks)
  var trusted = unrivaled(bookings)

  // A booking outside the racks may share its place, and outranks an unchecked one in a slot.
  outside = trusted_outside(bookings, warehouse)
  for pallet, place in outside {
    invariant every done: PalletId, slot: SlotId {
      (trusted.get(done) == slot)
        == (is_unrivaled(warehouse, racks, done, slot)
          or (not _rest.has(done) and is_trusted_outside(warehouse, racks, done, slot)))
    }

    trusted[pallet] = place
  }

  trusted
}

// Of the unchecked bookings, returns those that meet `is_unrivaled`.
fn unrivaled(bookings: [(PalletId, SlotId)]) -> Map<PalletId, SlotId> {
  claim every pallet: PalletId, slot: SlotId {
    (result.get(pallet) == slot)
      == (bookings.has((pallet, slot))
        and every other in bookings { (other.0 == pallet) == (other.1 == slot) })
  }

  only_pallet = undisputed(bookings.map(((pallet, slot)) => (slot, pallet)))
  undisputed(bookings).filter((pallet, slot) => only_pallet.get(slot) == pallet)
}

// Of the unchecked bookings, returns those that meet `is_trusted_outside`.
fn trusted_outside(bookings: [(PalletId, SlotId)], warehouse: Warehouse) -> Map<PalletId, SlotId> {
  claim every pallet: PalletId, place: SlotId {
    (result.get(pallet) == place)
      == (bookings.has((pallet, place))
        and warehouse.is_outside(place)
        and every other in bookings {
          if other.0 == pallet and warehouse.is_outside(other.1) { other.1 == place }
        })
  }

  undisputed(bookings.filter(((_, place)) => warehouse.is_outside(place)))
}
