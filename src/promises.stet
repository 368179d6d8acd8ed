// What a plan promises, by subject. plan.stet claims each of these. They're only for proofs, and
// take what's in the racks from the scan and the moves alone, by way of replay.stet.
import ./corrections { ends_booked, was_booked_outside_only_at, was_booked }
import ./movements { Movement, TimedReading }
import ./plan { Plan }
import ./racks { Content, Reading, shows, was_scanned }
import ./replay { holds_after, is_on_floor_after, is_possible }
import ./sifting { OvertakenSlots, is_currently_read }
import ./warehouse { PalletId, SlotId, Warehouse }

// Moves

// A driver is never sent to a slot that's still full, or for a pallet that isn't there.
pub spec fn moves_are_possible(scan: [Reading], plan: Plan) -> Bool {
  every at, move in plan.moves { is_possible(scan, plan.moves[..at], move) }
}

// A driver is only sent to a slot that was scanned, and that can hold the pallet.
pub spec fn moves_end_safely(warehouse: Warehouse, scan: [Reading], plan: Plan) -> Bool {
  every move in plan.moves {
    if move.to is :slot(slot) {
      was_scanned(scan, slot) and warehouse.can_hold(slot, move.pallet)
    }
  }
}

// A driver is never sent to or from a slot whose readings are in doubt.
pub spec fn moves_avoid_doubt(scan: [Reading], plan: Plan) -> Bool {
  every move in plan.moves {
    every slot: SlotId {
      if move.from == :slot(slot) or move.to == :slot(slot) {
        any content: Content { shows(scan, slot, content) }
      }
    }
  }
}

// A pallet is only moved if it was too much for its slot, or was safe there but not booked there.
pub spec fn only_movable_pallets_move(warehouse: Warehouse, scan: [Reading], plan: Plan) -> Bool {
  every move in plan.moves {
    any slot: SlotId {
      shows(scan, slot, :pallet(move.pallet))
        and (warehouse.is_overloaded(slot, move.pallet)
          or (warehouse.can_hold(slot, move.pallet)
            and not was_booked(warehouse, move.pallet, slot)))
    }
  }
}

// No pallet is left in a slot that it's known to be too much for.
pub spec fn no_overload_is_left(warehouse: Warehouse, scan: [Reading], plan: Plan) -> Bool {
  every slot: SlotId, pallet: PalletId {
    if holds_after(scan, plan.moves, slot, :pallet(pallet)) {
      not warehouse.is_overloaded(slot, pallet)
    }
  }
}

// No pallet ends on the floor while a recorded slot that can hold it goes to another overloaded
// pallet, unless that one is booked there too.
pub spec fn no_home_is_lost(warehouse: Warehouse, scan: [Reading], plan: Plan) -> Bool {
  every pallet: PalletId, home: SlotId, taker: PalletId, from: SlotId {
    if is_on_floor_after(plan.moves, pallet)
        and was_booked(warehouse, pallet, home)
        and warehouse.can_hold(home, pallet)
        and holds_after(scan, plan.moves, home, :pallet(taker))
        and shows(scan, from, :pallet(taker))
        and warehouse.is_overloaded(from, taker) {
      was_booked(warehouse, taker, home)
    }
  }
}

// Bookings

// A pallet is only rebooked where it stands after the moves, and only if that slot can hold it.
pub spec fn new_bookings_are_safe(warehouse: Warehouse, scan: [Reading], plan: Plan) -> Bool {
  every pallet: PalletId, slot: SlotId {
    if ends_booked(warehouse, plan.corrections, pallet, slot)
        and not was_booked(warehouse, pallet, slot) {
      was_scanned(scan, slot)
        and holds_after(scan, plan.moves, slot, :pallet(pallet))
        and warehouse.can_hold(slot, pallet)
    }
  }
}

// A pallet ends up booked where it stands, if that slot can hold it or it was booked there.
pub spec fn pallets_are_booked_where_they_stand(
  warehouse: Warehouse,
  scan: [Reading],
  plan: Plan,
) -> Bool {
  every slot: SlotId, pallet: PalletId {
    if holds_after(scan, plan.moves, slot, :pallet(pallet))
        and (warehouse.can_hold(slot, pallet) or was_booked(warehouse, pallet, slot)) {
      ends_booked(warehouse, plan.corrections, pallet, slot)
    }
  }
}

// No booking is left for a slot that's known to hold something else or nothing, or for a pallet
// that's known to be somewhere else.
pub spec fn bookings_agree_with_racks(warehouse: Warehouse, scan: [Reading], plan: Plan) -> Bool {
  every pallet: PalletId, slot: SlotId {
    if ends_booked(warehouse, plan.corrections, pallet, slot) {
      (every content: Content {
        if holds_after(scan, plan.moves, slot, content) { content == :pallet(pallet) }
      })
        and (every other: SlotId {
          if holds_after(scan, plan.moves, other, :pallet(pallet)) { other == slot }
        })
        and not is_on_floor_after(plan.moves, pallet)
    }
  }
}

// Two bookings have the same pallet just when they have the same slot, though pallets may share a
// place outside the racks.
pub spec fn nothing_is_booked_twice(warehouse: Warehouse, plan: Plan) -> Bool {
  every pallet: PalletId, slot: SlotId, other_pallet: PalletId, other_slot: SlotId {
    if ends_booked(warehouse, plan.corrections, pallet, slot)
        and ends_booked(warehouse, plan.corrections, other_pallet, other_slot) {
      if pallet == other_pallet {
        slot == other_slot
      } else {
        slot != other_slot or not warehouse.slots.has(slot)
      }
    }
  }
}

// A record that's right after the moves isn't touched.
pub spec fn right_records_stay(warehouse: Warehouse, scan: [Reading], plan: Plan) -> Bool {
  every pallet, record in warehouse.records {
    if record.booked is [slot] and holds_after(scan, plan.moves, slot, :pallet(pallet)) {
      not plan.corrections.has(pallet)
    }
  }
}

// A record that the scan says nothing certain about isn't touched, unless it's part of a double
// booking.
pub spec fn unchecked_records_stay(warehouse: Warehouse, scan: [Reading], plan: Plan) -> Bool {
  every pallet, record in warehouse.records {
    if record.booked is [slot]
        and (every content: Content { not shows(scan, slot, content) })
        and (every other: SlotId { not shows(scan, other, :pallet(pallet)) })
        and every other: PalletId { other == pallet or not was_booked(warehouse, other, slot) } {
      not plan.corrections.has(pallet)
    }
  }
}

// A pallet that isn't found in the racks keeps its one booking outside them, however many others
// share the place. If it has no other booking, it needs no correction.
pub spec fn outside_bookings_stay(warehouse: Warehouse, scan: [Reading], plan: Plan) -> Bool {
  every pallet: PalletId, place: SlotId {
    if was_booked_outside_only_at(warehouse, pallet, place)
        and not was_scanned(scan, place)
        and every slot: SlotId { not shows(scan, slot, :pallet(pallet)) } {
      ends_booked(warehouse, plan.corrections, pallet, place)
        and (warehouse.records[pallet].booked.size > 1 or not plan.corrections.has(pallet))
    }
  }
}

// Blocks

// A slot is blocked just if it was booked or read or is suspect, isn't known to be empty, and has
// no booking. Since no move empties a slot that wasn't scanned, a booked one never comes to look
// empty.
pub spec fn blocks_are_exact(
  warehouse: Warehouse,
  scan: [Reading],
  suspects: OvertakenSlots,
  plan: Plan,
) -> Bool {
  every slot, _ in warehouse.slots {
    plan.blocks.has(slot)
      == (not holds_after(scan, plan.moves, slot, :empty)
        and (was_scanned(scan, slot)
          or suspects.has(slot)
          or any pallet: PalletId { was_booked(warehouse, pallet, slot) })
        and not any pallet: PalletId { ends_booked(warehouse, plan.corrections, pallet, slot) })
  }
}

// What's kept out of both the moves and the office's work

// A pallet that's safe in its recorded slot is left alone, and so is its record.
pub spec fn safe_pallets_are_left_alone(warehouse: Warehouse, scan: [Reading], plan: Plan) -> Bool {
  every pallet: PalletId, slot: SlotId {
    if shows(scan, slot, :pallet(pallet))
        and was_booked(warehouse, pallet, slot)
        and not warehouse.is_overloaded(slot, pallet) {
      (every move in plan.moves { move.pallet != pallet })
        and ends_booked(warehouse, plan.corrections, pallet, slot)
        and (warehouse.records[pallet].booked.size > 1 or not plan.corrections.has(pallet))
    }
  }
}

// No pallet that's on record is sent to, left in or booked into a slot with a limit of 0. Only
// one that wasn't found may keep a booking there.
pub spec fn closed_slots_are_not_used(warehouse: Warehouse, scan: [Reading], plan: Plan) -> Bool {
  every id, slot in warehouse.slots {
    if slot.limits.height == 0 or slot.limits.weight == 0 {
      (every move in plan.moves { move.to != :slot(id) }) and every pallet, _ in warehouse.records {
        not holds_after(scan, plan.moves, id, :pallet(pallet))
          and if ends_booked(warehouse, plan.corrections, pallet, id) {
            was_booked(warehouse, pallet, id)
              and every other: SlotId { not shows(scan, other, :pallet(pallet)) }
          }
      }
    }
  }
}

// No driver is sent to a place outside the racks, and none is newly booked or blocked.
pub spec fn outside_places_are_not_used(warehouse: Warehouse, plan: Plan) -> Bool {
  every place: SlotId {
    if not warehouse.slots.has(place) {
      (every move in plan.moves { move.to != :slot(place) })
        and not plan.blocks.has(place)
        and every pallet: PalletId {
          if ends_booked(warehouse, plan.corrections, pallet, place) {
            was_booked(warehouse, pallet, place)
          }
        }
    }
  }
}

// With a log of movements

// A driver is only sent to or from a slot that has a current reading.
pub spec fn visits_are_current(scan: [TimedReading], log: [Movement], plan: Plan) -> Bool {
  every move in plan.moves {
    every slot: SlotId {
      if move.from == :slot(slot) or move.to == :slot(slot) {
        any content: Content { is_currently_read(scan, log, slot, content) }
      }
    }
  }
}

// A pallet is only moved if it has a current reading.
pub spec fn moved_pallets_are_current(scan: [TimedReading], log: [Movement], plan: Plan) -> Bool {
  every move in plan.moves {
    any slot: SlotId { is_currently_read(scan, log, slot, :pallet(move.pallet)) }
  }
}

// A pallet is only rebooked where a current reading has it, or where a driver takes it.
pub spec fn new_bookings_are_current(
  warehouse: Warehouse,
  scan: [TimedReading],
  log: [Movement],
  plan: Plan,
) -> Bool {
  every pallet: PalletId, slot: SlotId {
    if ends_booked(warehouse, plan.corrections, pallet, slot)
        and not was_booked(warehouse, pallet, slot) {
      is_currently_read(scan, log, slot, :pallet(pallet))
        or any move in plan.moves { move.pallet == pallet and move.to == :slot(slot) }
    }
  }
}

// A record isn't touched without a current reading of its slot or its pallet, unless it's part of
// a double booking.
pub spec fn unread_records_stay(
  warehouse: Warehouse,
  scan: [TimedReading],
  log: [Movement],
  plan: Plan,
) -> Bool {
  every pallet, record in warehouse.records {
    if record.booked is [slot]
        and (every content: Content { not is_currently_read(scan, log, slot, content) })
        and (every other: SlotId { not is_currently_read(scan, log, other, :pallet(pallet)) })
        and every other: PalletId { other == pallet or not was_booked(warehouse, other, slot) } {
      not plan.corrections.has(pallet)
    }
  }
}
