// Turns a scan into moves and corrections. The moves are chosen and then rehearsed, and the
// corrections are worked out from how the racks end up.
import ./blocks
import ./checks { Check }
import ./corrections { Corrections, ends_booked, is_only_booking_outside, was_booked }
import ./destinations
import ./mismatches { Mismatch }
import ./movements { History, Movement, TimedReading }
import ./moves
import ./racks { Content, Move, Racks, Reading, shows, was_scanned }
import ./rehearsal { rehearse }
import ./replay { agrees, holds_after, is_on_floor_after, is_possible, was_read_or_brought }
import ./sifting { OvertakenSlots, is_currently_read }
import ./warehouse { PalletId, SlotId, Warehouse }

// `racks` is how they'll be after the moves. `overtaken_count` is none if there was no log.
pub data Plan {
  mismatches: List<Mismatch>,
  moves: List<Move>,
  racks: Racks,
  corrections: Corrections,
  blocks: List<SlotId>,
  checks: List<Check>,
  overtaken_count: Size? = none,
}

// Plans from a count during which pallets kept moving. The records already include the movements.
pub fn make_with_movements(
  warehouse: Warehouse,
  scan: [TimedReading],
  take log: List<Movement>,
) -> Plan {
  // A driver is only sent to or from a slot that has a current reading.
  claim every move in result.moves {
    every slot: SlotId {
      if move.from == :slot(slot) or move.to == :slot(slot) {
        any content: Content { is_currently_read(scan, log, slot, content) }
      }
    }
  }

  // A pallet is only moved if it has a current reading.
  claim every move in result.moves {
    any slot: SlotId { is_currently_read(scan, log, slot, :pallet(move.pallet)) }
  }

  // A pallet is only rebooked where a current reading has it, or where a driver takes it.
  claim every pallet: PalletId, slot: SlotId {
    if ends_booked(warehouse, result.corrections, pallet, slot)
        and not was_booked(warehouse, pallet, slot) {
      is_currently_read(scan, log, slot, :pallet(pallet))
        or any move in result.moves { move.pallet == pallet and move.to == :slot(slot) }
    }
  }

  // A record isn't touched without a current reading of its slot or its pallet, unless it's part of
  // a double booking.
  claim every pallet, record in warehouse.records {
    if record.booked is [slot]
        and (every content: Content { not is_currently_read(scan, log, slot, content) })
        and (every other: SlotId { not is_currently_read(scan, log, other, :pallet(pallet)) })
        and every other: PalletId { other == pallet or not was_booked(warehouse, other, slot) } {
      not result.corrections.has(pallet)
    }
  }

  sifted = sifting.sift(scan, History.new(log))
  suspects = sifted.overtaken.filter((_, overtaken) => not overtaken.fits())
  made = make(warehouse, sifted.remaining, suspects)
  prove every pallet: PalletId, slot: SlotId {
    if holds_after(sifted.remaining, made.moves, slot, :pallet(pallet)) {
      shows(sifted.remaining, slot, :pallet(pallet))
        or any move in made.moves { move.pallet == pallet and move.to == :slot(slot) }
    }
  } by {
    was_read_or_brought(sifted.remaining, made.moves, slot, pallet)
  }

  Plan { ..made, overtaken_count: sifted.overtaken.size }
}

// `suspects` are the slots that have no reading left in `scan`, and whose movement doesn't fit.
pub fn make(warehouse: Warehouse, scan: [Reading], suspects: OvertakenSlots = Map()) -> Plan {
  // The plan's racks are the scan after the plan's moves.
  claim agrees(result.racks, scan, result.moves)

  // A driver is never sent to a slot that's still full, or for a pallet that isn't there.
  claim every at, move in result.moves { is_possible(scan, result.moves[..at], move) }

  // A driver is only sent to a slot that was scanned, and that can hold the pallet.
  claim every move in result.moves {
    if move.to is :slot(slot) {
      was_scanned(scan, slot) and warehouse.can_hold(slot, move.pallet)
    }
  }

  // Nor is a driver sent to or from a slot whose readings are in doubt.
  claim every move in result.moves {
    every slot: SlotId {
      if move.from == :slot(slot) or move.to == :slot(slot) {
        any content: Content { shows(scan, slot, content) }
      }
    }
  }

  // A pallet is only moved if it was too much for its slot, or was safe there but not booked there.
  claim every move in result.moves {
    any slot: SlotId {
      shows(scan, slot, :pallet(move.pallet))
        and (warehouse.is_overloaded(slot, move.pallet)
          or (warehouse.can_hold(slot, move.pallet)
            and not was_booked(warehouse, move.pallet, slot)))
    }
  }

  // A pallet that's safe in its recorded slot is left alone, and so is its record.
  claim every pallet: PalletId, slot: SlotId {
    if shows(scan, slot, :pallet(pallet))
        and was_booked(warehouse, pallet, slot)
        and not warehouse.is_overloaded(slot, pallet) {
      (every move in result.moves { move.pallet != pallet })
        and ends_booked(warehouse, result.corrections, pallet, slot)
        and (warehouse.records[pallet].booked.size > 1 or not result.corrections.has(pallet))
    }
  }

  // No pallet is left in a slot that it's known to be too much for.
  claim every slot: SlotId, pallet: PalletId {
    if holds_after(scan, result.moves, slot, :pallet(pallet)) {
      not warehouse.is_overloaded(slot, pallet)
    }
  }

  // No pallet that's on record is sent to, left in or booked into a slot with a limit of 0. Only
  // one that wasn't found may keep a booking there.
  claim every id, slot in warehouse.slots {
    if slot.limits.height == 0 or slot.limits.weight == 0 {
      (every move in result.moves { move.to != :slot(id) })
        and every pallet, _ in warehouse.records {
          not holds_after(scan, result.moves, id, :pallet(pallet))
            and if ends_booked(warehouse, result.corrections, pallet, id) {
              was_booked(warehouse, pallet, id)
                and every other: SlotId { not shows(scan, other, :pallet(pallet)) }
            }
        }
    }
  }

  // No pallet ends on the floor while a recorded slot that can hold it goes to another overloaded
  // pallet, unless that one is booked there too.
  claim every pallet: PalletId, home: SlotId, taker: PalletId, from: SlotId {
    if is_on_floor_after(result.moves, pallet)
        and was_booked(warehouse, pallet, home)
        and warehouse.can_hold(home, pallet)
        and holds_after(scan, result.moves, home, :pallet(taker))
        and shows(scan, from, :pallet(taker))
        and warehouse.is_overloaded(from, taker) {
      was_booked(warehouse, taker, home)
    }
  }

  // A pallet is only rebooked where it stands after the moves, and only if that slot can hold it.
  claim every pallet: PalletId, slot: SlotId {
    if ends_booked(warehouse, result.corrections, pallet, slot)
        and not was_booked(warehouse, pallet, slot) {
      was_scanned(scan, slot)
        and holds_after(scan, result.moves, slot, :pallet(pallet))
        and warehouse.can_hold(slot, pallet)
    }
  }

  // A pallet ends up booked where it stands, if that slot can hold it or it was booked there.
  claim every slot: SlotId, pallet: PalletId {
    if holds_after(scan, result.moves, slot, :pallet(pallet))
        and (warehouse.can_hold(slot, pallet) or was_booked(warehouse, pallet, slot)) {
      ends_booked(warehouse, result.corrections, pallet, slot)
    }
  }

  // No booking is left for a slot that's known to hold something else or nothing, or for a pallet
  // that's known to be somewhere else.
  claim every pallet: PalletId, slot: SlotId {
    if ends_booked(warehouse, result.corrections, pallet, slot) {
      (every content: Content {
        if holds_after(scan, result.moves, slot, content) { content == :pallet(pallet) }
      })
        and (every other: SlotId {
          if holds_after(scan, result.moves, other, :pallet(pallet)) { other == slot }
        })
        and not is_on_floor_after(result.moves, pallet)
    }
  }

  // Two bookings have the same pallet just when they have the same slot, though pallets may share a
  // place outside the racks.
  claim every pallet: PalletId, slot: SlotId, other_pallet: PalletId, other_slot: SlotId {
    if ends_booked(warehouse, result.corrections, pallet, slot)
        and ends_booked(warehouse, result.corrections, other_pallet, other_slot) {
      if pallet == other_pallet {
        slot == other_slot
      } else {
        slot != other_slot or not warehouse.slots.has(slot)
      }
    }
  }

  // A booked slot that wasn't scanned never comes to look empty.
  claim every pallet: PalletId, slot: SlotId {
    if warehouse.slots.has(slot)
        and was_booked(warehouse, pallet, slot)
        and not was_scanned(scan, slot) {
      result.blocks.has(slot)
        or any kept: PalletId { ends_booked(warehouse, result.corrections, kept, slot) }
    }
  }

  // A slot is blocked just if it was booked or read or is suspect, isn't known to be empty, and has
  // no booking.
  claim every slot, _ in warehouse.slots {
    result.blocks.has(slot)
      == (not holds_after(scan, result.moves, slot, :empty)
        and (was_scanned(scan, slot)
          or suspects.has(slot)
          or any pallet: PalletId { was_booked(warehouse, pallet, slot) })
        and not any pallet: PalletId { ends_booked(warehouse, result.corrections, pallet, slot) })
  }

  // A record that's right after the moves isn't touched.
  claim every pallet, record in warehouse.records {
    if record.booked is [slot] and holds_after(scan, result.moves, slot, :pallet(pallet)) {
      not result.corrections.has(pallet)
    }
  }

  // Nor is one that the scan says nothing certain about, unless it's part of a double booking.
  claim every pallet, record in warehouse.records {
    if record.booked is [slot]
        and (every content: Content { not shows(scan, slot, content) })
        and (every other: SlotId { not shows(scan, other, :pallet(pallet)) })
        and every other: PalletId { other == pallet or not was_booked(warehouse, other, slot) } {
      not result.corrections.has(pallet)
    }
  }

  // No driver is sent to a place outside the racks, and none is newly booked or blocked.
  claim every place: SlotId {
    if not warehouse.slots.has(place) {
      (every move in result.moves { move.to != :slot(place) })
        and not result.blocks.has(place)
        and every pallet: PalletId {
          if ends_booked(warehouse, result.corrections, pallet, place) {
            was_booked(warehouse, pallet, place)
          }
        }
    }
  }

  // A pallet that isn't found in the racks keeps its one booking outside them, however many others
  // share the place. If it has no other booking, it needs no correction.
  claim every pallet: PalletId, place: SlotId {
    if is_only_booking_outside(warehouse, pallet, place)
        and not was_scanned(scan, place)
        and every slot: SlotId { not shows(scan, slot, :pallet(pallet)) } {
      ends_booked(warehouse, result.corrections, pallet, place)
        and (warehouse.records[pallet].booked.size > 1 or not result.corrections.has(pallet))
    }
  }

  scanned = Racks.from_scan(scan)
  proposed = moves.in_order(scanned, destinations.choose(warehouse, scanned))
  racks = rehearse(proposed, warehouse, scanned) else panic("the planned moves break a rule")
  changes = corrections.correct(warehouse, racks)
  Plan {
    mismatches: mismatches.explain(warehouse, scanned),
    moves: proposed,
    racks,
    corrections: changes,
    blocks: blocks.slots_to_block(warehouse, scan, suspects, racks, changes),
    checks: checks.find(warehouse, scan, suspects, racks, changes),
  }
}

pub fn Plan.has_work(self) -> Bool {
  not (@moves.is_empty() and @corrections.is_empty() and @blocks.is_empty() and @checks.is_empty())
}
