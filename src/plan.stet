// Turns a scan into moves and corrections. The moves are chosen and then rehearsed, and the
// corrections are worked out from how the racks end up.
import ./blocks
import ./bookings
import ./checks { Check }
import ./corrections { Corrections }
import ./destinations
import ./mismatches { Mismatch }
import ./movements { History, Movement, TimedReading }
import ./moves
import ./promises
import ./racks { Move, Racks, Reading, shows, was_scanned }
import ./rehearsal { rehearse }
import ./replay { agrees, holds_after, was_read_or_brought }
import ./sifting { OvertakenSlots }
import ./warehouse { PalletId, SlotId, Warehouse }

// `racks` is how they'll be after the moves. `overtaken_count` is none if there was no log.
pub data Plan {
  mismatches: List<Mismatch>,
  moves: List<Move>,
  racks: Racks,
  corrections: Corrections,
  blocks: List<SlotId>,
  checks: List<Check>,
  overtaken_count: Size? = none,
}

// Plans from a count during which pallets kept moving. The records already include the movements.
pub fn make_with_movements(
  warehouse: Warehouse,
  scan: [TimedReading],
  take log: List<Movement>,
) -> Plan {
  // Nothing is done on the word of a reading that a movement has overtaken.
  claim promises.visits_are_current(scan, log, result)
  claim promises.moved_pallets_are_current(scan, log, result)
  claim promises.new_bookings_are_current(warehouse, scan, log, result)
  claim promises.unread_records_stay(warehouse, scan, log, result)

  sifted = sifting.sift(scan, History.new(log))
  suspects = sifted.overtaken.filter((_, overtaken) => not overtaken.fits())
  made = make(warehouse, sifted.remaining, suspects)
  prove every pallet: PalletId, slot: SlotId {
    if holds_after(sifted.remaining, made.moves, slot, :pallet(pallet)) {
      shows(sifted.remaining, slot, :pallet(pallet))
        or any move in made.moves { move.pallet == pallet and move.to == :slot(slot) }
    }
  } by {
    was_read_or_brought(sifted.remaining, made.moves, slot, pallet)
  }

  Plan { ..made, overtaken_count: sifted.overtaken.size }
}

// `suspects` are the slots that have no reading left in `scan`, and whose movement doesn't fit.
pub fn make(warehouse: Warehouse, scan: [Reading], suspects: OvertakenSlots = Map()) -> Plan {
  // The plan's racks are the scan after the plan's moves.
  claim agrees(result.racks, scan, result.moves)

  // Moves
  claim promises.moves_are_possible(scan, result)
  claim promises.moves_end_safely(warehouse, scan, result)
  claim promises.moves_avoid_doubt(scan, result)
  claim promises.only_movable_pallets_move(warehouse, scan, result)
  claim promises.no_overload_is_left(warehouse, scan, result)
  claim promises.no_home_is_lost(warehouse, scan, result)

  // Bookings
  claim promises.new_bookings_are_safe(warehouse, scan, result)
  claim promises.pallets_are_booked_where_they_stand(warehouse, scan, result)
  claim promises.bookings_agree_with_racks(warehouse, scan, result)
  claim promises.nothing_is_booked_twice(warehouse, result)
  claim promises.right_records_stay(warehouse, scan, result)
  claim promises.unchecked_records_stay(warehouse, scan, result)
  claim promises.outside_bookings_stay(warehouse, scan, result)

  // Blocks
  claim promises.blocks_are_exact(warehouse, scan, suspects, result)

  // What's kept out of both the moves and the office's work
  claim promises.safe_pallets_are_left_alone(warehouse, scan, result)
  claim promises.closed_slots_are_not_used(warehouse, scan, result)
  claim promises.outside_places_are_not_used(warehouse, result)

  scanned = Racks.from_scan(scan)
  proposed = moves.in_order(scanned, destinations.choose(warehouse, scanned))
  racks = rehearse(proposed, warehouse, scanned) else panic("the planned moves break a rule")

  // The promises speak of the scan, and the corrections of what's known to be in the racks.
  prove every slot, _ in racks.contents { was_scanned(scan, slot) }
  prove every pallet: PalletId {
    racks.has_found(pallet) == any slot: SlotId { shows(scan, slot, :pallet(pallet)) }
  }

  changes = corrections.correct(warehouse, racks)
  booked = bookings.once_corrected(warehouse, changes)
  Plan {
    mismatches: mismatches.explain(warehouse, scanned),
    moves: proposed,
    racks,
    corrections: changes,
    blocks: blocks.slots_to_block(warehouse, scan, suspects, racks, booked),
    checks: checks.of_slots(warehouse, scan, suspects, racks, booked)
      + checks.of_pallets(warehouse, racks, changes),
  }
}

pub fn Plan.has_work(self) -> Bool {
  not (@moves.is_empty() and @corrections.is_empty() and @blocks.is_empty() and @checks.is_empty())
}
