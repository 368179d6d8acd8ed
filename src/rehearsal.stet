// The search for moves isn't proved, so the moves that it proposes are rehearsed here before
// they're used. This shares none of the search's code, so that one slip can't get past both.
import ./corrections { was_booked }
import ./racks { Move, Racks, Reading }
import ./replay { agrees, is_possible }
import ./warehouse { PalletId, SlotId, Warehouse }

// Returns the racks after the moves, or none if a move is unsafe, a pallet is moved that has to be
// left alone, a slot is left overloaded, or the wrong pallet is left on the floor.
pub fn rehearse(proposed: [Move], warehouse: Warehouse, scanned: Racks) -> Racks? {
  claim every scan: List<Reading> {
    if result is some(racks) and agrees(scanned, scan, []) {
      agrees(racks, scan, proposed)
        and every at, move in proposed { is_possible(scan, proposed[..at], move) }
    }
  }

  claim if result is not none {
    every move in proposed {
      if move.to is :slot(slot) {
        scanned.contents.has(slot) and warehouse.can_hold(slot, move.pallet)
      }
    }
  }

  claim if result is not none {
    every move in proposed {
      if move.from is :slot(slot) { scanned.contents.has(slot) }
    }
  }

  claim if result is some(racks) {
    (every move in proposed { may_move(move.pallet, warehouse, scanned) })
      and every pallet: PalletId {
        may_move(pallet, warehouse, scanned) or racks.spot_of(pallet) == scanned.spot_of(pallet)
      }
  }

  claim if result is some(racks) {
    every slot: SlotId { racks.contents.has(slot) == scanned.contents.has(slot) }
  }

  claim if result is some(racks) {
    every pallet: PalletId { racks.has_found(pallet) == scanned.has_found(pallet) }
  }

  claim if result is some(racks) {
    every pallet, slot in racks.standing { not warehouse.is_overloaded(slot, pallet) }
  }

  claim if result is some(racks) {
    every pallet: PalletId, home: SlotId, taker: PalletId, from: SlotId {
      if racks.on_floor.has(pallet)
          and was_booked(warehouse, pallet, home)
          and warehouse.can_hold(home, pallet)
          and racks.contents.get(home) == :pallet(taker)
          and scanned.contents.get(from) == :pallet(taker)
          and warehouse.is_overloaded(from, taker) {
        was_booked(warehouse, taker, home)
      }
    }
  }

  var racks = scanned
  for done, move in proposed {
    invariant every scan: List<Reading> {
      if agrees(scanned, scan, []) {
        agrees(racks, scan, proposed[..done])
          and every at in 0..done { is_possible(scan, proposed[..at], proposed[at]) }
      }
    }

    if not may_move(move.pallet, warehouse, scanned) { return none }
    if move.to is :slot(slot) and not warehouse.can_hold(slot, move.pallet) { return none }
    if not racks.carry_out(move) { return none }
  }

  if racks.standing.any((pallet, slot) => warehouse.is_overloaded(slot, pallet)) { return none }
  if racks.on_floor.any(pallet => has_lost_home(pallet, warehouse, scanned, racks)) { return none }
  racks
}

// Whether a recorded slot that can hold the pallet has gone to one that was overloaded, and isn't
// booked there. `racks` is how they'll be after the moves.
fn has_lost_home(pallet: PalletId, warehouse: Warehouse, scanned: Racks, racks: Racks) -> Bool {
  record = warehouse.records.get(pallet) else return false
  record.booked.any(home => {
    warehouse.can_hold(home, pallet)
      and racks.contents.get(home) is some(:pallet(taker))
      and scanned.standing.get(taker) is some(from)
      and warehouse.is_overloaded(from, taker)
      and not warehouse.records[taker].booked.has(home)
  })
}

// A pallet has to move if it's too much for its slot. A safe one may make room, if it's misplaced.
fn may_move(pallet: PalletId, warehouse: Warehouse, scanned: Racks) -> Bool {
  slot = scanned.standing.get(pallet) else return false
  record = warehouse.records.get(pallet) else return false
  warehouse.is_overloaded(slot, pallet)
    or (warehouse.can_hold(slot, pallet) and not record.booked.has(slot))
}
