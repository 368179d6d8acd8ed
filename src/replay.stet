// Says what's in the racks after some moves, from the scan and the moves alone. The plan's claims
// are written in these terms, so that they don't depend on how Racks keeps track.
import ./racks { Content, Move, Racks, Reading, shows }
import ./warehouse { PalletId, SlotId }

// The last move that filled or cleared a slot settles what it holds. With none, the scan does.
pub spec fn holds_after(scan: [Reading], moves: [Move], slot: SlotId, content: Content) -> Bool {
  last = moves.last() else return shows(scan, slot, content)
  if last.to is :slot(to) and to == slot { return content is :pallet(held) and held == last.pallet }
  if last.from is :slot(from) and from == slot { return content is :empty }
  holds_after(scan, moves[..moves.size - 1], slot, content)
}

pub spec fn is_on_floor_after(moves: [Move], pallet: PalletId) -> Bool {
  last = moves.last() else return false
  if last.pallet == pallet { return last.to is :floor }
  is_on_floor_after(moves[..moves.size - 1], pallet)
}

// After the `earlier` moves, the pallet is where this one fetches it from, and its slot is empty.
pub spec fn is_possible(scan: [Reading], earlier: [Move], move: Move) -> Bool {
  (match move.from {
    :slot(slot) => holds_after(scan, earlier, slot, :pallet(move.pallet))
    :floor => is_on_floor_after(earlier, move.pallet)
  }) and (if move.to is :slot(slot) { holds_after(scan, earlier, slot, :empty) } else { true })
}

// The racks are just what the scan and then the moves make them.
pub spec fn agrees(racks: Racks, scan: [Reading], moves: [Move]) -> Bool {
  (every slot: SlotId, content: Content {
    (racks.contents.get(slot) == content) == holds_after(scan, moves, slot, content)
  })
    and every pallet: PalletId {
      racks.on_floor.has(pallet) == is_on_floor_after(moves, pallet)
    }
}

// Only the scan or a move can put a pallet in a slot.
pub proof fn was_read_or_brought(scan: [Reading], moves: [Move], slot: SlotId, pallet: PalletId) {
  claim if holds_after(scan, moves, slot, :pallet(pallet)) {
    shows(scan, slot, :pallet(pallet))
      or any move in moves { move.pallet == pallet and move.to == :slot(slot) }
  }

  if moves.size > 0 {
    was_read_or_brought(scan, moves[..moves.size - 1], slot, pallet)
  }
}
