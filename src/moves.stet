// Puts the drivers' moves in an order that can be carried out.
import ./racks { Move, Racks, Spot }
import ./warehouse { PalletId }

// Where each pallet that has to move should end up. No two have the same slot, and each slot is
// empty or holds another of these pallets.
pub type Destinations = Map<PalletId, Spot>

// Each move comes after the one that clears its slot. Where pallets block each other in a ring, as
// in a swap, the first waits on the floor while the others move.
pub fn in_order(racks: Racks, destinations: Destinations) -> List<Move> {
  var pending = copy destinations, moves = List<Move>()
  for pallet, _ in destinations {
    var chain = List<Move>(), next: PalletId? = pallet
    while next is some(mover) and pending.swap_remove(mover) is some(to) {
      from = racks.spot_of(mover) else panic("only pallets that were found are moved")
      chain.push(Move { pallet: mover, from, to })
      next = occupant(racks, to)
    }

    if chain.first() is some(first) and next == pallet {
      moves.push(Move { ..first, to: :floor })
      chain[0].from = :floor
    }

    moves.append(chain.reversed())
  }

  moves
}

fn occupant(racks: Racks, spot: Spot) -> PalletId? {
  if spot is :slot(slot) and racks.contents.get(slot) is some(:pallet(pallet)) {
    pallet
  } else {
    none
  }
}
