// What the choice of moves needs to know about a pallet.
import ./warehouse { Limits, PalletId, Place, SlotId, Warehouse }

// A measured pallet that may be moved. `needs` is the least that a slot has to allow, rounded up to
// the warehouse's sizes of slot, and its `homes` are the slots that it's booked in. It's either
// overloaded, and has to move, or it's a helper, which is safe and only moves to make room.
pub data Mover {
  pallet: PalletId,
  from: SlotId,
  place: Place,
  needs: Limits,
  homes: List<SlotId>,
  is_helper: Bool,
}

// Returns none if no slot is known to hold the pallet, as when it lacks a measure.
pub fn mover_at(from: SlotId, pallet: PalletId, warehouse: Warehouse, sizes: [Limits]) -> Mover? {
  record = try warehouse.records.get(pallet)
  measures = Limits { height: try record.load.height, weight: try record.load.weight }
  needs = try rounded_up(measures, sizes)
  is_helper = warehouse.can_hold(from, pallet)
  Mover { pallet, from, place: warehouse.place(from), needs, homes: record.booked, is_helper }
}

// Returns the most that a pallet could measure and still fit the same sizes of slot, or none if it
// fits none. Pallets that fit the same slots then have the same needs, so a search tries only one.
fn rounded_up(measures: Limits, sizes: [Limits]) -> Limits? {
  claim every size in sizes {
    is_within(measures, size) == (result is some(needs) and is_within(needs, size))
  }

  var rounded: Limits? = none
  for size in sizes {
    invariant if rounded is some(needs) { is_within(measures, needs) }

    if not is_within(measures, size) { continue }
    least = rounded else size
    rounded = Limits {
      height: min(least.height, size.height),
      weight: min(least.weight, size.weight),
    }
  }

  rounded
}

pub fn is_within(needs: Limits, limits: Limits) -> Bool {
  needs.height <= limits.height and needs.weight <= limits.weight
}
