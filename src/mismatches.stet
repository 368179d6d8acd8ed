// Explains how pallets came to be in the wrong slots. This is for people to read: what's moved or
// rebooked doesn't depend on it.
import ./racks { Racks }
import ./warehouse { PalletId, Place, SlotId, Warehouse }

// A pallet that was found in one slot, and is booked in another or outside the racks.
pub data Stray { pallet: PalletId, booked: SlotId, found: SlotId }

// A shift is 1 toward the higher bays, or -1 toward the lower ones.
pub type Pattern = swap | run(shift: Int) | wrong_level | opposite_side | next_bay | elsewhere

// A run's pallets are in the order of their bays.
pub data Mismatch { pattern: Pattern, strays: List<Stray> }

// The strays that haven't been explained yet, by where each was found.
type Unexplained = Map<Place, Stray>

// Returns mismatches that name each stray once.
pub fn explain(warehouse: Warehouse, racks: Racks) -> List<Mismatch> {
  var strays = find_strays(warehouse, racks), mismatches = List<Mismatch>()
  for place in strays.keys() {
    stray = copy strays.get(place) else continue
    mismatch = swap_with(stray, warehouse, strays)
      else run_through(stray, warehouse, strays)
      else Mismatch { pattern: lone_pattern(stray, warehouse), strays: [stray] }

    for explained in mismatch.strays { strays.swap_remove(warehouse.place(explained.found)) }
    mismatches.push(mismatch)
  }

  mismatches
}

fn find_strays(warehouse: Warehouse, racks: Racks) -> Unexplained {
  var strays = Unexplained()
  for found, slot in warehouse.slots {
    if racks.contents.get(found) is some(:pallet(pallet))
        and warehouse.records.get(pallet) is some(record)
        and record.booked is [booked]
        and booked != found {
      strays[slot.place] = Stray { pallet, booked, found }
    }
  }

  strays
}

fn booked_place(stray: Stray, warehouse: Warehouse) -> Place? {
  if warehouse.is_outside(stray.booked) { none } else { warehouse.place(stray.booked) }
}

fn partner(stray: Stray, warehouse: Warehouse, strays: Unexplained) -> Stray? {
  other = try strays.get(try booked_place(stray, warehouse))
  if other.booked == stray.found { other } else { none }
}

fn swap_with(stray: Stray, warehouse: Warehouse, strays: Unexplained) -> Mismatch? {
  Mismatch { pattern: :swap, strays: [stray, try partner(stray, warehouse, strays)] }
}

// Returns the run of two or more neighbors that are all one bay out in the same direction.
fn run_through(stray: Stray, warehouse: Warehouse, strays: Unexplained) -> Mismatch? {
  found = warehouse.place(stray.found)
  shift = try bay_shift(try booked_place(stray, warehouse), found)
  lower = shifted_neighbors(found, -1, shift, warehouse, strays)
  higher = shifted_neighbors(found, 1, shift, warehouse, strays)
  if lower.is_empty() and higher.is_empty() { return none }
  Mismatch { pattern: :run(shift), strays: lower.reversed() + [stray] + higher }
}

// Walks along the beam from `start`, for as long as each pallet has the same shift.
fn shifted_neighbors(
  start: Place,
  step: Int,
  shift: Int,
  warehouse: Warehouse,
  strays: Unexplained,
) -> List<Stray> {
  var neighbors = List<Stray>(), place = start
  loop {
    place.bay = u32.of(Int(place.bay) + step) else return neighbors
    stray = strays.get(place) else return neighbors
    booked = booked_place(stray, warehouse) else return neighbors
    if bay_shift(booked, place) != shift { return neighbors }
    if partner(stray, warehouse, strays) is not none { return neighbors }
    neighbors.push(stray)
  }
}

fn bay_shift(booked: Place, found: Place) -> Int? {
  shift = Int(found.bay) - Int(booked.bay)
  if shift.abs() == 1 and found == Place { ..booked, bay: found.bay } { shift } else { none }
}

fn lone_pattern(stray: Stray, warehouse: Warehouse) -> Pattern {
  booked = booked_place(stray, warehouse) else return :elsewhere
  found = warehouse.place(stray.found)
  if found == Place { ..booked, level: found.level } { return :wrong_level }
  if found == Place { ..booked, side: found.side } { return :opposite_side }
  if bay_shift(booked, found) is not none { :next_bay } else { :elsewhere }
}
