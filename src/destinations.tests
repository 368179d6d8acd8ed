import ./moves
import ./sketch
import ./warehouse { Kilograms, Limits, Load, PalletId }

fn planned(bookings: Str, readings: Str) -> Text {
  racks = sketch.racks(readings)
  sketch.moves_text(moves.in_order(racks, choose(sketch.warehouse(bookings), racks)))
}

test "a pallet that its slot can hold doesn't move" {
  expect planned("AL10=a AL11=b AL20=heavy", "AL10=b AL11=a AL20 AL22=heavy") == ""
}

test "a pallet that isn't known to be too much doesn't move" {
  expect planned("AL10=unmeasured", "AL10 AL13=unmeasured AL23=stranger") == ""
}

test "a pallet goes back to its recorded slot, though another is nearer" {
  expect planned("AL90=heavy", "AL10 AL11=heavy AL90") == "heavy:AL11>AL90"
}

test "a recorded slot isn't used unless it was scanned" {
  expect planned("AL10=heavy", "AL11=heavy AL90") == "heavy:AL11>AL90"
  expect planned("AL10=heavy", "AL11=heavy") == "heavy:AL11>floor"
}

test "a pallet has to leave even its recorded slot, if it's too much for that" {
  expect planned("AL52=tall", "AL52=tall AL53 AL10 AR71 BL50") == "tall:AL52>AR71"
}

test "a recorded slot is kept for its own pallet" {
  expect planned("AL10=heavy1 AL20=heavy2", "AL11=heavy1 AL20 AL91=heavy2 BR90")
    == "heavy1:AL11>BR90 heavy2:AL91>AL20"
}

test "two pallets that can't stay are swapped back" {
  expect planned("AL11=tall AL12=heavy", "AL11=heavy AL12=tall")
    == "heavy:AL11>floor tall:AL12>AL11 heavy:floor>AL12"
}

test "a pallet that's too heavy, and of unknown height, goes to the floor" {
  expect planned("AL10=heavy_unmeasured", "AL10 AL11=heavy_unmeasured")
    == "heavy_unmeasured:AL11>floor"
}

test "a pallet gives up the nearest slot to one that has no other" {
  expect planned("AL10=heavy AL20=tall_heavy", "AL13=heavy AL23=tall_heavy AL30 BL92")
    == "heavy:AL13>BL92 tall_heavy:AL23>AL30"
}

test "with no free slot, a swap is undone, though one of its pallets is safe" {
  expect planned("AL90=heavy AL11=a AL20=b", "AL90=a AL11=heavy AL10=b")
    == "heavy:AL11>floor a:AL90>AL11 heavy:floor>AL90"
}

test "a safe pallet isn't moved while there's a free slot" {
  expect planned("AL10=heavy AL11=a", "AL10=a AL11=heavy BR90") == "heavy:AL11>BR90"
}

test "a recorded slot is kept for its own pallet, even one that only moves to make room" {
  expect planned("=tall =tall_heavy AL21=tall2", "AL12=tall AL21 AL33=tall_heavy AL81 AL90=tall2")
    == "tall:AL12>AL81 tall2:AL90>AL21 tall_heavy:AL33>AL90"
}

test "a pallet in its recorded slot never gives way" {
  expect planned("AL10=a AL20=heavy", "AL10=a AL11=heavy") == "heavy:AL11>floor"
}

test "room is made through several pallets" {
  expect planned("BL10=tall_heavy BL20=tall BL30=a", "AL13=tall_heavy AL10=tall AL11=a")
    == "tall_heavy:AL13>floor a:AL11>AL13 tall:AL10>AL11 tall_heavy:floor>AL10"
}

// The nearest chain is big to AL30, mid to AL40 and spare to AL50. But mid also fits AL10, which
// slim was given and doesn't need.
test "a safe pallet isn't moved if one that has to move can go further instead" {
  var warehouse = sketch.warehouse("=slim =big =mid =spare")
  for (slot, height, weight) in [
    ("AL00", 1, 1),
    ("AL10", 3, 2),
    ("AL20", 1, 1),
    ("AL30", 3, 3),
    ("AL40", 2, 2),
    ("AL50", 2, 1),
  ] {
    warehouse.slots[SlotId(slot)].limits = Limits { height, weight: Kilograms(weight) }
  }

  for (pallet, height, weight) in [("slim", 2, 1), ("big", 2, 3), ("mid", 2, 2), ("spare", 2, 1)] {
    warehouse.records[PalletId(pallet)].load = Load { height, weight: Kilograms(weight) }
  }

  racks = sketch.racks("AL00=slim AL10 AL20=big AL30=mid AL40=spare AL50")
  expect sketch.moves_text(moves.in_order(racks, choose(warehouse, racks)))
    == "slim:AL00>AL50 mid:AL30>AL10 big:AL20>AL30"
}

test "nearness goes by aisle, then bay, then level, then side" {
  expect planned("=heavy", "AL11=heavy BL10 AR92") == "heavy:AL11>AR92"
  expect planned("=heavy", "AL13=heavy AL22 AR10") == "heavy:AL13>AR10"
  expect planned("=heavy", "AL13=heavy AL10 AR12") == "heavy:AL13>AR12"
  expect planned("=heavy", "AR13=heavy AL12 AR12") == "heavy:AR13>AR12"
}

test "of two pallets that want the same slot, the one that's first in the slots file gets it" {
  expect planned("=heavy1 =heavy2", "AL11=heavy1 AL41=heavy2 AL40 BL90")
    == "heavy1:AL11>AL40 heavy2:AL41>BL90"
  expect planned("=heavy1 =heavy2", "AL11=heavy1 AL41=heavy2 AL40")
    == "heavy1:AL11>AL40 heavy2:AL41>floor"
}

test "a slot that's cleared goes to the pallet that's booked there, and the rest keep their turns" {
  expect planned(
    "=heavy1 =heavy2 AL80=heavy3 AL11=a AL31=b",
    "AL11=heavy1 AL21=heavy2 AL31=heavy3 AL80=b AL90=a",
  )
    == "heavy1:AL11>floor a:AL90>AL11 heavy1:floor>AL90 heavy2:AL21>floor "
      + "heavy3:AL31>floor b:AL80>AL31 heavy3:floor>AL80"
}

test "a slot that's booked twice isn't given to a third pallet, while one of the two has none" {
  expect planned(
    "AL10=heavy =tall_heavy1 AL10=tall_heavy2",
    "AL10 AL11=heavy AL21=tall_heavy1 AL31=tall_heavy2 AL92",
  ) == "heavy:AL11>AL92 tall_heavy1:AL21>floor tall_heavy2:AL31>AL10"
}

// Room for tall_heavy would take both safe pallets, but would cost heavy its recorded slot.
test "a safe pallet stays put, if only the one that goes to the floor needed it to move" {
  expect planned(
    "=tall_heavy AL10=heavy =heavy_safe AL13=a",
    "AL03=tall_heavy AL13=heavy AL10=heavy_safe AL22=a",
  ) == "tall_heavy:AL03>floor heavy:AL13>floor a:AL22>AL13 heavy:floor>AL22"
}

// heavy1 gets AL00 first, and then gives it up to tall_heavy1, which has no other.
test "a slot that's cleared and booked twice isn't given to a third pallet either" {
  expect planned(
    "AL41=a AL12=tall_heavy1 AL41=tall_heavy2 AL00=heavy1 AL00=heavy2",
    "AL00=a AL12=tall_heavy1 AL21=tall_heavy2 AL31=heavy1 AL41=heavy2",
  )
    == "tall_heavy1:AL12>floor tall_heavy2:AL21>floor heavy1:AL31>AL12 "
      + "heavy2:AL41>floor a:AL00>AL41 heavy2:floor>AL00"
}
