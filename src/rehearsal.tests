import ./racks { Spot }
import ./sketch

test "the rehearsal refuses a slot that's too weak, full or unscanned, and doing nothing" {
  warehouse = sketch.warehouse("AL10=heavy AL20=a")
  racks = sketch.racks("AL10 AL11=heavy AL20=a AL21")
  move = Move { pallet: "heavy", from: :slot("AL11"), to: :slot("AL10") }
  expect rehearse([move], warehouse, racks) is not none
  expect rehearse([], warehouse, racks) is none
  for slot in ["AL21", "AL20", "AL30"] {
    expect rehearse([Move { ..move, to: :slot(SlotId(slot)) }], warehouse, racks) is none
  }
}

test "the rehearsal lets a misplaced pallet make room, but no other that's safe or may be" {
  warehouse = sketch.warehouse("AL10=a AL20=b AL50=b AL60=unmeasured AL70=c")
  racks = sketch.racks("AL10=a AL20=b AL30=unmeasured AL40=stranger AL80=c")
  for pallet, slot in racks.standing {
    move = Move { pallet, from: :slot(slot), to: :floor }
    expect (rehearse([move], warehouse, racks) is not none) == (pallet == "c")
  }
}

test "the rehearsal refuses to move a pallet out of its recorded slot, even to put it back" {
  out = Move { pallet: "a", from: :slot("AL10"), to: :floor }
  back = Move { pallet: "a", from: :floor, to: :slot("AL10") }
  expect rehearse([out, back], sketch.warehouse("AL10=a"), sketch.racks("AL10=a")) is none
}

test "the rehearsal refuses to give a slot away, while the pallet that's booked there has none" {
  warehouse = sketch.warehouse("AL10=heavy1 =heavy2")
  racks = sketch.racks("AL10 AL11=heavy1 AL21=heavy2")
  (first, second) = each((Spot.slot("AL10"), Spot.floor), (Spot.floor, Spot.slot("AL10")))
  proposed = [
    Move { pallet: "heavy1", from: :slot("AL11"), to: first },
    Move { pallet: "heavy2", from: :slot("AL21"), to: second },
  ]
  expect (rehearse(proposed, warehouse, racks) is not none) == (second is :floor)
}
