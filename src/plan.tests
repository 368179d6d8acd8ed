import ./sketch

test "a moved pallet is booked where it ends up, and the rest where they stand" {
  plan = make(sketch.warehouse("AL10=heavy AL11=a"), sketch.scan("AL10=a AL11=heavy AL20"))
  expect sketch.moves_text(plan.moves) == "heavy:AL11>AL20"
  expect plan.corrections.map((pallet, correction) => (pallet, correction.to))
    == [("heavy", "AL20"), ("a", "AL10")]
}

test "a pallet that goes back to its recorded slot needs no correction" {
  plan = make(sketch.warehouse("AL10=heavy"), sketch.scan("AL10 AL11=heavy"))
  expect plan.has_work() and plan.corrections.is_empty()
}

test "a pallet that's too much for its slot isn't sent back to the dock where it's booked" {
  (readings, to) = each(("AL11=heavy AL20", "AL20"), ("AL11=heavy", "floor"))
  plan = make(sketch.warehouse("DOCK=heavy"), sketch.scan(readings))
  expect sketch.moves_text(plan.moves) == "heavy:AL11>{to}"
  expect plan.corrections["heavy"].to == if to == "floor" { none } else { SlotId(to) }
}

test "a correction or a check is work to do, even on its own" {
  expect make(sketch.warehouse("AL10=a"), sketch.scan("AL10 AL20=a")).has_work()
  expect make(sketch.warehouse("AL11=heavy"), sketch.scan("")).has_work()
  expect not make(sketch.warehouse("AL10=a =b AL30=c"), sketch.scan("AL10=a AL20")).has_work()
}
