import ./plan
import ./sketch

fn blocked(bookings: Str, readings: Str) -> List<SlotId> {
  plan.make(sketch.warehouse(bookings), sketch.scan(readings)).blocks
}

test "an unscanned slot is blocked when its booking is taken away" {
  expect blocked("AL10=a", "AL20=a") == ["AL10"]
  expect blocked("AL10=a AL10=b", "") == ["AL10"]
}

test "a slot is blocked if what stands there can't be booked" {
  expect blocked("AL10=unmeasured", "AL10 AL20=unmeasured AL30=stranger") == ["AL20", "AL30"]
}

test "a slot whose scan is in doubt is blocked, unless it's booked" {
  expect blocked("AL10=a", "AL10=a AL20=a") == ["AL20"]
}

test "a place outside the racks isn't blocked when its last booking is taken away" {
  expect blocked("DOCK=a STAGE=a", "").is_empty()
  expect blocked("DOCK=a AL10=a", "") == ["AL10"]
}

test "a slot that's empty, or that a move empties, isn't blocked" {
  expect blocked("AL10=a AL11=heavy", "AL10 AL11=heavy").is_empty()
}
