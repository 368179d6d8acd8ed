import ./plan
import ./sketch

fn checks(bookings: Str, readings: Str) -> List<Check> {
  plan.make(sketch.warehouse(bookings), sketch.scan(readings)).checks
}

test "a pallet is missing if its slot was scanned, and not otherwise" {
  expect checks("AL10=a AL20=b =c", "AL10") == [:missing("a")]
}

test "a slot that loses its booking unseen has to be scanned" {
  expect checks("AL10=a", "AL20=a") == [:unscanned("AL10")]
  expect checks("AL10=a AL10=b", "") == [:unscanned("AL10"), :missing("a"), :missing("b")]
}

test "a scan that contradicts itself has to be repeated" {
  expect checks("AL10=a", "AL10=a AL10 AL10=a") == [:conflicting("AL10", [:pallet("a"), :empty])]
  expect checks("AL10=a", "AL10=a AL20=a") == [:read_twice("AL10", "a"), :read_twice("AL20", "a")]
}

test "a pallet that can't be booked has to be identified or measured" {
  expect checks("AL10=unmeasured", "AL10=stranger AL20=unmeasured")
    == [:unrecorded("AL10", "stranger"), :unmeasured("AL20", "unmeasured")]
}

test "an overload on record is raised, though its slot wasn't scanned" {
  expect checks("AL11=heavy", "") == [:maybe_overloaded("AL11", "heavy")]
}

test "a pallet that's taken to the floor isn't missing" {
  expect checks("AL11=heavy", "AL11=heavy").is_empty()
}
