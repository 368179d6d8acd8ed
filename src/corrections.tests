import ./racks { Move }
import ./sketch

fn corrected(bookings: Str, readings: Str) -> Text {
  correct(sketch.warehouse(bookings), sketch.racks(readings))
    .map((pallet, correction) => "{pallet}>{correction.to else "none"}")
    .join(" ")
}

test "pallets are rebooked where they stand" {
  expect corrected("AL10=a AL11=b AL20=c =d", "AL10=b AL11=a AL20=c AL30=d")
    == "a>AL11 b>AL10 d>AL30"
}

test "a pallet isn't rebooked to a slot that isn't known to hold it" {
  pallet = each("heavy", "tall", "unmeasured")
  expect corrected("AL10={pallet}", "AL13={pallet}") == "{pallet}>none"
}

test "an unmeasured pallet keeps the slot that it's booked and found in" {
  expect corrected("AL10=unmeasured", "AL10=unmeasured") == ""
}

test "a pallet loses its slot if that's empty or holds something else" {
  expect corrected("AL10=a", each("AL10", "AL10=stranger")) == "a>none"
}

test "a pallet keeps a slot that wasn't scanned, or whose scan is in doubt" {
  expect corrected("AL10=a", each("", "AL20", "AL10 AL10=b", "AL10=a AL20=a")) == ""
}

test "the scan settles a double booking" {
  expect corrected("AL10=a AL20=a", each("AL10=a", "AL20")) == "a>AL10"
  expect corrected("AL10=a AL10=b", "AL10=a") == "b>none"
  expect corrected("AL10=a AL10=b", "AL20=b") == "b>AL20"
}

test "a double booking that the scan doesn't settle is cleared" {
  expect corrected("AL10=a AL20=a", "") == "a>none"
  expect corrected("AL10=a AL10=b", "") == "a>none b>none"
}

test "a pallet on the floor has no location, even if its slot wasn't scanned" {
  var racks = sketch.racks("AL11=heavy")
  expect racks.carry_out(Move { pallet: "heavy", from: :slot("AL11"), to: :floor })
  expect correct(sketch.warehouse("AL10=heavy"), racks).get("heavy") == Correction { to: none }
}

test "any number of pallets, of any size, keep their bookings outside the racks" {
  expect corrected("DOCK=a DOCK=tall_heavy DOCK=unmeasured STAGE=b", each("", "AL10")) == ""
}

test "a booking outside the racks goes if the pallet is found in them, but not on a doubt" {
  expect corrected("DOCK=a DOCK=b", "AL10=a") == "a>AL10"
  expect corrected("DOCK=a AL10=a", "AL10=a") == "a>AL10"
  expect corrected("DOCK=unmeasured", "AL10=unmeasured") == "unmeasured>none"
  expect corrected("DOCK=a", each("AL10=a AL20=a", "AL10=a AL10")) == ""
}

test "a pallet that isn't found keeps its booking outside the racks, and loses one in a slot" {
  expect corrected("AL10=a DOCK=a DOCK=b", each("", "AL10", "AL10=stranger")) == "a>DOCK"
  expect corrected("AL10=a DOCK=a AL10=b", "") == "a>DOCK b>none"
}

test "a pallet that's booked at two places outside the racks keeps neither" {
  expect corrected("DOCK=a STAGE=a DOCK=b", "") == "a>none"
  expect corrected("DOCK=a STAGE=a AL10=a", "") == "a>none"
}
