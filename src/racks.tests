test "only a slot that was read as empty is empty" {
  racks = Racks.from_scan([("S1", :empty), ("S2", :pallet("P1"))])
  expect racks.is_empty_at("S1")
  expect not racks.is_empty_at("S2") and not racks.is_empty_at("S3")
  expect racks.standing.get("P1") == "S2"
}

test "scanning a slot twice does no harm" {
  racks = Racks.from_scan([("S1", :pallet("P1")), ("S1", :pallet("P1"))])
  expect racks.standing.get("P1") == "S1"
}

test "nothing is known of a slot whose readings disagree" {
  racks = Racks.from_scan([("S1", :pallet("P1")), ("S1", each(Content.empty, :pallet("P2")))])
  expect racks.contents.is_empty() and racks.standing.is_empty()
}

test "nothing is known of two slots in which the same pallet was read" {
  racks = Racks.from_scan([("S1", :pallet("P1")), ("S2", :pallet("P1"))])
  expect racks.contents.is_empty() and racks.standing.is_empty()
}

test "a move needs its pallet to be there, and a slot that's known to be empty" {
  var racks = Racks.from_scan([("S1", :pallet("P1")), ("S2", :pallet("P2")), ("S3", :empty)])
  expect not racks.carry_out(Move { pallet: "P1", from: :slot("S1"), to: :slot("S2") })
  expect not racks.carry_out(Move { pallet: "P1", from: :slot("S1"), to: :slot("unscanned") })
  expect not racks.carry_out(Move { pallet: "P1", from: :slot("S2"), to: :slot("S3") })
  expect not racks.carry_out(Move { pallet: "P1", from: :floor, to: :slot("S3") })
  expect racks.carry_out(Move { pallet: "P1", from: :slot("S1"), to: :slot("S3") })
  expect racks.is_empty_at("S1") and racks.standing.get("P1") == "S3"
}
