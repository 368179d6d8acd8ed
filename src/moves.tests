import ./sketch

fn ordered(readings: Str, take destinations: List<(PalletId, Spot)>) -> Text {
  sketch.moves_text(in_order(sketch.racks(readings), Map.of_pairs(destinations)))
}

test "a slot is cleared before it's filled" {
  destinations: List<(PalletId, Spot)> = [("b", :slot("S3")), ("a", :slot("S2")), ("c", :floor)]
  expect ordered("S1=a S2=b S3=c", each(destinations, destinations.reversed()))
    == "c:S3>floor b:S2>S3 a:S1>S2"
}

test "in a ring, one pallet waits on the floor" {
  expect ordered("S1=a S2=b S3=c", [("a", :slot("S2")), ("b", :slot("S3")), ("c", :slot("S1"))])
    == "a:S1>floor c:S3>S1 b:S2>S3 a:floor>S2"
}
