import ./sketch

fn explained(bookings: Str, readings: Str) -> List<(Pattern, Text)> {
  explain(sketch.warehouse(bookings), sketch.racks(readings))
    .map(mismatch => (mismatch.pattern, mismatch.strays.map(stray => "{stray.pallet}").join(" ")))
}

test "racks that match the records need no explaining" {
  expect explained("AL10=a AL20=b", "AL10=a AL20=b AL30").is_empty()
}

test "two pallets in each other's slots are a swap, wherever those are" {
  other = each("AL20", "AL11", "AR10", "BR93")
  expect explained("AL10=a {other}=b", "AL10=b {other}=a") == [(:swap, "b a")]
}

test "a pallet on its own is explained by where it is from its slot" {
  expect explained("AL10=a", "AL13=a") == [(:wrong_level, "a")]
  expect explained("AL10=a", "AR10=a") == [(:opposite_side, "a")]
  expect explained("AL10=a", each("AL00=a", "AL20=a")) == [(:next_bay, "a")]
  expect explained("AL10=a", each("AL30=a", "AL21=a", "AR11=a", "AR20=a", "BL10=a", "BR10=a"))
    == [(:elsewhere, "a")]
}

test "a run may be shifted either way, and reach the first bay" {
  expect explained("AL10=a AL20=b AL30=c", "AL20=a AL30=b AL40=c") == [(:run(1), "a b c")]
  expect explained("AL10=a AL20=b AL30=c", "AL00=a AL10=b AL20=c") == [(:run(-1), "a b c")]
}

test "a run is the same when the slots are listed backward" {
  var backward = sketch.warehouse("AL10=a AL20=b AL30=c")
  backward.slots = Map.of_pairs(backward.slots.map((id, slot) => (id, slot)).reversed())
  [mismatch] = explain(backward, sketch.racks("AL20=a AL30=b AL40=c")) else panic("it's one run")
  expect mismatch.strays.map(stray => stray.pallet) == ["a", "b", "c"]
}

test "a run isn't assumed to go on through a slot that wasn't scanned" {
  expect explained("AL10=a AL20=b AL30=c AL40=d", "AL20=a AL30=b AL50=d")
    == [(:run(1), "a b"), (:next_bay, "d")]
}

test "a run stays on one beam, and goes one way" {
  expect explained("AL10=a AL21=b", "AL20=a AL31=b") == [(:next_bay, "a"), (:next_bay, "b")]
  expect explained("AL10=a AL40=b", "AL20=a AL30=b") == [(:next_bay, "a"), (:next_bay, "b")]
}

test "a swap isn't taken into the run beside it" {
  expect explained("AL10=a AL20=b AL20=c AL30=d", "AL10=b AL20=a AL30=c AL40=d")
    == [(:swap, "b a"), (:run(1), "c d")]
  expect explained("AL20=a AL30=b AL30=c AL40=d", "AL10=a AL20=b AL30=d AL40=c")
    == [(:run(-1), "a b"), (:swap, "d c")]
}
