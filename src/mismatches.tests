import ./sketch
import ./worlds { Kind, World, outside, random_world }

fn explained(bookings: Str, readings: Str) -> List<(Pattern, Text)> {
  explain(sketch.warehouse(bookings), sketch.racks(readings))
    .map(mismatch => (mismatch.pattern, mismatch.strays.map(stray => "{stray.pallet}").join(" ")))
}

test "racks that match the records need no explaining" {
  expect explained("AL10=a AL20=b", "AL10=a AL20=b AL30").is_empty()
}

test "two pallets in each other's slots are a swap, wherever those are" {
  other = each("AL20", "AL11", "AR10", "BR93")
  expect explained("AL10=a {other}=b", "AL10=b {other}=a") == [(:swap, "b a")]
}

test "a pallet on its own is explained by where it is from its slot" {
  expect explained("AL10=a", "AL13=a") == [(:wrong_level, "a")]
  expect explained("AL10=a", "AR10=a") == [(:opposite_side, "a")]
  expect explained("AL10=a", each("AL00=a", "AL20=a")) == [(:next_bay, "a")]
  expect explained("AL10=a", each("AL30=a", "AL21=a", "AR11=a", "AR20=a", "BL10=a", "BR10=a"))
    == [(:elsewhere, "a")]
}

test "a run may be shifted either way, and reach the first bay" {
  expect explained("AL10=a AL20=b AL30=c", "AL20=a AL30=b AL40=c") == [(:run(1), "a b c")]
  expect explained("AL10=a AL20=b AL30=c", "AL00=a AL10=b AL20=c") == [(:run(-1), "a b c")]
}

test "a run is the same when the slots are listed backward" {
  var backward = sketch.warehouse("AL10=a AL20=b AL30=c")
  backward.slots = Map.of_pairs(backward.slots.map((id, slot) => (id, slot)).reversed())
  [mismatch] = explain(backward, sketch.racks("AL20=a AL30=b AL40=c")) else panic("it's one run")
  expect mismatch.strays.map(stray => stray.pallet) == ["a", "b", "c"]
}

test "a run isn't assumed to go on through a slot that wasn't scanned" {
  expect explained("AL10=a AL20=b AL30=c AL40=d", "AL20=a AL30=b AL50=d")
    == [(:run(1), "a b"), (:next_bay, "d")]
}

test "a run stays on one beam, and goes one way" {
  expect explained("AL10=a AL21=b", "AL20=a AL31=b") == [(:next_bay, "a"), (:next_bay, "b")]
  expect explained("AL10=a AL40=b", "AL20=a AL30=b") == [(:next_bay, "a"), (:next_bay, "b")]
}

test "a swap isn't taken into the run beside it" {
  expect explained("AL10=a AL20=b AL20=c AL30=d", "AL10=b AL20=a AL30=c AL40=d")
    == [(:swap, "b a"), (:run(1), "c d")]
  expect explained("AL20=a AL30=b AL30=c AL40=d", "AL10=a AL20=b AL30=d AL40=c")
    == [(:run(-1), "a b"), (:swap, "d c")]
}

test "a pallet that's booked outside the racks is from elsewhere, and ends a run" {
  expect explained("AL10=a AL20=b DOCK=c AL40=d DOCK=e", "AL20=a AL30=b AL40=c AL50=d")
    == [(:run(1), "a b"), (:elsewhere, "c"), (:next_bay, "d")]
}

// The rest is a plain model of the names, from NOTES.md. It looks at one stray at a time.
fn World.strays(self) -> List<Stray> {
  @known().filter_map((found, content) => {
    :pallet(pallet) = content else return none
    [booked] = @booked(pallet) else return none
    if booked == found { none } else { Stray { pallet, booked, found } }
  })
}

// How far the pallet is from its booking, in aisles, sides, bays and levels.
fn World.offset(self, stray: Stray) -> (Int, Int, Int, Int) {
  from = @warehouse.slots[stray.booked].place
  to = @warehouse.slots[stray.found].place
  sides = if from.side == to.side { 0 } else { 1 }
  (to.aisle - from.aisle, sides, Int(to.bay) - Int(from.bay), Int(to.level) - Int(from.level))
}

fn swapped_with(stray: Stray, strays: [Stray]) -> List<Stray> {
  strays.filter(other => other.booked == stray.found and other.found == stray.booked)
}

// Returns the unbroken row of strays, bay by bay, that has this one and is all out the same way.
fn World.row_with(self, stray: Stray, strays: [Stray]) -> List<Stray> {
  var row = List<Stray>()
  for bay in 0..u32(10) {
    place = Place { ..@warehouse.slots[stray.found].place, bay }
    here = strays.filter(other => {
      @warehouse.slots[other.found].place == place
        and not outside.has(other.booked)
        and @offset(other) == @offset(stray)
        and swapped_with(other, strays).is_empty()
    })

    if here.is_empty() and row.has(stray) { break }
    row = if here.is_empty() { [] } else { row + here }
  }

  row
}

fn World.mismatch_of(self, stray: Stray, strays: [Stray]) -> Mismatch {
  if outside.has(stray.booked) { return Mismatch { pattern: :elsewhere, strays: [stray] } }
  if swapped_with(stray, strays) is [other] {
    return Mismatch { pattern: :swap, strays: [stray, other].sorted_by(one => one.pallet) }
  }

  row = @row_with(stray, strays)
  match @offset(stray) {
    (0, 0, -1, 0) if row.size > 1 => Mismatch { pattern: :run(-1), strays: row }
    (0, 0, 1, 0) if row.size > 1 => Mismatch { pattern: :run(1), strays: row }
    (0, 0, -1 | 1, 0) => Mismatch { pattern: :next_bay, strays: [stray] }
    (0, 0, 0, _) => Mismatch { pattern: :wrong_level, strays: [stray] }
    (0, 1, 0, 0) => Mismatch { pattern: :opposite_side, strays: [stray] }
    else => Mismatch { pattern: :elsewhere, strays: [stray] }
  }
}

test "each stray is given the right name, along with the rest of its swap or its run" (seed: u64) {
  world = random_world(each(Kind.all), seed)
  var given = world.plan().mismatches
  for edit mismatch in given {
    if mismatch.pattern is :swap { mismatch.strays.sort_by(stray => stray.pallet) }
  }

  strays = world.strays()
  expected = Set.of(strays.map(stray => world.mismatch_of(stray, strays)))
  expect Set.of(given) == expected and given.size == expected.size
}
