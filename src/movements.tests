import ./sketch

fn overtaking_row(reading: Str, log: Str) -> Size? {
  History.new(sketch.log(log)).overtaker(sketch.timed_scan(reading)[0])
}

test "a movement overtakes a reading of either of its slots, or of its pallet" {
  movement = each("b:AL10>", "b:>AL10", "b:AL10>AL10", "a:AL20>AL30", "a:>")
  expect overtaking_row("AL10=a@5", "{movement}@6") == 0
  expect overtaking_row("AL10=a@5", "{movement}@5") == 0
  expect overtaking_row("AL10=a@5", "{movement}@4") is none
  expect overtaking_row("AL40@5", "{movement}@6") is none
}

test "a pallet isn't mistaken for a slot that has the same label" {
  expect overtaking_row("AL10=AL20@5", "AL10:AL20>@6") is none
}

test "the first movement is the earliest, and then the first in the file" {
  expect overtaking_row("AL10=a@5", "a:AL10>@9 a:>AL10@4 a:>@7 b:>AL10@8") == 2
  expect overtaking_row("AL10=a@5", "a:>@9 b:>AL10@7 a:>@7 c:AL10>@7") == 1
  expect overtaking_row("AL10=a@5", "a:>@9 a:>@7 b:>AL10@7 a:AL10>@7") == 1
}
