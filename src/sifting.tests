import ./counts { random_count }
import ./sketch
import ./worlds { Kind }

fn sifted(readings: Str, log: Str) -> Sifted {
  sift(sketch.timed_scan(readings), History.new(sketch.log(log)))
}

test "an overtaken reading is set aside, and current ones remain even if they disagree" {
  result = sifted("AL10=a@1 AL20@2 AL30=b@3 AL30@9", "a:AL10>AL20@5")
  expect result.remaining == sketch.scan("AL30=b AL30")
  expect result.overtaken.keys() == ["AL10", "AL20"]
}

test "a reading is kept if a current one disagreed with it by the time that it was overtaken" {
  expect sifted("AL10=a@1 AL20=a@5", "b:>AL10@5").remaining == sketch.scan("AL10=a AL20=a")
  expect sifted("AL10=a@1 AL20=a@6", "b:>AL10@5 b:AL10>@9").remaining == sketch.scan("AL20=a")
  expect sifted("AL10=a@1 AL10@5", "a:>@5").remaining == sketch.scan("AL10=a AL10")
  expect sifted("AL10=a@1 AL10@6", "a:>@5").remaining == sketch.scan("AL10")
}

test "a reading isn't kept for one that's overtaken too, even if that one is kept" {
  expect sifted("AL10=a@1 AL20=a@2", "a:>@5").remaining.is_empty()
  expect sifted("AL10@1 AL10=a@2 AL20=a@3", "a:>@5").remaining == sketch.scan("AL10 AL10=a")
}

test "a slot that's read again after its movement isn't overtaken" {
  expect sifted("AL10=a@1 AL10@9", "b:AL10>@5").overtaken.is_empty()
}

test "a slot is judged by its latest reading, and by the last in the file on a tie" {
  latest = sifted("AL10=a@6 AL10=b@6 AL10=c@1", "c:AL10>@5 a:AL10>@7").overtaken["AL10"]
  expect latest.reading.content == :pallet("b") and latest.movement.pallet == "a"
}

fn fits(reading: Str, movement: Str) -> Bool {
  sifted("{reading}@1", "{movement}@2").overtaken["AL10"].fits()
}

test fits {
  "AL10=a", "a:AL10>AL20" => true
  "AL10=a", "a:AL10>"     => true
  "AL10=a", "a:AL10>AL10" => true
  "AL10=a", "a:AL20>AL10" => false
  "AL10=a", "a:>"         => false
  "AL10=a", "b:AL10>"     => false
  "AL10=a", "b:>AL10"     => false
  "AL10", "a:AL20>AL10"   => true
  "AL10", "a:>AL10"       => true
  "AL10", "a:AL10>AL10"   => false
  "AL10", "a:AL10>"       => false
}

test "the readings that remain, and the slots that are overtaken, are the model's" (seed: u64) {
  count = random_count(each(Kind.all), seed)
  result = sift(count.scan, History.new(count.log))
  expect result.remaining == count.world().scan
  for slot, _ in count.warehouse.slots {
    expect result.overtaken.get(slot).map(latest => (latest.reading, latest.movement))
      == count.judged_by(slot)
  }
}
