import random
import ./counts { random_count }
import ./plan
import ./sketch
import ./worlds { Kind, World, random_world }

// Returns the report's lines, with single spaces between their words.
fn lines(bookings: Str, readings: Str) -> List<Text> {
  warehouse = sketch.warehouse(bookings)
  for_everyone(warehouse, plan.make(warehouse, sketch.scan(readings)))
    .lines()
    .map(line => line.words().list().join(" "))
}

fn has_lines(report: [Text], expected: Str) -> Bool { report.join("\n").contains(expected) }

test "each step of a swap back says why it's needed" {
  expect has_lines(lines("AL10=tall_heavy AL13=a", "AL10=a AL13=tall_heavy"), """
    1. tall_heavy from AL13 to the floor too heavy (900 kg, limit 500 kg) and too tall (1800 mm, limit 1200 mm); set it down for now
    2. a from AL10 to AL13 makes room
    3. tall_heavy from the floor to AL10 was set down earlier
    """)
}

test "a pallet that stays on the floor is told apart from one that waits there" {
  expect lines("AL11=heavy", "AL11=heavy").has(
    "1. heavy from AL11 to the floor too heavy (900 kg, limit 500 kg); no free slot is known to hold it"
  )
}

test "a shift toward the first bay, and lone pallets, are named" {
  expect has_lines(lines("AL10=a AL20=b AL50=c AL70=d", "AL00=a AL10=b AL60=c BL00=d"), """
    Run of 2, one bay back a booked in AL10 found in AL00
    b booked in AL20 found in AL10
    Next bay c booked in AL50 found in AL60
    Elsewhere d booked in AL70 found in BL00
    """)
}

test "a correction names every old booking, or none" {
  expect has_lines(lines("AL10=a AL20=a =b", "AL10=a AL20=b"), """
    a from AL10 and AL20 to AL10
    b from no location to AL20
    """)
}

test "a missing pallet's check names every slot that it was booked in" {
  expect lines("AL10=a AL20=a", "AL10 AL20").has("Find a it was booked in AL10 and AL20")
}

test "each check says what to do and why" {
  report = lines("AL00=unmeasured AL51=heavy", "AL10=unmeasured AL20=x AL20 AL30=y AL40=y")
  expect has_lines(report, """
    Scan AL00 it loses a booking, but wasn't scanned
    Measure unmeasured it's in AL10, which may not hold it safely
    Rescan AL20 it was read as x and as empty
    Rescan AL30 y was read here and in another slot
    Rescan AL40 y was read here and in another slot
    Scan AL51 heavy is booked here, and is too heavy (900 kg, limit 500 kg)
    """)
  expect report.has("AL00 isn't known to be empty")
}

test "a pallet that's left on the floor for want of a measure has to be measured" {
  expect lines("AL10=heavy_unmeasured", "AL10 AL11=heavy_unmeasured")
    .has("Measure heavy_unmeasured it goes to the floor, and can't be given a slot until then")
}

test "a label that's booked in many slots doesn't stretch the other corrections" {
  bookings = List.filled_by(10, bay => "BL{bay}0=RESERVED BR{bay}0=RESERVED").join(" ")
  warehouse = sketch.warehouse("AL10=a {bookings}")
  report = for_office(warehouse, plan.make(warehouse, sketch.scan("AL10 AL20=a")))
  expect report.lines().has("  a         from AL10  to AL20")
}

// Returns the rows under a title, with single spaces between their words.
fn rows_under(title: Str, report: Str) -> List<Text> {
  part = report.split_text("\n\n").first_where(text => text.starts_with(title)) else return []
  part.lines()[1..].map(line => line.words().list().join(" "))
}

test "each move is printed in order, with its true reason" (seed: u64) {
  world = random_world(each(Kind.all), seed)
  made = world.plan()
  (_, floor) = world.after_moves(made)
  rows = rows_under("DRIVERS", for_drivers(world.warehouse, made))
  expect rows == rows_under("DRIVERS", for_everyone(world.warehouse, made))
  expect rows.size == made.moves.size
  for at, move in made.moves {
    row = rows[at]
    from = if move.from is :slot(slot) { "{slot}" } else { "the floor" }
    to = if move.to is :slot(slot) { "{slot}" } else { "the floor" }
    expect row.starts_with("{at + 1}. {move.pallet} from {from} to {to} ")
    expect row.contains("no free slot") == floor.has(move.pallet)
    expect row.contains("for now") == (move.to is :floor and not floor.has(move.pallet))

    :slot(slot) = move.from else continue
    load = world.warehouse.records[move.pallet].load
    limits = world.warehouse.slots[slot].limits
    expect row.contains("too tall") == ((load.height else 0) > limits.height)
    expect row.contains("too heavy") == ((load.weight else 0) > limits.weight)
    expect row.contains("too much for a closed slot")
      == (world.is_too_much(slot, move.pallet) and not row.contains(", limit "))
    expect row.contains("makes room") == world.holds(slot, move.pallet)
  }
}

fn listed(slots: [SlotId]) -> Text {
  if slots.is_empty() { "no location" } else { slots.map(slot => "{slot}").join(" and ") }
}

test "the office is shown each record that changes, each block and each check" (seed: u64) {
  world = random_world(each(Kind.all), seed)
  made = world.plan()
  (known, _) = world.after_moves(made)
  changed = world.warehouse.records.keys().filter_map(pallet => {
    (before, after) = (world.booked(pallet), world.booked_after(made, pallet))
    is_moved = made.moves.any(move => move.pallet == pallet)
    note = if is_moved { " once it has been moved" } else { "" }
    if before == after { none } else { "{pallet} from {listed(before)} to {listed(after)}{note}" }
  })

  blocked = made.blocks.map(slot => match known.get(slot) {
    some(:pallet(pallet)) => "{slot} holds {pallet}, which can't be booked yet"
    else => "{slot} isn't known to be empty"
  })

  for report in [for_office(world.warehouse, made), for_everyone(world.warehouse, made)] {
    expect rows_under("OFFICE: post", report) == changed
    expect rows_under("OFFICE: block", report) == blocked
    expect rows_under("CHECK", report).size == made.checks.size
  }
}

test "a pallet that's found and ends unbooked is to be measured, just if it lacks a measure" (
  seed: u64,
) {
  world = random_world(each(Kind.all), seed)
  made = world.plan()
  rows = rows_under("CHECK", for_office(world.warehouse, made))
  found = world.known().values()
  for pallet, record in world.warehouse.records {
    is_stranded = found.has(:pallet(pallet)) and world.booked_after(made, pallet).is_empty()
    lacks_measure = record.load.height is none or record.load.weight is none
    expect rows.any(row => row.starts_with("Measure {pallet} ")) == (is_stranded and lacks_measure)
  }
}

test "in any section, a very long cell costs only its own length" (seed: u64) {
  var rng = random.new(seed)
  var rows = List<List<Text>>()
  for _ in 0..20 {
    rows.push(List.filled_by(rng.between(2, 5), _ => "x".repeat(rng.between(1, 30))))
  }

  before = section("TITLE", rows).size
  edit row = rows[rng.below(rows.size)]
  extra = rng.between(200, 5000)
  row[rng.below(row.size)].add("x".repeat(extra))
  expect section("TITLE", rows).size <= before + extra
}

test "a suspect slot's check names the reading and the movement, and comes before an overload's" {
  warehouse = sketch.warehouse("AL10=a AL11=heavy")
  scan = sketch.timed_scan("AL10=b@1 AL11@1 AL20=a@99")
  made = plan.make_with_movements(warehouse, scan, sketch.log("a:>AL10@2 c:AL11>@3661"))
  expect rows_under("CHECK", for_office(warehouse, made)) == [
    "Rescan AL10 it was read as b before a moved at 1970-01-01 00:00:02",
    "Rescan AL11 it was read as empty before c moved at 1970-01-01 01:01:01",
    "Scan AL11 heavy is booked here, and is too heavy (900 kg, limit 500 kg)",
  ]
}

test "the summary's second line counts the overtaken slots" {
  (count, words) = each((0, "0 slots"), (1, "1 slot"), (1200, "1,200 slots"))
  warehouse = sketch.warehouse("")
  made = Plan { ..plan.make(warehouse, []), overtaken_count: count }
  expect summary(warehouse, made).lines()[1] == "Movements overtook the scan of {words}."
}

// Says why the pallet is too much for the slot. The random warehouses' weights are whole numbers.
fn World.reason(self, slot: SlotId, pallet: PalletId) -> Text {
  load = @warehouse.records[pallet].load
  limits = @warehouse.slots[slot].limits
  (height, weight) = (load.height else 0, load.weight else 0)
  heavy = "too heavy ({weight} kg, limit {limits.weight} kg)".replace(".000", "")
  tall = "too tall ({height} mm, limit {limits.height} mm)"
  match (weight > limits.weight, height > limits.height) {
    (true, true) => "{heavy} and {tall}"
    (true, false) => heavy
    (false, true) => tall
    (false, false) => "too much for a closed slot"
  }
}

// It goes by the printed words, so it covers any kind of Rescan line.
test "a Rescan line warns of just the pallets that it names as read, and that are too much" (
  seed: u64,
) {
  count = random_count(each(Kind.all), seed)
  world = count.world()
  for row in rows_under("CHECK", for_office(count.warehouse, count.plan())) {
    parts = row.split_text("; ").map(part => Text(part))
    words = parts[0].cut_text(" before ").0.words().list()
    ["Rescan", label, ..] = words else continue
    slot = SlotId(label)
    too_much = words.map(word => PalletId(word)).filter(pallet => world.is_too_much(slot, pallet))
    expect parts[1..] == too_much.map(pallet => "{pallet} would be {world.reason(slot, pallet)}")
  }
}
